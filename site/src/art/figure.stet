// A passenger, facing us, with the middle of the lap at the origin. For the baby, this is her
// mother.
import ../rules/cast { Person }
import ../stage/geometry { Point, point }
import ../stage/pose { Pose }
import ./heads { Head }
import ./outfits { Legs, Outfit, cloth }

pub view Figure(person: Person, pose: Pose, is_seated: Bool) {
  if not is_seated { <Legs person={person}/> }
  <g transform="scale({1.0 - 0.16 * pose.squeeze} {1.0 - pose.crouch / 150.0})">
    <path class="solid" d="M-11 -124 V-100 H11 V-124 Z"/>
    <Outfit person={person}/>
  </g>
  <Arm person={person} side={-1.0} hand={pose.left_hand} pose={pose}/>
  <Arm person={person} side={1.0} hand={pose.right_hand} pose={pose}/>
  <g transform="translate(0 {pose.crouch - 146.0})"><Head person={person} gaze={pose.gaze}/></g>
}

// Roughly what a passenger covers, with the arms at rest. It's much quicker to draw than the
// figure.
pub view Silhouette(pose: Pose) {
  live half = 60.0 - 10.0 * pose.squeeze

  <rect x={-@half} y={pose.crouch * 0.7 - 106.0} width={2.0 * @half} height="150" rx="30"/>
  <ellipse cy={pose.crouch - 146.0} rx="31" ry="37"/>
}

// An arm is a curve that bulges at the elbow, drawn over a wider one that makes its outline.
view Arm(person: Person, side: F64, hand: Point, pose: Pose) {
  live shoulder = point(side * (38.0 - 7.0 * pose.squeeze), pose.crouch * 0.6 - 91.0)
  live elbow = (@shoulder + hand) / 2.0 + point(side * (28.0 - 20.0 * pose.squeeze), 12.0)
  live curve = "M{@shoulder.x} {@shoulder.y} Q{@elbow.x} {@elbow.y} {hand.x} {hand.y}"

  <path d={@curve} stroke-width="20"/>
  <path d={@curve} stroke-width="16" stroke={cloth(person)}/>
  <circle class="solid" cx={hand.x} cy={hand.y} r="9.5"/>
}
