// Where the baby is, and how parcels keep off her face. She has no pose of her own, so all of this
// goes by her mother's.
import ../rules/cast { Parcel }
import ../rules/crowd { Crowd }
import ../rules/script { Deed }
import ../rules/springs { freight_aboard, sag }
import ./easing { eased, eased_between, swell }
import ./floor_plan { slip }
import ./geometry { Placement, Point, point }
import ./outline { outline }
import ./pose { Pose }

// The middle of her head, measured from the lap. In a crush that's closer in, or she would be
// behind the next rider.
pub fn baby_at(mother: Pose) -> Point { point(30.0 - 16.0 * mother.squeeze, -94.0) }

// Her head is drawn as a circle. The line round it is 2 wide, so the ink reaches 1 further.
pub const babys_head_radius = 19.0
const inked_radius = babys_head_radius + 1.0

// How far her chin is above the foot of a parcel on her lap.
pub const babys_chin = 66.0

// A hat goes on the baby herself, and not on her mother, and a second one goes on top. Her head is
// so small that the blue would slip over her eyes, so this allows for that.
pub fn hat_on_the_baby(crowd: Crowd, level: Int, mother: Pose) -> Placement {
  brow = baby_at(mother) + point(3.0, -12.0) - slip(sag(crowd.bench, freight_aboard(crowd)))
  is_stacked = crowd.pile(:baby, :overhead).size > 1
  Placement {
    base: brow + point(-3.0, -19.0) * F64(level),
    scale: if is_stacked { 0.48 } else { 0.64 - 0.16 * mother.squeeze },
    tilt: 12.0,
  }
}

// From the middle of her head to the edge of a parcel that's going by. It allows for her mother's
// lean, and for the slip.
const berth = 46.0

// A parcel comes in to the baby's lap low, and already small enough to pass under her chin. If it
// starts higher than that, it moves out to one side of her before it drops.
pub fn round_the_baby(
  parcel: Parcel,
  start: Placement,
  end: Placement,
  mother: Pose,
  progress: F64,
) -> Placement {
  journey = end - start
  var placed = start + journey * eased_between(0.05, 0.7, progress)
  placed.base.x = start.base.x + journey.base.x * eased(progress)
  head = mother.in_the_scene(baby_at(mother))
  if start.base.y > head.y + inked_radius { return placed }

  box = outline(parcel)
  (side, overhang) = if start.base.x < head.x { (-1.0, box.right) } else { (1.0, -box.left) }
  shortfall = max(berth + overhang * placed.scale - (placed.base.x - head.x) * side, 0.0)
  swerve = eased_between(0.0, 0.3, progress) - eased_between(0.6, 1.0, progress)
  placed.base.x += side * shortfall * swerve
  placed
}

// Where her mother meets a catch that comes from this side. That's well clear of the baby, and high
// enough to clear someone who ducks. A second parcel is met above the first.
pub fn catching_point(mother: Pose, deed: Deed, side: F64, level: Int) -> Point {
  reach = point(112.0 * side, if deed is :ducks(_, _) { -126.0 } else { -52.0 })
  mother.lap + reach + point(0.0, -24.0) * F64(level)
}

// A catch is all the way down by this point of the movement, while it's still being brought in.
// This needn't agree with `inside_by` in path.stet.
const lowered_by = 0.85

// Draws a parcel out to where her mother meets it, and lets it back.
pub fn met_at(hands: Point, take placed: Placement, progress: F64) -> Placement {
  placed.base.x += (hands.x - placed.base.x) * swell(progress)
  placed.base.y += (hands.y - placed.base.y) * swell(min(progress / lowered_by, 1.0))
  placed
}
