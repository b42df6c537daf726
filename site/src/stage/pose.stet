// How a passenger stands or sits. Poses add and scale, so one can be blended into the next.
import ../rules/cast { Person }
import ../rules/crowd { Crowd }
import ./geometry { Point, point, svg_transform }

pub data Pose {
  // The middle of the lap, in the scene. The hands are measured from there.
  lap: Point = Point {},
  scale: F64 = 0.0,
  // In degrees, toward the tailgate.
  lean: F64 = 0.0,
  // How far the head and shoulders have dropped.
  crouch: F64 = 0.0,
  // From 0, at ease, to 1, with shoulders and elbows pulled right in.
  squeeze: F64 = 0.0,
  // From -1, toward the cab, to 1.
  gaze: F64 = 0.0,
  left_hand: Point = Point {},
  right_hand: Point = Point {},
}

pub Pose is vector

pub fn Pose.transform(self) -> Text { svg_transform(@lap, @lean, @scale) }

// Where a point of the figure's own drawing is in the scene.
pub fn Pose.in_the_scene(self, own: Point) -> Point { @lap + own.turned(@lean) * @scale }

// A hat stays on by itself. Anything else overhead takes one hand, or both if the lap is empty.
pub fn holding(crowd: Crowd, person: Person, lap: Point, scale: F64 = 1.0) -> Pose {
  is_balancing = crowd.pile(person, :overhead).any(parcel => not parcel.is_hat())
  uses_both = is_balancing and crowd.pile(person, :lap).is_empty()
  Pose {
    lap,
    scale,
    left_hand: if uses_both { point(-34.0, -188.0) } else { point(-44.0, -16.0) },
    right_hand: if is_balancing { point(34.0, -188.0) } else { point(44.0, -16.0) },
  }
}
