// Points and placements, in the scene's units. Both add and scale, so one can be blended into the
// next.
pub data Point { x: F64 = 0.0, y: F64 = 0.0 }
pub Point is vector

pub fn point(x: F64, y: F64) -> Point { Point { x, y } }

// The point turned clockwise about the origin.
pub fn Point.turned(self, degrees: F64) -> Point {
  (sin, cos) = (degrees.to_radians().sin(), degrees.to_radians().cos())
  point(@x * cos - @y * sin, @x * sin + @y * cos)
}

// Where a drawing's foot is, how large it is, and how many degrees it's turned.
pub data Placement { base: Point, scale: F64, tilt: F64 }
pub Placement is vector

pub fn Placement.transform(self) -> Text { svg_transform(@base, @tilt, @scale) }

pub fn svg_transform(at: Point, degrees: F64, scale: F64) -> Text {
  "translate({at.x.to_fixed(1)} {at.y.to_fixed(1)}) rotate({degrees.to_fixed(2)}) scale({scale.to_fixed(3)})"
}
