// Where the seats, the gaps and the roadside are, in the scene's units.
import ../rules/freight { Freight }
import ../rules/route { Stop }
import ./geometry { Point, point }

// The part of the scene that shows. An upright phone leaves out the cab, and has people wait in
// front. One that's sideways leaves out the sky and the wheels, and raises the roadside into view.
pub table Frame | left: F64 | top: F64 | width: F64 | height: F64 | rise: F64 {
  wide          | 0.0       | 0.0      | 1360.0     | 660.0       | 0.0
  tall          | 245.0     | 0.0      | 830.0      | 960.0       | 0.0
  low           | 0.0       | 42.0     | 1360.0     | 520.0       | 80.0
}

pub const bench_left = 284.0
pub const bench_right = 1026.0
pub const ceiling = 136.0
pub const lap_level = 408.0

// Riders share the bench evenly, except that those at the ends can't sink into the walls.
pub fn seat_x(seat: Int, riders: Int) -> F64 {
  length = bench_right - bench_left
  margin = max(length / F64(riders) / 2.0, 50.0)
  bench_left + margin + (length - 2.0 * margin) * F64(seat) / F64(max(riders - 1, 1))
}

// From one seat to the next.
pub fn seat_spacing(riders: Int) -> F64 { seat_x(1, max(riders, 2)) - seat_x(0, max(riders, 2)) }

// Gap n is just before seat n, so there's one more gap than there are riders.
pub fn gap_x(gap: Int, riders: Int) -> F64 {
  if gap == 0 { return bench_left + 8.0 }
  if gap == riders { return bench_right - 8.0 }
  (seat_x(gap - 1, riders) + seat_x(gap, riders)) / 2.0
}

// The gap for someone who's being dragged. A player may aim with the passenger or with the pointer,
// which is well away from them if they're held by the head or the feet.
pub fn gap_aimed_at(lap: Point, pointer: Point, riders: Int) -> Int? {
  if gap_at(lap - point(0.0, 70.0), riders) is some(gap) { return gap }

  // This keeps clear of the roadside, so that a slip of the hand seats nobody.
  is_on_bench = pointer.x < bench_right + 35.0 and pointer.y < lap_level + 60.0
  if is_on_bench { gap_at(pointer, riders) } else { none }
}

// The nearest gap, if the point is anywhere over the back of the tap-tap.
fn gap_at(at: Point, riders: Int) -> Int? {
  if not (bench_left - 50.0 < at.x < bench_right + 60.0 and 60.0 < at.y < 560.0) { return none }
  List.filled_by(riders + 1, gap => Int(gap)).min_by(gap => (gap_x(gap, riders) - at.x).abs())
}

// The seat for freight that's being dragged, by the pointer or else by the middle of the piece.
pub fn seat_aimed_at(foot: Point, pointer: Point, riders: Int) -> Int? {
  if seat_at(pointer, riders) is some(seat) {
    seat
  } else {
    seat_at(foot - point(0.0, 38.0), riders)
  }
}

// The nearest seat, if the point is on the bench, from the arrows down to the name plates.
fn seat_at(at: Point, riders: Int) -> Int? {
  if not (bench_left < at.x < bench_right + 10.0 and 100.0 < at.y < 540.0) { return none }
  List.filled_by(riders, seat => Int(seat)).min_by(seat => (seat_x(seat, riders) - at.x).abs())
}

pub fn Frame.roadside(self, place: Int) -> Point {
  match self {
    :wide | :low => point(1158.0 + 124.0 * F64(place), 510.0 - @rise)
    :tall => point(540.0 + 200.0 * F64(place), 830.0)
  }
}

// An upright phone has its roadside and its stall in the foreground, which is lower than anything
// that the other frames show.
const foreground = 700.0

pub fn is_in_the_foreground(at: Point) -> Bool { at.y > foreground }

// Where a stall stands once the tap-tap has stopped. Upright, it's in front, and has to be lower.
pub fn Frame.stall(self) -> Point {
  if self == :tall { point(942.0, 924.0) } else { point(1226.0, 612.0 - @rise) }
}

pub fn Frame.stall_height(self) -> F64 {
  if self == :tall { 280.0 } else { 486.0 }
}

// Freight stands in front of a stall, where the people who wait can't hide it.
pub fn Frame.outgoing(self) -> Point { @stall() + point(42.0, 22.0) }

pub fn Frame.incoming(self) -> Point { @stall() + point(-66.0, 22.0) }

// Pieces take the two ends of the roof in turn, since each is gone before the one after next goes
// up.
const racks = [point(1004.0, 112.0), point(298.0, 112.0)]

pub fn rack(piece: Freight) -> Point { racks[Int(piece) % 2] }

// What freight aims for on its way round the back, to or from the roof. From the foreground, it has
// to aim higher to clear the speech.
pub fn over_the_tailgate(start: Point, end: Point) -> Point {
  point(1120.0, if is_in_the_foreground(start) or is_in_the_foreground(end) { 10.0 } else { 100.0 })
}

// How far speech can spread from a point toward one side, -1 or 1, before it covers a rack.
pub fn room_for_speech(x: F64, side: F64) -> F64? {
  racks
    .map(rack => (rack.x + 8.0 - x) * side)
    .filter(apart => apart > 0.0)
    .min()
    .map(apart => apart - 50.0)
}

// How far a stop's stall is from there. It goes by as fast as the palms do.
pub fn stall_shift(stop: Stop, distance: F64) -> F64 { 2720.0 * (distance - F64(Int(stop))) }

pub fn Frame.lineup(self, place: Int) -> Point {
  match self {
    :wide | :low => point(76.0 + 93.0 * F64(place), 514.0 - @rise + 24.0 * F64(place % 2))
    :tall => point(@left + 73.0 + 114.0 * F64(place % 7), 520.0 + 325.0 * F64(place / 7))
  }
}

pub fn Frame.shows(self, lap: Point) -> Bool { lap.x < @offstage().x }

pub fn Frame.offstage(self) -> Point { point(@left + @width + 130.0, @roadside(0).y) }

// The body sinks, and tips back about the front axle.
const front_axle = point(142.0, 560.0)

pub fn tilt(sag: F64) -> F64 { 1.7 * sag }

pub fn sunk(at: Point, sag: F64) -> Point {
  front_axle + (at - front_axle).turned(tilt(sag)) + point(0.0, 10.0 * sag)
}

pub fn body_transform(sag: F64) -> Text {
  origin = sunk(Point {}, sag)
  "translate({origin.x.to_fixed(2)} {origin.y.to_fixed(2)}) rotate({tilt(sag).to_fixed(3)})"
}

// How far the blue ink prints from where it belongs on the pink.
pub fn slip(sag: F64) -> Point { point(12.0, 6.0) * sag }
