// The path that a parcel takes from one picture to the next. `progress` runs from 0 to 1.
import ./baby { met_at, round_the_baby }
import ./easing { eased, swell }
import ./floor_plan { over_the_tailgate }
import ./geometry { Placement, Point }
import ./picture { Carrier, Picture, PlacedParcel }

// Whoever or whatever comes aboard goes in behind the bodywork at this point of the movement.
pub const inside_by = 0.85

const high_arc = 52.0
const low_arc = 30.0

// What a beat's gestures do to a parcel. It sways with whoever holds it, and may be caught.
pub data Handling { sway: Placement, caught_at: Point? = none }

pub const untouched = Handling { sway: Placement { base: Point {}, scale: 0.0, tilt: 0.0 } }

// A parcel takes just one of these.
type Path =
  // The baby's mother meets it at arm's length, and lowers it before she brings it in.
  | caught(hands: Point)
  // It comes to the baby's lap in any other way.
  | round_the_baby
  // It stays with its carrier.
  | direct
  // It goes to or from the roof.
  | by_the_tailgate
  | hand_to_hand
  // It's freight that goes to or from a stall, or that the player has let go.
  | hop

// The first that fits is the one that's taken.
fn path_of(start: Carrier, end: Carrier, is_for_the_baby: Bool, caught_at: Point?) -> Path {
  if caught_at is some(hands) { return :caught(hands) }
  if is_for_the_baby { return :round_the_baby }
  if start == end { return :direct }
  if start == :roof or end == :roof { return :by_the_tailgate }
  if start is :person(_) and end is :person(_) { :hand_to_hand } else { :hop }
}

// Takes a parcel as `to` has it, and puts it where it has got to on its way there.
pub fn follow_path(
  edit placed: PlacedParcel,
  from: Picture,
  to: Picture,
  handling: Handling,
  progress: F64,
) {
  parcel = placed.parcel
  was = from.parcel(parcel)
  is_for_the_baby = to.babys_lap.has(parcel) and not from.babys_lap.has(parcel)
  (start, end, sway) = (was.placement, placed.placement, handling.sway)
  path = path_of(was.carrier, placed.carrier, is_for_the_baby, handling.caught_at)
  placed.placement = match path {
    :caught(hands) =>
      met_at(hands, round_the_baby(parcel, start, end, to.pose(:baby), progress) + sway, progress)
    :round_the_baby => round_the_baby(parcel, start, end, to.pose(:baby), progress) + sway
    :direct => direct(start, end, progress) + sway
    :by_the_tailgate => by_the_tailgate(start, end, progress) + sway
    :hand_to_hand => hand_to_hand(start, end, progress) + sway
    :hop => arc(start, end, high_arc, progress) + sway
  }

  placed.carrier = carrier_on_the_way(was.carrier, placed.carrier, progress)
  if is_for_the_baby and progress < 1.0 { placed.layer = :bound_for_the_baby }
}

fn direct(start: Placement, end: Placement, progress: F64) -> Placement {
  end + (start - end) * (1.0 - eased(progress))
}

fn arc(start: Placement, end: Placement, height: F64, progress: F64) -> Placement {
  var placed = direct(start, end, progress)
  placed.base.y -= height * swell(progress)
  placed
}

// Two parcels that cross take different arcs, so that both can be seen.
fn hand_to_hand(start: Placement, end: Placement, progress: F64) -> Placement {
  toward_the_cab = start.base.x - end.base.x
  var placed = arc(start, end, if toward_the_cab > 0.0 { high_arc } else { low_arc }, progress)
  placed.tilt -= 18.0 * toward_the_cab.sign() * swell(progress)
  placed
}

// The way to or from the roof is round the back, and not across the riders' faces.
fn by_the_tailgate(start: Placement, end: Placement, progress: F64) -> Placement {
  corner = over_the_tailgate(start.base, end.base)
  share = eased(progress)
  rest = 1.0 - share
  base = start.base * (rest * rest * rest)
    + corner * (3.0 * rest * share)
    + end.base * (share * share * share)
  Placement { ..direct(start, end, progress), base }
}

// Freight that's on its way on or off the tap-tap is in the air, which is in front of everything.
fn carrier_on_the_way(start: Carrier, end: Carrier, progress: F64) -> Carrier {
  if start == end { return end }
  match (start, end) {
    (:person(_), :person(_)) => if progress < 0.5 { start } else { end }
    // A new ride sends freight from one stall back to another, out of sight.
    (:stall(_), :stall(_)) => end
    (_, :person(_)) => if progress < inside_by { :air } else { end }
    else => if progress < 1.0 { :air } else { end }
  }
}
