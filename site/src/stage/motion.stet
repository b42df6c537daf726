// The frames between two pictures. `progress` runs from 0 to 1.
import math { pi }
import ../rules/cast { Parcel, Person }
import ../rules/crowd { Crowd }
import ../rules/script { Beat }
import ./baby { catching_point }
import ./easing { eased, swell }
import ./gestures { acting, caught, partner, reacting }
import ./path { Handling, follow_path, inside_by, untouched }
import ./picture { Picture }
import ./pose { Pose }
import ./resting { sway }

// People slide to their places, and each parcel takes its path. If there's a beat, `to` has to be a
// picture of its crowd, and they act it out on the way.
pub fn between(from: Picture, to: Picture, progress: F64, beat: Beat? = none) -> Picture {
  var frame = to
  move_the_tap_tap(edit frame, from, progress)
  move_people(edit frame, from, progress)
  handled = if beat is some(acted) { act_out(edit frame, acted, progress) } else { Map() }
  for edit placed in frame.parcels {
    follow_path(edit placed, from, to, handled.get(placed.parcel) else untouched, progress)
  }

  if beat is not none { frame.keep_under_roof() }
  frame
}

fn move_the_tap_tap(edit frame: Picture, from: Picture, progress: F64) {
  is_driving = from.distance != frame.distance
  remaining = 1.0 - eased(progress)
  frame.sag += (from.sag - frame.sag) * remaining
  frame.spacing += (from.spacing - frame.spacing) * remaining
  frame.distance += (from.distance - frame.distance) * remaining
  frame.shift += (from.shift - frame.shift) * remaining

  // The road is bumpy.
  if is_driving {
    frame.shift.y += 4.0 * (36.0 * progress).sin() * swell(progress)
  }
}

fn move_people(edit frame: Picture, from: Picture, progress: F64) {
  remaining = 1.0 - eased(progress)
  for edit placed in frame.people {
    start = from.person(placed.person)
    placed.pose += (start.pose - placed.pose) * remaining
    placed.plate += (start.plate - placed.plate) * remaining
    if not start.is_seated and progress < inside_by { placed.is_seated = false }
  }
}

// Poses the one or two people in a beat, and returns what that does to the parcels that they hold.
fn act_out(edit frame: Picture, beat: Beat, progress: F64) -> Map<Parcel, Handling> {
  var handled = Map<Parcel, Handling>()
  var side = 1.0
  if partner(beat.deed) is some(other) {
    side = F64(beat.crowd.seat_of(other) - beat.crowd.seat_of(beat.who)).sign()
    start = frame.pose(other)
    reaction = reacting(start, beat.deed, -side) - start
    repose(edit frame, edit handled, beat.crowd, other, start + reaction * swell(progress))
    for level, parcel in caught(beat.deed) {
      edit handling = handled.get(parcel) else panic("the baby holds what her mother has caught")
      handling.caught_at = catching_point(start, beat.deed, -side, level)
    }
  }

  // The tap-tap is named for the two knocks.
  effort = if beat.deed == :taps { (2.0 * pi * progress).sin().abs() } else { swell(progress) }
  actor = frame.pose(beat.who)
  action = acting(actor, beat.deed, side) - actor
  repose(edit frame, edit handled, beat.crowd, beat.who, actor + action * effort)
  handled
}

fn repose(
  edit frame: Picture,
  edit handled: Map<Parcel, Handling>,
  crowd: Crowd,
  person: Person,
  pose: Pose,
) {
  before = replace(edit frame.person(person).pose, pose)
  for held in frame.parcels {
    if held.carrier != :person(person) { continue }
    handled[held.parcel] = Handling { sway: sway(crowd, held.parcel, before, pose) }
  }
}
