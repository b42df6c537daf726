// The frames between two pictures. `progress` runs from 0 to 1.
import math { pi }
import ../rules/cast { Person }
import ../rules/crowd { Crowd }
import ../rules/script { Beat }
import ./baby { catching_point, met_at, round_the_baby }
import ./easing { eased, swell }
import ./geometry { Point, point }
import ./gestures { acting, caught, partner, reacting }
import ./picture { Carrier, Picture }
import ./pose { Pose }
import ./resting { sway }

// People slide, and a parcel that changes hands goes in an arc.
pub fn between(from: Picture, to: Picture, progress: F64) -> Picture {
  remaining = 1.0 - eased(progress)
  var frame = to
  frame.sag += (from.sag - to.sag) * remaining
  frame.spacing += (from.spacing - to.spacing) * remaining
  frame.distance += (from.distance - to.distance) * remaining
  frame.shift += (from.shift - to.shift) * remaining

  // The road is bumpy.
  if from.distance != to.distance {
    frame.shift.y += 4.0 * (36.0 * progress).sin() * swell(progress)
  }

  for at, start in from.people {
    edit placed = frame.people[at]
    placed.pose += (start.pose - placed.pose) * remaining
    placed.plate += (start.plate - placed.plate) * remaining
    if not start.is_seated and progress < 0.85 { placed.is_seated = false }
  }

  for at, start in from.parcels {
    edit placed = frame.parcels[at]
    journey = start.placement - placed.placement
    placed.placement += journey * remaining
    if start.carrier == placed.carrier { continue }
    if (start.carrier, placed.carrier) is not (:person(_), :person(_)) {
      if start.carrier == :roof or placed.carrier == :roof {
        placed.placement.base =
          by_the_tailgate(start.placement.base, to.parcels[at].placement.base, eased(progress))
      } else {
        placed.placement.base.y -= 52.0 * swell(progress)
      }

      placed.carrier = in_transit(start.carrier, placed.carrier, progress)
      continue
    }

    // Two parcels that cross take different arcs, so that both can be seen.
    placed.placement.base.y -= (if journey.base.x > 0.0 { 52.0 } else { 30.0 }) * swell(progress)
    placed.placement.tilt -= 18.0 * journey.base.x.sign() * swell(progress)
    if progress < 0.5 { placed.carrier = start.carrier }
  }

  for at, end in to.parcels {
    start = from.parcels[at]
    if to.babys_lap.has(end.parcel) and not from.babys_lap.has(end.parcel) {
      frame.parcels[at].placement =
        round_the_baby(end.parcel, start.placement, end.placement, to.pose(:baby), progress)
      if progress < 1.0 { frame.parcels[at].layer = :bound_for_the_baby }
    }
  }

  frame
}

// The way to or from the roof is round the back, and not across the riders' faces.
fn by_the_tailgate(from: Point, to: Point, share: F64) -> Point {
  // An upright phone's stall is far below, so the piece has to aim higher to clear the speech.
  corner = point(1120.0, if max(from.y, to.y) > 700.0 { 10.0 } else { 100.0 })
  rest = 1.0 - share
  from * (rest * rest * rest) + corner * (3.0 * rest * share) + to * (share * share * share)
}

// Freight that's on its way on or off the tap-tap is drawn in front of everything.
fn in_transit(from: Carrier, to: Carrier, progress: F64) -> Carrier {
  // A new ride sends it from one stall back to another, out of sight.
  if (from, to) is (:stall(_), :stall(_)) { return to }
  if progress < if to is :person(_) { 0.85 } else { 1.0 } { :air } else { to }
}

pub fn act_out(edit frame: Picture, beat: Beat, progress: F64) {
  actor = frame.pose(beat.who)
  var side = 1.0
  if partner(beat.deed) is some(other) {
    side = F64(beat.crowd.seat_of(other) - beat.crowd.seat_of(beat.who)).sign()
    start = frame.pose(other)
    reaction = reacting(start, beat.deed, -side) - start
    repose(edit frame, beat.crowd, other, start + reaction * swell(progress))

    // Her mother meets a catch at arm's length, and lowers it before she brings it in.
    for level, parcel in caught(beat.deed) {
      edit placed = frame.parcel(parcel).placement
      placed = met_at(catching_point(start, beat.deed, -side, level), placed, progress)
    }
  }

  // The tap-tap is named for the two knocks.
  effort = if beat.deed == :taps { (2.0 * pi * progress).sin().abs() } else { swell(progress) }
  repose(
    edit frame,
    beat.crowd,
    beat.who,
    actor + (acting(actor, beat.deed, side) - actor) * effort,
  )

  frame.keep_under_roof()
}

// Changes someone's pose, and takes along whatever they hold.
fn repose(edit frame: Picture, crowd: Crowd, person: Person, to: Pose) {
  from = replace(edit frame.person(person).pose, to)
  for parcel in crowd.held_by(person) {
    frame.parcel(parcel).placement += sway(crowd, parcel, from, to)
  }
}
