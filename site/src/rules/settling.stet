// After a commotion, parcels travel from lap to lap until no lap and no head has more than one.
import ./cast { Parcel, Perch, Person }
import ./crowd { Crowd, Spot }
import ./script { Script }

// The lighter of two parcels is the one that moves on. It goes only to an empty spot, so it never
// disturbs a third, and one pass over the parcels is enough.
pub fn settle(edit script: Script) {
  claim terminates

  for parcel in reverse Parcel.all {
    from = script.crowd.spot(parcel)
    if script.crowd.pile(from.holder, from.perch).size == 1 { continue }
    to = nearest_room(script.crowd, from.holder)
    script.relay([parcel], from.holder, to.holder)
    if script.crowd.spot(parcel) != to {
      script.crowd.hand([parcel], to.holder, to.perch)
      script.note(to.holder, :stows(parcel, to.perch))
    }
  }
}

// In a tie, the tailgate's side comes before the cab's, and a lap before a head.
fn nearest_room(crowd: Crowd, rider: Person) -> Spot {
  seat = crowd.seat_of(rider)
  spots = crowd.bench.reversed().flat_map(holder => Perch.all.map(perch => Spot { holder, perch }))
  empty = spots.filter(spot => crowd.pile(spot.holder, spot.perch).is_empty())
  empty.min_by(spot => (crowd.seat_of(spot.holder) - seat).abs())
    else panic("everybody brings a perch for each of their belongings")
}
