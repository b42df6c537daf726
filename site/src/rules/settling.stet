// After a commotion, parcels travel from lap to lap until no lap and no head has more than one.
import ./cast { Parcel, Perch, Person }
import ./crowd { Crowd, Spot, usual_place }
import ./hauling { make_room }
import ./script { Script }

// The lighter of two parcels is the one that moves on. It goes only to an empty spot, so it never
// disturbs a third, and one pass over the parcels is enough.
pub fn settle(edit script: Script) {
  claim terminates
  claim never panics
  claim script.crowd.is_settled()
  claim script.continues(old script)
  claim script.crowd.has_people_as_in(old script.crowd)

  make_room(edit script)
  for at, parcel in reverse Parcel.all {
    invariant every done in Parcel.all[at..] { script.crowd.is_alone(done) }

    from = script.crowd.spot(parcel) else continue
    if not script.crowd.is_piled(parcel) { continue }
    spec before = script.crowd
    to = nearest_room(script.crowd, from.holder)
    script.relay([parcel], from.holder, to.holder)
    if script.crowd.spot(parcel) != to {
      script.crowd.hand([parcel], to.holder, to.perch)
      script.note(to.holder, :stows(parcel, to.perch))
    }

    prove every other: Parcel {
      script.crowd.spot(other) == if other == parcel { some(to) } else { before.spot(other) }
    }
  }
}

// In a tie, the tailgate's side comes before the cab's, and a lap before a head.
fn nearest_room(crowd: Crowd, rider: Person) -> Spot {
  proved require crowd.bench.has(rider) and not crowd.is_settled()
  claim never panics
  claim is_vacant(crowd, result)

  proof there_is_always_room(crowd)
  seat = crowd.seat_of(rider)
  vacancies(crowd).min_by(spot => (crowd.seat_of(spot.holder) - seat).abs())
    else panic("everybody brings a perch for each of their belongings")
}

fn vacancies(crowd: Crowd) -> List<Spot> {
  claim never panics
  claim every spot: Spot { result.has(spot) == is_vacant(crowd, spot) }

  var found = List<Spot>()
  for seat, holder in reverse crowd.bench {
    invariant every spot: Spot {
      found.has(spot) == (crowd.bench[seat..].has(spot.holder) and is_vacant(crowd, spot))
    }

    if crowd.pile(holder, :lap).is_empty() { found.push(Spot { holder, perch: :lap }) }
    if crowd.pile(holder, :overhead).is_empty() { found.push(Spot { holder, perch: :overhead }) }
  }

  found
}

spec fn is_vacant(crowd: Crowd, spot: Spot) -> Bool {
  crowd.bench.has(spot.holder) and every parcel: Parcel { crowd.spot(parcel) != spot }
}

// Each parcel has a usual spot of its own. So if two share a spot, there are too few to fill them
// all.
proof fn there_is_always_room(crowd: Crowd) {
  require not crowd.is_settled()
  claim any parcel: Parcel {
    usual_place(parcel) is :held(spot) and is_vacant(crowd, spot)
  }

  taken = Parcel.all.map(parcel => crowd.place(parcel))
  belongings = Parcel.all.filter(parcel => not parcel.is_freight())
  if belongings.all(parcel => taken.has(usual_place(parcel))) {
    pigeonhole(belongings, parcel => usual_place(parcel), taken)
  }
}
