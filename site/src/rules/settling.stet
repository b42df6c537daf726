// After a commotion, parcels travel from lap to lap until no lap and no head has more than one.
import ./cast { Parcel, Perch, Person }
import ./crowd { Crowd, Spot, babys_head }
import ./hauling { make_room }
import ./script { Script }

// The lighter of two parcels is the one that moves on. Parcels go only to empty spots, so they
// never make a new pile, and one pass over them is enough.
pub fn settle(edit script: Script) {
  claim terminates
  claim never panics
  claim script.crowd.is_settled()
  claim script.continues(old script)
  claim script.crowd.has_people_as_in(old script.crowd)
  claim script.crowd.has_kept_freight_of(old script.crowd)

  make_room(edit script)
  spec roomy = script.crowd
  for at, parcel in reverse Parcel.all {
    invariant every done in Parcel.all[at..] { script.crowd.is_alone(done) }

    // Nobody and nothing comes or goes, so there's as much room as make_room left.
    invariant script.crowd.has_people_as_in(roomy) and script.crowd.has_freight_as_in(roomy)

    if not script.crowd.is_piled(parcel) { continue }
    proof has_as_much_room(script.crowd, roomy)
    unpile(edit script, parcel)
  }
}

fn unpile(edit script: Script, parcel: Parcel) {
  proved require script.crowd.is_piled(parcel) and not script.crowd.is_overfull()
  claim never panics
  claim script.continues(old script)
  claim script.crowd.has_people_as_in(old script.crowd)
  claim script.crowd.has_freight_as_in(old script.crowd)
  claim every other: Parcel {
    if other == parcel or old script.crowd.is_alone(other) { script.crowd.is_alone(other) }
  }

  spec before = script.crowd
  var room = nearest_room(script.crowd, parcel)
  if room is none {
    // Only the baby's head is free, so a hat goes there and leaves its own spot empty.
    proof there_is_always_room(before)
    carry(edit script, nearest_hat(script.crowd, parcel), babys_head)
    if not script.crowd.is_piled(parcel) { return }
    proof has_as_much_room(script.crowd, before)
    proof there_is_always_room(script.crowd)
    room = nearest_room(script.crowd, parcel)
  }

  carry(edit script, parcel, room else panic("there are enough laps and heads"))
}

fn carry(edit script: Script, parcel: Parcel, to: Spot) {
  proved require script.crowd.is_inside(parcel) and is_vacant(script.crowd, to) and to.takes(parcel)
  claim never panics
  claim script.continues(old script)
  claim script.crowd.has_moved_only(parcel, :held(to), old script.crowd)

  holder = script.crowd.holder(parcel) else panic("what's inside is held")
  script.relay([parcel], holder, to.holder)
  if script.crowd.spot(parcel) != to {
    script.crowd.hand([parcel], to.holder, to.perch)
    script.note(to.holder, :stows(parcel, to.perch))
  }
}

// In a tie, the tailgate's side comes before the cab's, and a lap before a head.
fn nearest_room(crowd: Crowd, parcel: Parcel) -> Spot? {
  proved require crowd.is_inside(parcel)
  claim never panics
  claim if result is some(spot) { is_vacant(crowd, spot) and spot.takes(parcel) }
  claim if result is none {
    every spot: Spot {
      not is_vacant(crowd, spot) or (spot == babys_head and not parcel.is_hat())
    }
  }

  seat = seat_holding(crowd, parcel)
  vacancies(crowd)
    .filter(spot => spot.takes(parcel))
    .min_by(spot => (crowd.seat_of(spot.holder) - seat).abs())
}

// Here too, the tailgate's side wins a tie.
fn nearest_hat(crowd: Crowd, parcel: Parcel) -> Parcel {
  proved require crowd.is_inside(parcel)
  proved require any hat: Parcel { hat.is_hat() and crowd.is_inside(hat) }
  claim never panics
  claim result.is_hat() and crowd.is_inside(result)

  seat = seat_holding(crowd, parcel)
  hats = Parcel.all.filter(hat => hat.is_hat() and crowd.is_inside(hat))
  hats.min_by(hat => ((seat_holding(crowd, hat) - seat).abs(), -seat_holding(crowd, hat)))
    else panic("the baby's head counts as room only if there's a hat")
}

fn seat_holding(crowd: Crowd, parcel: Parcel) -> Int {
  proved require crowd.is_inside(parcel)
  claim never panics
  claim 0 <= result < crowd.bench.size

  crowd.seat_of(crowd.holder(parcel) else panic("what's inside is held"))
}

fn vacancies(crowd: Crowd) -> List<Spot> {
  claim never panics
  claim every spot: Spot { result.has(spot) == is_vacant(crowd, spot) }

  var found = List<Spot>()
  for seat, holder in reverse crowd.bench {
    invariant every spot: Spot {
      found.has(spot) == (crowd.bench[seat..].has(spot.holder) and is_vacant(crowd, spot))
    }

    if crowd.pile(holder, :lap).is_empty() { found.push(Spot { holder, perch: :lap }) }
    if crowd.pile(holder, :overhead).is_empty() { found.push(Spot { holder, perch: :overhead }) }
  }

  found
}

spec fn is_vacant(crowd: Crowd, spot: Spot) -> Bool {
  crowd.bench.has(spot.holder) and every parcel: Parcel { crowd.spot(parcel) != spot }
}

proof fn has_as_much_room(crowd: Crowd, earlier: Crowd) {
  require crowd.has_people_as_in(earlier) and crowd.has_freight_as_in(earlier)
  claim crowd.is_overfull() == earlier.is_overfull()

  count_same(Parcel.all, parcel => crowd.is_inside(parcel), parcel => earlier.is_inside(parcel))
}

// There are no more parcels than spots. So if two share a spot, there are too few to fill them all.
proof fn there_is_always_room(crowd: Crowd) {
  require not crowd.is_settled() and not crowd.is_overfull()
  claim any spot: Spot {
    is_vacant(crowd, spot) and (spot != babys_head or not crowd.has_no_hat_for_the_baby())
  }

  inside = crowd.parcels_inside()
  barred: List<Spot?> = if crowd.has_no_hat_for_the_baby() { [babys_head] } else { [] }
  taken = inside.map(parcel => crowd.spot(parcel)) + barred
  numbers = range_list(0, 2 * crowd.bench.size)
  if numbers.first_where(number => not taken.has(numbered(crowd, number))) is some(number) {
    prove every parcel: Parcel {
      if crowd.is_inside(parcel) { taken.has(crowd.spot(parcel)) }
    }

    prove numbered(crowd, number) is some(spot) and is_vacant(crowd, spot)
  } else {
    pigeonhole(numbers, number => numbered(crowd, number), taken)
    prove inside.all_distinct(parcel => crowd.spot(parcel))

    prove every a: Parcel {
      every b: Parcel {
        if a != b and crowd.spot(a) is not none and crowd.spot(a) == crowd.spot(b) {
          inside.has(a) and inside.has(b)
        }
      }
    }

    prove crowd.is_settled()
  }
}

// The laps and heads, counted from the cab.
spec fn numbered(crowd: Crowd, number: Int) -> Spot? {
  Spot {
    holder: try crowd.bench.get(number / 2),
    perch: if number % 2 == 0 { :lap } else { :overhead },
  }
}
