// Getting off, which takes everybody's help too.
import ./cast { Parcel, Person }
import ./crowd { Crowd }
import ./script { Script, ends_at }
import ./settling { settle }

// There's no room to carry anything along the bench. So the rider who's furthest in leaves it all
// with a neighbor, squeezes out past the others, and waits for their belongings to follow.
pub fn let_out_furthest(edit script: Script) {
  require not script.crowd.bench.is_empty()
  proved require can_leave_freight(script.crowd)
  claim terminates
  claim never panics
  claim script.crowd.is_settled()
  claim script.crowd.arrived == old script.crowd.arrived + [old script.crowd.bench[0]]
  claim script.crowd.bench == old script.crowd.bench[1..]
  claim ends_at(script.beats, script.crowd)
  claim any beat in script.beats { beat.sees_off(old script.crowd.bench[0]) }
  claim script.crowd.waiting == old script.crowd.waiting
  claim script.crowd.has_kept_freight_of(old script.crowd)

  leaver = script.crowd.bench[0]
  armful = script.crowd.held_by(leaver)
  if script.crowd.bench.get(1) is some(neighbor) and not armful.is_empty() {
    script.crowd.hand(armful, neighbor, :lap)
    script.note(leaver, :entrusts(armful, neighbor))
  }

  spec riders = script.crowd.bench
  for seat in 1..script.crowd.bench.size {
    invariant script.crowd.bench == riders[1..seat] + [leaver] + riders[seat..]

    script.crowd.change_seats(seat - 1, seat)
    script.note(leaver, :squeezes_past(script.crowd.bench[seat - 1]))
  }

  see_off(edit script, leaver)
}

// There's a neighbor to leave any freight with.
spec fn can_leave_freight(crowd: Crowd) -> Bool {
  crowd.bench.size > 1 or crowd.has_no_freight_inside()
}

// At the end of the line, whoever is nearest the tailgate goes first.
pub fn let_out_everybody(edit script: Script) {
  proved require script.crowd.has_no_freight_inside()
  claim terminates
  claim never panics
  claim script.crowd.bench.is_empty()
  claim old script.crowd.bench.is_empty() or ends_at(script.beats, script.crowd)
  claim script.crowd.is_settled()
  claim script.crowd.waiting == old script.crowd.waiting
  claim script.crowd.has_kept_freight_of(old script.crowd)

  while script.crowd.bench.last() is some(leaver) { see_off(edit script, leaver) }
}

fn see_off(edit script: Script, leaver: Person) {
  proved require script.crowd.bench.last() == leaver and can_leave_freight(script.crowd)
  claim never panics
  claim script.crowd.is_settled()
  claim script.crowd.waiting == old script.crowd.waiting
  claim script.crowd.has_kept_freight_of(old script.crowd)
  claim script.crowd.bench + [leaver] == old script.crowd.bench
  claim script.crowd.arrived == old script.crowd.arrived + [leaver]
  claim ends_at(script.beats, script.crowd)
  claim any beat in script.beats { beat.sees_off(leaver) }

  send_belongings_after(edit script, leaver)
  hand_back_the_rest(edit script, leaver)
  script.crowd.alight(leaver)
  script.note(leaver, :steps_down)
  settle(edit script)
}

// Each rider in turn, from the cab outward, passes on whatever they have of the leaver's.
fn send_belongings_after(edit script: Script, leaver: Person) {
  proved require script.crowd.bench.last() == leaver
  claim never panics
  claim script.crowd.has_people_as_in(old script.crowd)
  claim script.crowd.has_freight_as_in(old script.crowd)
  claim every parcel: Parcel {
    if parcel.owner == leaver { script.crowd.holder(parcel) == leaver }
  }

  bench = script.crowd.bench
  for seat in 1..bench.size {
    invariant every parcel: Parcel {
      if parcel.owner == leaver {
        script.crowd.holder(parcel) is some(holder) and bench[seat - 1..].has(holder)
      }
    }

    (giver, taker) = (bench[seat - 1], bench[seat])
    parcels = script.crowd.held_by(giver).filter(parcel => parcel.owner == leaver)
    if parcels.is_empty() { continue }
    script.crowd.hand(parcels, taker, :lap)
    script.note(giver, :passes(parcels, taker))
  }
}

fn hand_back_the_rest(edit script: Script, leaver: Person) {
  proved require script.crowd.bench.last() == leaver and can_leave_freight(script.crowd)
  claim never panics
  claim script.crowd.has_people_as_in(old script.crowd)
  claim script.crowd.has_freight_as_in(old script.crowd)
  claim every parcel: Parcel {
    (script.crowd.holder(parcel) == leaver)
      == (parcel.owner == leaver and old script.crowd.holder(parcel) == leaver)
  }

  borrowed = script.crowd.held_by(leaver).filter(parcel => parcel.owner != leaver)
  if borrowed.is_empty() { return }

  // A belonging's owner is still aboard, so there is a neighbor.
  prove script.crowd.holder(borrowed[0]) == leaver and borrowed[0].owner != leaver
  prove script.crowd.bench.size > 1
  neighbor = script.crowd.bench[script.crowd.bench.size - 2]
  prove neighbor != leaver
  script.crowd.hand(borrowed, neighbor, :lap)
  script.note(leaver, :entrusts(borrowed, neighbor))
}
