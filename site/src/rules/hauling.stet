// Getting freight onto the roof, and off the tap-tap. Either way, it goes by the tailgate.
import ./cast { Parcel }
import ./crowd { Crowd }
import ./freight { Freight }
import ./script { Deed, Script, ends_at }

// Nobody inside is disturbed.
pub fn send_up(edit script: Script, parcel: Parcel) {
  proved require script.crowd.place(parcel) == :at_its_stall and not script.crowd.bench.is_empty()
  claim never panics
  claim script.crowd.has_moved_only(parcel, :on_the_roof, old script.crowd)
  claim script.beats.size == old script.beats.size + 1
  claim script.beats.last() is some(beat) and beat.deed == :sends_up(parcel)

  script.crowd.move_freight(parcel, :on_the_roof)
  script.note(script.crowd.by_the_tailgate(), :sends_up(parcel))
}

// While there are more parcels inside than there's room for, the newest freight inside goes up.
pub fn make_room(edit script: Script) {
  claim never panics
  claim not script.crowd.is_overfull()
  claim script.continues(old script)
  claim script.crowd.has_people_as_in(old script.crowd)
  claim script.crowd.has_kept_freight_of(old script.crowd)

  // Nothing goes up while there's room for it, or while a newer piece stays inside.
  claim if not old script.crowd.is_overfull() { identical(script, old script) }
  claim every piece: Freight {
    if old script.crowd.is_inside(piece.parcel) and not script.crowd.is_inside(piece.parcel) {
      every newer: Freight {
        Int(newer) <= Int(piece) or not script.crowd.is_inside(newer.parcel)
      }
    }
  }

  for at, piece in reverse Freight.all {
    invariant script.continues(old script)
    invariant script.crowd.has_kept_freight_of(old script.crowd)
    invariant if script.crowd.is_overfull() {
      every done: Freight { Int(done) < at or not script.crowd.is_inside(done.parcel) }
    }

    invariant every lifted: Freight {
      if old script.crowd.is_inside(lifted.parcel) and not script.crowd.is_inside(lifted.parcel) {
        every newer: Freight {
          Int(newer) <= Int(lifted) or not script.crowd.is_inside(newer.parcel)
        }
      }
    }

    if not script.crowd.is_inside(piece.parcel) or not script.crowd.is_overfull() { continue }
    pass_to_the_tailgate(edit script, piece.parcel)
    script.crowd.move_freight(piece.parcel, :on_the_roof)
    script.note(script.crowd.by_the_tailgate(), :lifts(piece.parcel))
  }

  proof belongings_fit(script.crowd, script.crowd.parcels_inside())
}

// Each belonging has a usual spot of its own, on its owner's lap or head, and none has the baby's
// head.
proof fn belongings_fit(crowd: Crowd, inside: [Parcel]) {
  require crowd.has_inside(inside)
  claim if crowd.has_no_freight_inside() {
    inside.size <= 2 * crowd.bench.size - if crowd.bench.has(:baby) { 1 } else { 0 }
  }

  if crowd.has_no_freight_inside() {
    prove every parcel in inside { parcel.owner is some(owner) and crowd.bench.has(owner) }
    prove every a: Parcel {
      every b: Parcel {
        a.is_freight() or a == b or a.owner != b.owner or a.perch != b.perch
      }
    }

    pigeonhole_in_range(inside, parcel => usual_number(crowd, parcel), 0, 2 * crowd.bench.size)
    if crowd.bench.find(:baby) is some(seat) {
      pigeonhole_in_range(
        inside,
        parcel => skipping(2 * seat + 1, usual_number(crowd, parcel)),
        0,
        2 * crowd.bench.size - 1,
      )
    }
  }
}

spec fn usual_number(crowd: Crowd, parcel: Parcel) -> Int {
  owner = parcel.owner else return -1
  seat = crowd.bench.find(owner) else return -1
  2 * seat + Int(parcel.perch)
}

spec fn skipping(gap: Int, number: Int) -> Int {
  if number > gap { number - 1 } else { number }
}

pub fn deliver(edit script: Script, piece: Freight) {
  proved require script.crowd.place(piece.parcel) is :held(_) | :on_the_roof
  proved require not script.crowd.bench.is_empty()
  claim never panics
  claim script.crowd.has_moved_only(piece.parcel, :delivered, old script.crowd)
  claim ends_at(script.beats, script.crowd)

  is_inside = script.crowd.is_inside(piece.parcel)
  if is_inside { pass_to_the_tailgate(edit script, piece.parcel) }
  script.crowd.move_freight(piece.parcel, :delivered)
  deed: Deed = if is_inside { :hands_down(piece.parcel) } else { :calls_down(piece.parcel) }
  script.note(script.crowd.by_the_tailgate(), deed)
}

fn pass_to_the_tailgate(edit script: Script, parcel: Parcel) {
  proved require script.crowd.is_inside(parcel)
  claim never panics
  claim script.continues(old script)
  claim script.crowd.has_people_as_in(old script.crowd)
  claim script.crowd.place(parcel) is :held(spot) and script.crowd.bench.last() == spot.holder
  claim every other: Parcel {
    other == parcel or script.crowd.place(other) == old script.crowd.place(other)
  }

  holder = script.crowd.holder(parcel) else panic("what's inside is held")
  script.relay([parcel], holder, script.crowd.by_the_tailgate())
}
