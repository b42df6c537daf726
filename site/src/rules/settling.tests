import ./helpers { has_no_pile, muddled, seated }

fn settled_after(bench: [Person], parcel: Parcel, holder: Person) -> Script {
  var script = Script { crowd: seated(bench) }
  script.crowd.hand([parcel], holder, :lap)
  settle(edit script)
  script
}

test "with a cake on his lap, the baker puts the mango on his head" {
  script = settled_after([:baker, :baby], :mango, :baker)
  expect script.beats.map(beat => beat.deed) == [:stows(:mango, :overhead)]
  expect script.crowd.spot(:mango) == Spot { holder: :baker, perch: :overhead }
}

test "a parcel crosses full laps to reach the nearest room" {
  script = settled_after([:baby, :judge, :grocer, :granny, :florist, :nurse], :mango, :grocer)
  expect script.beats.map(beat => beat.deed)
    == [:passes([:mango], :judge), :passes([:mango], :baby)]
}

test "in a tie, a parcel goes toward the tailgate" {
  script = settled_after([:baby, :grocer, :nurse], :mango, :grocer)
  expect script.crowd.spot(:mango) == Spot { holder: :nurse, perch: :overhead }
}

test "nothing moves on a bench that's already at rest" {
  expect settled_after([:baker, :baby], :mango, :baby).beats.is_empty()
}

test "any heap settles to one parcel on a perch" (heaps: List<(Parcel, Person, Perch)>) {
  var script = Script { crowd: muddled(heaps) }
  settle(edit script)
  expect has_no_pile(script.crowd)
}
