import ./cast { Perch }
import ./freight { Freight }
import ./hauling { deliver }
import ./helpers { deeds, muddled, seated }

test "the judge squeezes out past everybody, and her things follow through all their hands" {
  var script = Script { crowd: seated([:judge, :baker, :baby]) }
  let_out_furthest(edit script)
  expect deeds(script) == [
    (:judge, :entrusts([:books, :sunday_hat], :baker)),
    (:judge, :squeezes_past(:baker)),
    (:judge, :squeezes_past(:baby)),
    (:baker, :passes([:books, :sunday_hat], :baby)),
    (:baby, :passes([:books, :sunday_hat], :judge)),
    (:judge, :steps_down),
  ]
  expect script.crowd.bench == [:baker, :baby]
}

test "the nurse gives the mango back before she goes" {
  var script = Script { crowd: seated([:baby, :nurse]) }
  script.crowd.hand([:mango], :nurse, :overhead)
  let_out_everybody(edit script)
  expect deeds(script)
    == [(:nurse, :entrusts([:mango], :baby)), (:nurse, :steps_down), (:baby, :steps_down)]
}

test "a lone rider just steps down" {
  var script = Script { crowd: seated([:nurse]) }
  let_out_furthest(edit script)
  expect script.beats.map(beat => beat.deed) == [:steps_down]
}

test "however things are muddled, all leave with their own" (heaps: List<(Parcel, Person, Perch)>) {
  var script = Script { crowd: muddled(heaps) }
  for piece in Freight.all {
    if script.crowd.is_inside(piece.parcel) { deliver(edit script, piece) }
  }

  riders = script.crowd.bench
  let_out_everybody(edit script)
  departures = script.beats.filter(beat => beat.deed == :steps_down)
  expect departures.map(beat => beat.who) == riders.reversed()
  expect departures.all(beat => beat.crowd.held_by(beat.who) == beat.who.belongings())
}

test "a rider who leaves while holding freight leaves it with a neighbor" {
  neighbor = each(Person.baker, Person.baby)
  own = neighbor.belongings()[0]
  var script = Script { crowd: muddled([(:chair, :nurse, :overhead), (own, neighbor, :lap)]) }
  let_out_furthest(edit script)
  expect script.beats[0].deed == :entrusts([:chair, :bag], neighbor)
  expect script.crowd.held_by(:nurse) == [:bag]

  // The baby has only her lap, which the mango needs.
  expect if neighbor == :baby {
    script.crowd.place(:chair) == :on_the_roof
  } else {
    script.crowd.holder(:chair) == neighbor
  }
}
