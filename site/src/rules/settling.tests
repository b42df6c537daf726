import random
import ./freight { Freight }
import ./helpers { deeds, has_no_pile, muddled, seated }

fn settled_after(bench: [Person], parcel: Parcel, holder: Person) -> Script {
  var script = Script { crowd: seated(bench) }
  script.crowd.hand([parcel], holder, :lap)
  settle(edit script)
  script
}

test "with a cake on his lap, the baker puts the mango on his head" {
  script = settled_after([:baker, :baby], :mango, :baker)
  expect script.beats.map(beat => beat.deed) == [:stows(:mango, :overhead)]
  expect script.crowd.spot(:mango) == Spot { holder: :baker, perch: :overhead }
}

test "a parcel crosses full laps to reach the nearest room" {
  script = settled_after([:baby, :judge, :grocer, :granny, :florist, :nurse], :mango, :grocer)
  expect script.beats.map(beat => beat.deed)
    == [:passes([:mango], :judge), :passes([:mango], :baby)]
}

test "in a tie, a parcel goes toward the tailgate" {
  script = settled_after([:baby, :grocer, :nurse], :mango, :grocer)
  expect script.crowd.spot(:mango) == Spot { holder: :nurse, perch: :overhead }
}

test "nothing moves on a bench that's already at rest" {
  expect settled_after([:baker, :baby], :mango, :baby).beats.is_empty()
}

test "any heap settles to one parcel on a perch" (heaps: List<(Parcel, Person, Perch)>) {
  var script = Script { crowd: muddled(heaps) }
  settle(edit script)
  expect has_no_pile(script.crowd)
}

test "a hat settles on the baby's head, but anything else goes further" {
  expect deeds(settled_after([:baby, :judge], :sunday_hat, :baby))
    == [(:baby, :stows(:sunday_hat, :overhead))]
  expect deeds(settled_after([:baker, :baby, :nurse], :cake, :baby))
    == [(:baby, :passes([:mango], :nurse)), (:nurse, :stows(:mango, :overhead))]
}

// The chair is on this rider's lap, and everything else is in its usual place.
fn settled_with_the_chair(bench: [Person], holder: Person) -> Script {
  var script = Script { crowd: seated(bench) }
  script.crowd.move_freight(:chair, :held(Spot { holder, perch: :lap }))
  settle(edit script)
  script
}

test "when only the baby's head is free, the nearest hat goes there and makes room" {
  script = settled_with_the_chair([:trombonist, :baby, :grocer, :judge], :grocer)
  expect deeds(script) == [
    (:judge, :passes([:sunday_hat], :grocer)),
    (:grocer, :passes([:sunday_hat], :baby)),
    (:baby, :stows(:sunday_hat, :overhead)),
    (:grocer, :passes([:hen], :judge)),
    (:judge, :stows(:hen, :overhead)),
  ]
}

test "of two hats that are as near, the one toward the tailgate goes to the baby's head" {
  script = settled_with_the_chair([:judge, :baby, :trombonist], :baby)
  expect script.crowd.spot(:straw_hat) == babys_head
  expect script.crowd.pile(:trombonist, :overhead) == [:mango]
}

test "if the mango is on top of the hard hat, it's enough for the hat to go" {
  heaps: List<(Parcel, Person, Perch)> = [
    (:straw_hat, :engineer, :lap), (:fan, :trombonist, :overhead),
    (:mango, :engineer, :overhead), (:chair, :baby, :lap),
  ]
  var script = Script { crowd: muddled(heaps) }
  settle(edit script)
  expect script.crowd.spot(:hard_hat) == babys_head
  expect script.crowd.pile(:engineer, :overhead) == [:mango] and script.crowd.is_inside(:chair)
}

test "with no hat aboard, the baby's head isn't room, so the chair goes on the roof" {
  expect deeds(settled_with_the_chair([:baby, :grocer, :granny], :grocer))
    == [(:grocer, :passes([:chair], :granny)), (:granny, :lifts(:chair))]
  expect settled_with_the_chair([:baby, :grocer, :nurse], :grocer).crowd.is_inside(:chair)
}

// A player who settles a heap on paper, from the README's words.
data Paper { bench: List<Person>, spots: Map<Parcel, Spot> }

fn on_paper(crowd: Crowd) -> Paper {
  var spots = Map<Parcel, Spot>()
  for parcel in Parcel.all {
    if crowd.spot(parcel) is some(spot) and crowd.bench.has(spot.holder) { spots[parcel] = spot }
  }

  Paper { bench: crowd.bench, spots }
}

const hats: List<Parcel> = [:hard_hat, :sunday_hat, :straw_hat]

// The riders in the order that they're asked for room.
fn Paper.around(self, parcel: Parcel) -> List<Person> {
  holder = @spots.get(parcel)?.holder else panic("it isn't inside")
  seat = @bench.find(holder) else panic("not aboard")
  List
    .filled_by(2 * @bench.size, turn => if turn % 2 == 1 {
      seat + (turn + 1) / 2
    } else {
      seat - turn / 2
    })
    .filter_map(other => @bench.get(other))
}

fn Paper.move_on(edit self, parcel: Parcel) -> Bool {
  if @spots.count((_, spot) => spot == @spots.get(parcel)) < 2 { return true }
  for holder in @around(parcel) {
    for perch in [Perch.lap, Perch.overhead] {
      if holder == :baby and perch == :overhead and not hats.has(parcel) { continue }
      if @spots.any((_, spot) => spot == Spot { holder, perch }) { continue }
      @spots[parcel] = Spot { holder, perch }
      return true
    }
  }

  false
}

fn Paper.settle(edit self) {
  is_bareheaded = @bench.has(:baby) and not hats.any(hat => @spots.has(hat))
  room = 2 * @bench.size - if is_bareheaded { 1 } else { 0 }
  for piece in Freight.all.reversed() {
    if @spots.size > room { @spots.retain((parcel, _) => parcel != piece.parcel) }
  }

  for parcel in Parcel.all.reversed() {
    if @move_on(parcel) { continue }
    near = @around(parcel).flat_map(rider => hats.filter(hat => @spots.get(hat)?.holder == rider))
    @spots[near[0]] = Spot { holder: :baby, perch: :overhead }
    expect @move_on(parcel)
  }
}

fn expect_as_on_paper(crowd: Crowd) {
  var script = Script { crowd }, paper = on_paper(crowd)
  paper.settle()
  settle(edit script)
  expect on_paper(script.crowd) == paper
}

test "the README is enough to predict where a heap settles" (heaps: List<(Parcel, Person, Perch)>) {
  expect_as_on_paper(muddled(heaps))
}

// These riders have two belongings each, so beside them only the baby's head is ever to spare.
const laden: List<Person> = [:judge, :trombonist, :grocer, :granny, :dancer, :engineer, :florist]

test "the README is enough to predict how the fullest benches settle with the baby aboard" (
  seed: Int,
) {
  var rng = random.new(seed), bench = laden.filter(_ => rng.chance(0.5)) + [Person.baby]
  rng.shuffle(edit bench)
  freight = Freight.all[..rng.between(0, 2)].map(piece => piece.parcel)
  parcels = bench.flat_map(rider => rider.belongings()) + freight
  heaps = parcels.map(parcel => (parcel, bench[rng.below(bench.size)], Perch.all[rng.below(2)]))
  expect_as_on_paper(muddled(heaps))
}
