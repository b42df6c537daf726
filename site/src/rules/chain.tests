import ./cast { Parcel }
import ./helpers { deeds, random_turns, seated }

fn rippled(bench: [Person], newcomer: Person) -> Script {
  var script = Script { crowd: seated(bench) }
  ripple(edit script, newcomer)
  script
}

test "the nurse scoots, the case goes up, the hat lands on the baby and the baker gets a mango" {
  script = rippled([:judge, :baker, :baby, :trombonist, :nurse, :grocer], :grocer)
  expect deeds(script) == [
    (:nurse, :scoots(:trombonist)),
    (:trombonist, :hoists([:trombone], [:straw_hat], :baby)),
    (:baby, :offers([:mango], :baker)),
    (:baker, :holds_still),
  ]
  expect script.crowd.pile(:trombonist, :overhead) == [:trombone]
  expect script.crowd.pile(:baby, :overhead) == [:straw_hat]
  expect script.crowd.pile(:baker, :lap) == [:cake, :mango]
}

test "the cab's side is nudged first, and the end of the bench can only breathe in" {
  expect deeds(rippled([:nurse, :baker, :baby], :baker))
    == [(:nurse, :breathes_in), (:baby, :breathes_in)]
}

test "a swap trades laps, and leaves heads alone" {
  crowd = rippled([:nurse, :grocer, :baker], :nurse).crowd
  expect crowd.held_by(:grocer) == [:plantains, :cake] and crowd.pile(:baker, :lap) == [:hen]
}

test "a duck sends over what's on the nudger's head, or else what's on the lap" {
  expect rippled([:grocer, :student, :baker], :grocer).crowd.pile(:baker, :overhead) == [:plantains]
  expect rippled([:nurse, :student, :baker], :nurse).crowd.pile(:baker, :overhead) == [:bag]
}

test "the baby offers what her mother caught along with the mango, and the catch has no beat" {
  script = rippled([:nurse, :student, :baby, :baker], :nurse)
  expect deeds(script) == [
    (:student, :ducks(:bag, :baby)),
    (:baby, :offers([:bag, :mango], :baker)),
    (:baker, :holds_still),
  ]
  expect script.beats[0].crowd.pile(:baby, :lap) == [:bag, :mango]
}

test "any of the three hats sails onto the baby's head" {
  (nudger, hat) = each(
    (Person.trombonist, Parcel.straw_hat),
    (Person.judge, Parcel.sunday_hat),
    (Person.engineer, Parcel.hard_hat),
  )
  expect rippled([nudger, :student, :baby], nudger).crowd.pile(:baby, :overhead) == [hat]
}

test "a twirl carries the nudge past someone who would have stopped it" {
  script = rippled([:nurse, :dancer, :baker, :baby], :nurse)
  expect script.crowd.bench == [:nurse, :baker, :dancer, :baby]
  expect deeds(script) == [(:dancer, :twirls(:baker)), (:baby, :breathes_in)]
}

test "the granny takes what's on the nudger's lap, even at the end of the bench" {
  expect rippled([:granny, :grocer], :grocer).crowd.pile(:granny, :lap) == [:goat, :hen]
}

test "the post goes through every pair of hands to either end" {
  expected: List<(Person, Deed)> = [
    (:postman, :posts([:package], :baker)),
    (:baker, :passes([:package], :baby)),
    (:baby, :passes([:package], :judge)),
    (:baker, :holds_still),
  ]
  expect deeds(rippled([:nurse, :postman, :baker, :baby, :judge], :nurse)) == expected
  expect deeds(rippled([:judge, :baby, :baker, :postman, :nurse], :nurse)) == expected
}

test "two people who bow at each other stop" {
  expect deeds(rippled([:judge, :baby, :tailor], :baby)) == [
    (:judge, :bows(:baby)),
    (:baby, :offers([:mango], :tailor)),
    (:tailor, :bows(:baby)),
    (:baby, :shrugs(:judge)),
  ]
}

// A player who has learned the cards and the help, and works a chain out on paper.
data Sitter { person: Person, lap: List<Parcel>, head: List<Parcel> }

fn sitters(crowd: Crowd) -> List<Sitter> {
  crowd.bench.map(person => Sitter {
    person,
    lap: crowd.pile(person, :lap),
    head: crowd.pile(person, :overhead),
  })
}

fn add_to(edit pile: List<Parcel>, parcels: [Parcel]) {
  pile.extend(parcels)
  pile.sort_by(parcel => Int(parcel))
}

fn drop_on(edit sitter: Sitter, parcel: Parcel) {
  if sitter.person == :baby and not parcel.noun.ends_with(" hat") {
    add_to(edit sitter.lap, [parcel])
  } else {
    add_to(edit sitter.head, [parcel])
  }
}

fn follow_card(edit row: List<Sitter>, at: Int, step: Int) {
  (habit, nudger, next) = (row[at].person.habit, at - step, at + step)
  if habit == :relieve {
    taken = replace(edit row[nudger].lap, [])
    add_to(edit row[at].lap, taken)
  }

  if row.get(next) is none { return }
  match habit {
    :hoist => {
      raised = replace(edit row[at].lap, [])
      tipped = replace(edit row[at].head, raised)
      for parcel in tipped { drop_on(edit row[next], parcel) }
    }
    :offer | :post => {
      given = replace(edit row[at].lap, [])
      to = if habit == :offer { next } else if step < 0 { 0 } else { row.size - 1 }
      add_to(edit row[to].lap, given)
    }
    :trade => {
      given = replace(edit row[at].lap, [])
      row[at].lap = replace(edit row[next].lap, given)
    }
    :duck => {
      top = if row[nudger].head.is_empty() { row[nudger].lap.pop() } else { row[nudger].head.pop() }
      if top is some(parcel) { drop_on(edit row[next], parcel) }
    }
    :twirl => row.swap(at, next)
    :scoot | :relieve | :bow | :steady => {}
  }
}

fn predicted(take row: List<Sitter>, newcomer: Person) -> List<Sitter> {
  var answered = List<(Person, Int)>()
  for first_step in [-1, 1] {
    var nudger = newcomer, step = first_step
    loop {
      at = step + (row.find_where(sitter => sitter.person == nudger) else panic("not aboard"))
      rider = row.get(at)?.person else break
      if rider.habit == :steady or answered.has((rider, step)) { break }
      answered.push((rider, step))
      follow_card(edit row, at, step)
      nudger = rider
      if rider.habit == :bow { step = -step }
    }
  }

  row
}

test "the cards are enough to predict where the nudges leave everybody and everything" (seed: Int) {
  for turn in random_turns(seed) {
    (:board(starter, _) | :load(_, starter)) = turn.move else continue
    var script = Script { crowd: turn.beats[0].crowd }
    prediction = predicted(sitters(script.crowd), starter)
    ripple(edit script, starter)
    expect sitters(script.crowd) == prediction
    expect turn.beats[1..1 + script.beats.size] == script.beats
  }
}
