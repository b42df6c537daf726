import ./helpers { seated }

fn rippled(bench: [Person], newcomer: Person) -> Script {
  var script = Script { crowd: seated(bench) }
  ripple(edit script, newcomer)
  script
}

fn deeds(script: Script) -> List<(Person, Deed)> { script.beats.map(beat => (beat.who, beat.deed)) }

test "the nurse scoots, the case goes up, the hat lands on the baby and the baker gets a mango" {
  script = rippled([:judge, :baker, :baby, :trombonist, :nurse, :grocer], :grocer)
  expect deeds(script) == [
    (:nurse, :scoots(:trombonist)),
    (:trombonist, :hoists([:trombone], [:straw_hat], :baby)),
    (:baby, :offers([:mango], :baker)),
    (:baker, :holds_still),
  ]
  expect script.crowd.pile(:trombonist, :overhead) == [:trombone]
  expect script.crowd.pile(:baby, :overhead) == [:straw_hat]
  expect script.crowd.pile(:baker, :lap) == [:cake, :mango]
}

test "the cab's side is nudged first, and the end of the bench can only breathe in" {
  expect deeds(rippled([:nurse, :baker, :baby], :baker))
    == [(:nurse, :breathes_in), (:baby, :breathes_in)]
}

test "a swap trades laps, and leaves heads alone" {
  crowd = rippled([:nurse, :grocer, :baker], :nurse).crowd
  expect crowd.held_by(:grocer) == [:plantains, :cake] and crowd.pile(:baker, :lap) == [:hen]
}

test "a duck sends over what's on the nudger's head, or else what's on the lap" {
  expect rippled([:grocer, :student, :baker], :grocer).crowd.pile(:baker, :overhead) == [:plantains]
  expect rippled([:nurse, :student, :baker], :nurse).crowd.pile(:baker, :overhead) == [:bag]
}

test "a twirl carries the nudge past someone who would have stopped it" {
  script = rippled([:nurse, :dancer, :baker, :baby], :nurse)
  expect script.crowd.bench == [:nurse, :baker, :dancer, :baby]
  expect deeds(script) == [(:dancer, :twirls(:baker)), (:baby, :breathes_in)]
}

test "the granny takes what's on the nudger's lap, even at the end of the bench" {
  expect rippled([:granny, :grocer], :grocer).crowd.pile(:granny, :lap) == [:goat, :hen]
}

test "the post goes through every pair of hands to either end" {
  expected: List<(Person, Deed)> = [
    (:postman, :posts([:package], :baker)),
    (:baker, :passes([:package], :baby)),
    (:baby, :passes([:package], :judge)),
    (:baker, :holds_still),
  ]
  expect deeds(rippled([:nurse, :postman, :baker, :baby, :judge], :nurse)) == expected
  expect deeds(rippled([:judge, :baby, :baker, :postman, :nurse], :nurse)) == expected
}

test "two people who bow at each other stop" {
  expect deeds(rippled([:judge, :baby, :tailor], :baby)) == [
    (:judge, :bows(:baby)),
    (:baby, :offers([:mango], :tailor)),
    (:tailor, :bows(:baby)),
    (:baby, :shrugs(:judge)),
  ]
}
