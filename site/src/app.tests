import test_tabs { BrowserTab, css, role, wait }
import ./rules/cast { Parcel }
import ./testing/first_move { seat_the_grocer }
import ./testing/moves { hand_to, play_on, seat, skip_on, watch }
import ./testing/reading {
  drawn_bench, drawn_on, drawn_on_the_roof, narration, person_at, position, story, tallies,
}
import ./testing/tabs { open_page }

with test_tabs

test "the tap-tap is built for five, and already has them" {
  tab = open_page()
  expect tab.is_visible("5 PLAS")
  expect drawn_bench(tab) == [:judge, :baker, :baby, :trombonist, :nurse]
  expect drawn_on(tab, :straw_hat) == "trombonist's head" and drawn_on(tab, :cake) == "baker's lap"
  expect tab.texts(css(".name-plate .habit"))[..5]
    == ["bows", "stays", "offers", "hoists", "scoots"]
}

test "one more sets off a chain, which is told in order and drawn as it's told" {
  tab = open_page()
  seat_the_grocer(tab)
  expect watch(tab) == [
    "The grocer squeezes in with her plantains and her hen.",
    "The nurse scoots over, right up to the trombonist.",
    "The trombonist raises his trombone case, which tips his straw hat onto the baby.",
    "The baby hands her mango to the baker.",
    "The baker holds perfectly still.",
    "The baker finds room for the mango overhead.",
    "The baby gets her wish: a turn with the straw hat.",
  ]
  expect drawn_bench(tab) == [:judge, :baker, :baby, :trombonist, :nurse, :grocer]
  expect drawn_on(tab, :trombone) == "trombonist's head"
  expect drawn_on(tab, :straw_hat) == "baby's head"
  expect drawn_on(tab, :mango) == "baker's head" and drawn_on(tab, :hen) == "grocer's lap"
}

test "a gap's name says where the newcomer will sit" {
  tab = open_page()
  seat(tab, :grocer, "between the judge and the baker")
  _ = watch(tab)
  expect drawn_bench(tab)[..3] == [:judge, :grocer, :baker]
}

test "Escape puts a newcomer back, and so does a second click" {
  tab = open_page()
  tab.click("Pick up the grocer")
  expect tab.count(css(".gap")) == 6
  tab.press("escape")
  expect tab.count(css(".gap")) == 0
  tab.click("Pick up the grocer")
  tab.click("Pick up the grocer")
  expect tab.count(css(".gap")) == 0
}

test "Pause holds everybody in the middle of a scoot" {
  tab = open_page()
  seat_the_grocer(tab)
  wait(3s)
  tab.click("Pause")
  wait(1s)
  held_at = person_at(tab, :nurse)
  wait(20s)
  expect narration(tab).starts_with("The nurse scoots") and person_at(tab, :nurse) == held_at
  expect tab.is_visible("Padon!")
  tab.click("Go on")
  expect watch(tab).size == 6
}

test "after three seconds, each pace has got to a different beat" {
  (pace, speaker) =
    each(("Gentle", "The grocer"), ("Steady", "The nurse"), ("Brisk", "The trombonist"))
  tab = open_page()
  tab.click(pace)
  seat_the_grocer(tab)
  wait(3s)
  expect narration(tab).starts_with(speaker)
}

test "the judge, who is furthest in, taps, and her things follow her through every pair of hands" {
  set_time_limit(120s)
  tab = open_page()
  play_on(tab)
  tab.click("Drive on")
  expect watch(tab) == [
    "The grocer calls to the stall, and the rocking chair is lifted onto the roof.",
    "The grocer calls to the driver, and off they go to Cyvadier.",
    "The judge taps for a stop, and is, naturally, the one furthest in.",
  ]
  expect narration(tab) == "This is the judge's stop. There are only 5 laps in the way."
  tab.click(css(".tapper"))
  lines = watch(tab)
  expect lines.count(line => line.contains("squeezes past")) == 5
  expect lines.count(line => line.contains("passes the law books and the Sunday hat")) == 5
  expect lines.last() == "The judge steps down with her law books and her Sunday hat."
  expect drawn_bench(tab) == [:baker, :baby, :trombonist, :nurse, :grocer]
  expect tab.count(css("#inside [data-parcel]")) == 7
  expect tab.is_visible("Pick up the student") and tab.is_visible("Pick up the postman")
}

test "nobody can be picked up while a chain is playing" {
  set_time_limit(120s)
  tab = open_page()
  for _ in 0..3 { play_on(tab) }
  seat(tab, :postman, "furthest in")
  expect not tab.is_visible("Pick up the student")
  _ = watch(tab)
  expect tab.is_visible("Pick up the student")
}

// Any rider outweighs any piece of freight.
fn drawn_kilos(tab: BrowserTab) -> Int {
  70 * drawn_bench(tab).size + 20 * tab.count(css("#roof [data-parcel]"))
}

test "over a whole ride, the springs and inks follow the load, and all end up with their own" {
  set_time_limit(5m)
  tab = open_page(pace: :brisk, frame_rate: 4)
  while not tab.is_visible("Ride again") {
    before = drawn_kilos(tab)
    (sag, slip) = (position(tab, "#bodywork").y, position(tab, "#inside .blue-plate").x)
    play_on(tab)
    change = F64(drawn_kilos(tab) - before).sign()
    expect (position(tab, "#bodywork").y - sag).sign() == change
    expect (position(tab, "#inside .blue-plate").x - slip).sign() == change
  }

  wait(2s)
  for parcel in Parcel.all {
    owner = parcel.owner else continue
    at = position(tab, "#outside [data-parcel={parcel.name}]")
    expect at.x == person_at(tab, owner).x and 0.0 < at.x < 1360.0
  }

  expect tab.is_visible("14 passengers and 21 belongings shared a bench for five.")
  expect tab.is_visible("You made 4 deliveries of freight.")
  (thanks, wishes) = (tab.texts(css(".tallies b"))[1], tab.texts(css(".tallies b"))[2])
  expect tab.is_visible("You granted {wishes} of 13 wishes, and they said mèsi {thanks} times.")
  tab.click("Ride again")
  wait(3s)
  expect tallies(tab) == ["5 in 5 seats", "0 mèsi", "0 wishes"] and tab.is_disabled("Undo")
  expect drawn_bench(tab).size == 5 and tab.count(css(".newcomer")) == 1
}

test "every passenger is on the pink plate, and every parcel on the blue" {
  tab = open_page()
  expect tab.count(css("#scene .pink-ink > [data-person]")) == 6
  expect tab.count(css("#scene .blue-ink > [data-parcel]")) == 10
}

test "a newcomer can be seated with the keyboard alone" {
  tab = open_page()
  tab.focus("Pick up the grocer")
  for key in ["enter", "tab", "tab", "enter"] { tab.press(key) }
  _ = watch(tab)
  expect drawn_bench(tab)[..3] == [:judge, :grocer, :baker]
}

test "clicking at random never breaks the page" {
  set_time_limit(120s)
  tab = open_page()
  for _ in 0..6 {
    tab.run_random_steps(10)
    wait(3s)
  }
}

test "the judge is seen at the roadside with her things, before the newcomers step up" {
  set_time_limit(120s)
  tab = open_page(pace: :brisk)
  for _ in 0..2 { play_on(tab) }
  tab.click("Make way")
  while not narration(tab).contains("steps down") { wait(250ms) }
  wait(1s)
  expect person_at(tab, :judge).x.is_near(1158.0, 10.0)
  expect tab.count(css("#outside [data-person]")) == 1
  expect tab.count(css("#outside [data-parcel]")) == 2
}

test "every tooltip is either reached by Tab, or a rider's habit that's also on their card" {
  set_time_limit(120s)
  tab = open_page()
  var reached = Set<Text>()
  for _ in 0..tab.count(css("button, [tabindex]")) {
    tab.press("tab")
    wait(1s)
    for tip in tab.texts(role(:tooltip)) { reached.add(tip) }
  }

  habits = tab.texts(css("#aboard .rule"))
  for seat, rider in tab.texts(css("#aboard h3")) { reached.add("{rider} {habits[seat]}") }
  var found = 0
  for tip in reached { found += tab.count(css("[data-tip=\"{tip}\"]")) }
  expect found == tab.count(css("[data-tip]"))
}

test "the chair can't be picked up until the grocer's chain is over" {
  tab = open_page()
  expect not tab.is_visible("Pick up the rocking chair")
  seat_the_grocer(tab)
  expect not tab.is_visible("Pick up the rocking chair")
  tab.click("Skip")
  expect tab.is_visible("Pick up the rocking chair") and tab.is_visible("Drive on")
}

test "the nurse takes the chair, the springs sink, and one Undo puts it back with the same wish" {
  set_time_limit(120s)
  tab = open_page()
  skip_on(tab)
  (wish, sag) = (tab.texts(css(".wish p")), position(tab, "#bodywork").y)
  hand_to(tab, :chair, :nurse)
  expect watch(tab) == story(tab)
  expect drawn_on(tab, :chair) == "nurse's lap" and drawn_on(tab, :bag) == "nurse's head"
  expect drawn_on(tab, :straw_hat) == "baby's head" and drawn_on(tab, :trombone) == "baby's lap"
  expect position(tab, "#bodywork").y > sag
  expect tab.texts(css("#freight .load"))[0] == "On the nurse's lap."
  tab.click("Undo")
  wait(1s)
  expect tab.count(css(".stall [data-parcel=chair]")) == 1 and position(tab, "#bodywork").y == sag
  expect wish.size == 1 and tab.texts(css(".wish p")) == wish
}

test "the chair can be handed to the baker by keys alone, and Skip ends it the same" {
  set_time_limit(120s)
  tab = open_page()
  skip_on(tab)
  tab.focus("Pick up the rocking chair")
  for key in ["enter", "tab", "tab", "enter"] { tab.press(key) }
  if each(false, true) { tab.click("Skip") } else { _ = watch(tab) }
  expect story(tab)[1..3]
    == ["The judge bows, which nudges the baker right back.", "The baker holds perfectly still."]
  expect story(tab)[3..7].map(line => Text(line.words().list()[1]))
    == ["baby", "trombonist", "nurse", "grocer"]
  expect drawn_on(tab, :chair) == "baker's lap" and drawn_on(tab, :cake) == "baby's lap"
  expect drawn_on(tab, :trombone) == "nurse's head"
}

test "the hint grants the loading's wish, and driving on instead puts the chair on the roof" {
  set_time_limit(120s)
  tab = open_page()
  skip_on(tab)
  cards = tab.texts(css("#aboard .passenger"))
  tab.click("Hint")
  expect narration(tab).starts_with("The driver would hand the rocking chair to the")
  tab.click(css(".lap.hinted"))
  _ = watch(tab)
  expect tallies(tab)[2] == "2 wishes"
  tab.click("Undo")
  play_on(tab)
  expect drawn_on_the_roof(tab) == [:chair] and tab.texts(css("#aboard .passenger")) == cards
  expect tallies(tab)[2] == "1 wish"
}
