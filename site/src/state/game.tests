import test_tabs { BrowserTab, css, wait }
import ../rules/cast { Person }
import ../testing/first_move { expect_opening_chain_over, seat_the_grocer }
import ../testing/moves { play_on, seat, skip_on, skip_to_the_end, step_once, watch }
import ../testing/reading {
  drawn_bench, drawn_on, drawn_on_the_roof, narration, person_at, position, story, tallies,
}
import ../testing/tabs { open_page }

with test_tabs

test "the tallies keep step with the chain, and the route with the tap-tap" {
  tab = open_page()
  expect tab.texts(css(".wish p")) == ["The baby would love a turn with the straw hat."]
  expect tab.texts(css(".wisher .role")) == ["baby"]
  star_offset = position(tab, ".star") - position(tab, "#inside [data-parcel=straw_hat]")
  expect star_offset.x.hypot(star_offset.y) < 50.0
  seat_the_grocer(tab)
  wait(3s)
  expect tallies(tab) == ["6 in 5 seats", "1 mèsi", "0 wishes"]
  _ = watch(tab)
  expect tallies(tab) == ["6 in 5 seats", "5 mèsi", "1 wish"]
  expect narration(tab).starts_with("Everything has settled")
  expect tab.texts(css(".route [aria-current]")) == ["Jacmel"]
  play_on(tab)
  expect tab.texts(css(".route [aria-current]")) == ["Cyvadier"] and tab.count(css(".wish")) == 0
}

test "a missed wish can be undone, and granted by following the hint" {
  tab = open_page()
  seat(tab, :grocer, "furthest in")
  _ = watch(tab)
  expect narration(tab).starts_with("The trombonist has the straw hat, but the baby is gracious")
  tab.click("Undo")
  tab.click("Hint")
  expect narration(tab) == "The driver would put the grocer by the tailgate."
  tab.click(css(".gap.hinted"))
  expect tab.is_disabled("Hint")
  _ = watch(tab)
  expect tallies(tab) == ["6 in 5 seats", "5 mèsi", "1 wish"]
}

test "Undo in the middle of a paused chain puts everything back, ready to play again" {
  tab = open_page()
  seat_the_grocer(tab)
  wait(6s)
  tab.click("Pause")
  tab.click("Undo")
  wait(1s)
  expect drawn_bench(tab).size == 5 and drawn_on(tab, :straw_hat) == "trombonist's head"
  expect tallies(tab) == ["5 in 5 seats", "0 mèsi", "0 wishes"] and tab.is_disabled("Undo")
  seat_the_grocer(tab)
  expect watch(tab).size == 7
}

test "Undo lets go of a newcomer whose stop hasn't come any more" {
  set_time_limit(120s)
  tab = open_page(pace: :brisk)
  for _ in 0..3 { play_on(tab) }
  tab.click("Pick up the student")
  tab.click("Undo")
  expect tab.count(css(".gap")) == 0 and tab.is_visible("Make way")
}

test "Undo doesn't slide under the pointer, where a double click on Drive on would hit it" {
  set_time_limit(120s)
  tab = open_page(pace: :brisk)
  play_on(tab)
  clicked = tab.bounding_box("Drive on")
  tab.click("Drive on")
  expect not tab.bounding_box("Undo").overlaps(clicked)
}

// How long the opening beat stays on the screen, if it's interrupted half a second in.
fn opening_beat_time(interrupt: fn(BrowserTab)) -> Duration {
  tab = open_page()
  seat_the_grocer(tab)
  var watched = 500ms
  wait(watched)
  interrupt(tab)
  while narration(tab).starts_with("The grocer squeezes in") {
    wait(25ms)
    watched += 25ms
  }

  expect narration(tab).starts_with("The nurse scoots")
  tab.close()
  watched
}

test "a minute in another tab takes at most a quarter of a second from the beat that's showing" {
  set_time_limit(120s)
  whole = opening_beat_time(_ => {})
  interrupted = opening_beat_time(tab => {
    tab.hide()
    wait(1m)
    tab.show()
  })

  expect whole > 2s and whole - 250ms <= interrupted <= whole
}

test "a minute's pause takes nothing from the beat that's showing" {
  set_time_limit(120s)
  whole = opening_beat_time(_ => {})
  interrupted = opening_beat_time(tab => {
    tab.click("Pause")
    wait(1m)
    tab.click("Go on")
  })

  expect whole <= interrupted <= whole + 250ms
}

test "a reload asks first, but only if there's a move to lose" {
  tab = open_page()
  seat_the_grocer(tab)
  tab.click("Undo")
  tab.reload()
  expect tab.browser_messages().is_empty()
  wait(2s)
  seat_the_grocer(tab)
  tab.reload()
  expect tab.browser_messages() == ["Leave site?"]
}

test "Undo goes back through every kind of move, to just what was there before it" {
  set_time_limit(5m)
  tab = open_page(pace: :brisk, frame_rate: 4)
  standing = css(".tallies li, .route [aria-current], .wish p, .next, .passenger, .piece")
  var before = List<(List<Text>, List<Person>)>()
  for _ in 0..5 {
    before.push((tab.texts(standing), drawn_bench(tab)))
    play_on(tab)
  }

  while before.pop() is some(earlier) {
    tab.click("Undo")
    wait(2s)
    expect (tab.texts(standing), drawn_bench(tab)) == earlier
  }

  expect tab.is_disabled("Undo")
}

test "Skip ends the opening chain at once, and one Undo takes it all back" {
  tab = open_page()
  expect tab.is_disabled("Skip")
  seat_the_grocer(tab)
  wait(500ms)
  tab.click("Skip")
  expect_opening_chain_over(tab)
  tab.click("Undo")
  wait(1s)
  expect person_at(tab, :grocer).x == 1158.0 and tab.is_disabled("Undo")
  expect tallies(tab) == ["5 in 5 seats", "0 mèsi", "0 wishes"]
}

test "a drive and a paused exit can be skipped, and the next chain plays by itself" {
  tab = open_page()
  for _ in 0..2 { skip_on(tab) }
  for label in ["Make way", "Pause", "Skip"] { tab.click(label) }
  expect tab.texts(css("#arrived :is(h3, .load)"))
    == ["The judge", "Has her law books and her Sunday hat."]
  expect drawn_bench(tab) == [:baker, :baby, :trombonist, :nurse, :grocer]
  expect tallies(tab) == ["5 in 5 seats", "16 mèsi", "1 wish"] and story(tab).size == 12
  seat(tab, :student, "by the tailgate")
  lines = watch(tab)
  expect lines.size > 1 and lines == story(tab)
}

test "Step holds each beat with its movement finished, and Go on plays the rest" {
  set_time_limit(120s)
  tab = open_page()
  expect tab.is_disabled("Step")
  seat_the_grocer(tab)
  tab.click("Step")
  wait(30s)
  expect narration(tab) == "The grocer squeezes in with her plantains and her hen."
  for _ in 0..2 {
    tab.press("enter")
    wait(5s)
  }

  expect narration(tab)
    == "The trombonist raises his trombone case, which tips his straw hat onto the baby."
  expect drawn_on(tab, :straw_hat) == "baby's head" and drawn_on(tab, :mango) == "baby's lap"
  hat = position(tab, "#inside [data-parcel=straw_hat]")
  trombonist = tab.attribute(css("[data-person=trombonist]"), "transform")
  tab.click("Go on")
  expect watch(tab).size == 4
  expect position(tab, "#inside [data-parcel=straw_hat]") == hat
  expect tab.attribute(css("[data-person=trombonist]"), "transform") == trombonist
  expect_opening_chain_over(tab)
}

test "a stepped beat keeps to the pace, however often Step is pressed during it" {
  set_time_limit(120s)
  (title, length) = each(("Gentle", 3075ms), ("Steady", 2050ms), ("Brisk", 1230ms))
  tab = open_page()
  seat_the_grocer(tab)
  for label in ["Pause", "Step", title] { tab.click(label) }
  wait(3s)
  var watched = 0ms
  while watched == 0ms or tab.is_visible("Pause") {
    tab.click("Step")
    wait(125ms)
    watched += 125ms
  }

  expect length <= watched <= length + 250ms
  wait(5s)
  expect narration(tab) == "The nurse scoots over, right up to the trombonist."
}

test "stepping the last beat ends the move, and the next plays by itself" {
  set_time_limit(120s)
  tab = open_page()
  seat_the_grocer(tab)
  for _ in 0..7 { step_once(tab) }
  expect_opening_chain_over(tab)
  tab.click("Drive on")
  expect watch(tab).size == 3
}

test "Undo reopens a finished ride, and New ride asks first only until it's finished again" {
  set_time_limit(5m)
  tab = open_page(frame_rate: 4)
  skip_to_the_end(tab)
  expect narration(tab) == "Everybody got there, and so did everything."
  expect tab.count(css(".result")) == 1
  tab.click("Undo")
  wait(2s)
  expect tab.count(css(".result")) == 0 and drawn_on_the_roof(tab) == [:rice]
  expect tallies(tab) == ["10 in 5 seats", "103 mèsi", "2 wishes"]
  expect narration(tab) == "Marigot, and the end of the line. Now, whose is whose?"
  tab.click("New ride")
  expect tab.is_visible("Start over")
  for label in ["Cancel", "Everybody out", "Skip", "New ride"] { tab.click(label) }
  expect not tab.is_visible("Start over")
  expect tallies(tab) == ["5 in 5 seats", "0 mèsi", "0 wishes"]
}
