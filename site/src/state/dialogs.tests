import test_tabs { wait }
import ../testing/first_move { expect_opening_chain_over, seat_the_grocer }
import ../testing/moves { start_next_move, watch }
import ../testing/reading { narration, person_at, story }
import ../testing/tabs { open_page }

with test_tabs

test "a beat holds behind either dialog, and is then playing, stepping or paused as it was" {
  set_time_limit(5m)
  (opener, closer) = each(("How it works", "Back to the ride"), ("New ride", "Cancel"))
  pressed = each("nothing", "Step", "Pause")
  scoot = "The nurse scoots over, right up to the trombonist."
  tab = open_page()
  seat_the_grocer(tab)
  wait(3s)
  if pressed != "nothing" { tab.click(pressed) }
  tab.click(opener)
  wait(125ms)
  held_at = person_at(tab, :nurse)
  wait(40s)
  tab.click(closer)
  expect narration(tab) == scoot and person_at(tab, :nurse) == held_at
  if pressed != "nothing" {
    wait(5s)
    expect narration(tab) == scoot
    expect (person_at(tab, :nurse) == held_at) == (pressed == "Pause")
    tab.click("Go on")
  }

  expect watch(tab).size == if pressed == "Step" { 5 } else { 6 }
  expect_opening_chain_over(tab)
}

test "a chain carries on when a dialog is closed by Escape" {
  tab = open_page()
  seat_the_grocer(tab)
  tab.click(each("How it works", "New ride"))
  tab.press("escape")
  wait(20s)
  expect_opening_chain_over(tab)
}

test "a new ride that's begun from a stepped beat plays by itself" {
  tab = open_page()
  seat_the_grocer(tab)
  for label in ["Step", "New ride"] { tab.click(label) }
  wait(2s)
  tab.click("Start over")
  wait(2s)
  start_next_move(tab)
  expect watch(tab) == story(tab)
}
