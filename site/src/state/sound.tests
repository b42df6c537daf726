import test_tabs
import ../reading { open_page, play_on, tallies }
import ../rules/helpers { random_turns }

test "every beat has a note, however full the bench is" {
  for turn in random_turns(each(0..10)) {
    expect turn.beats.all(beat => not notes(beat).is_empty())
  }
}

test "the sound is off until it's asked for, and a chain plays through with it on" with test_tabs {
  set_time_limit(120s)
  tab = open_page()
  expect tab.attribute("Sound", "aria-pressed") == "false"
  tab.click("Sound")
  expect tab.attribute("Sound", "aria-pressed") == "true"
  tab.click("Brisk")
  play_on(tab)
  expect tallies(tab) == ["6 in 5 seats", "5 mèsi", "1 wish"]
}
