import test_tabs { wait }
import ../rules/helpers { random_turns }
import ../testing/moves { play_on, skip_on }
import ../testing/reading { narration, tallies }
import ../testing/tabs { open_page }

test "every beat has a note, however full the bench is" {
  for turn in random_turns(each(0..10)) {
    expect turn.beats.all(beat => not notes(beat).is_empty())
  }
}

test "the sound is off until it's asked for, and a chain plays through with it on" with test_tabs {
  set_time_limit(120s)
  tab = open_page()
  expect tab.attribute("Sound", "aria-pressed") == "false"
  tab.click("Sound")
  expect tab.attribute("Sound", "aria-pressed") == "true"
  tab.click("Brisk")
  play_on(tab)
  expect tallies(tab) == ["6 in 5 seats", "5 mèsi", "1 wish"]
}

type SilentSpeaker {}

SilentSpeaker is Speaker {
  fn ring(self, _note: Note) {}
}

test "watched beats sound, and skipped ones don't" with test_tabs, Speaker = SilentSpeaker {} {
  set_time_limit(120s)
  tab = open_page()
  tab.click("Sound")
  play_on(tab)

  // Turning it on rings once, and so does each beat, except that the wish has a run of five.
  expect Speaker.ring.calls.size == 12
  tab.click("Undo")
  skip_on(tab)
  wait(20s)

  // Only the first beat had begun.
  expect Speaker.ring.calls.size == 13
}

test "Skip also stops the knocks that a beat had yet to make"
    with test_tabs, Speaker = SilentSpeaker {} {
  set_time_limit(120s)
  is_skipped = each(false, true)
  tab = open_page()
  tab.click("Sound")
  skip_on(tab)
  tab.click("Drive on")
  while not narration(tab).starts_with("The judge taps") { wait(125ms) }
  if is_skipped { tab.click("Skip") }
  wait(5s)
  knocks = Speaker.ring.calls.count(call => call.args.note.hertz > 1000.0)
  expect knocks == if is_skipped { 0 } else { 2 }
}
