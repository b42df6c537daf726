import test_tabs { BoundingBox, BrowserTab, css, wait }
import ../rules/helpers { Turn, turns_from }
import ../rules/ride { Ride }
import ../testing/first_move { expect_opening_chain_over, seat_the_grocer }
import ../testing/moves { click_through, play_on, start_next_move, tap_at }
import ../testing/reading { encloses, narration }
import ../testing/tabs { open_page, open_page_at }

with test_tabs

test "on a small phone, three taps where Undo is go back from Cyvadier's queue to Jacmel's" {
  set_time_limit(120s)
  tab = open_page_at(320, 640, pace: :brisk)
  for _ in 0..3 { play_on(tab) }
  undo = tab.bounding_box("Undo")
  for _ in 0..3 {
    tap_at(tab, undo)
    wait(1s)
  }

  expect tab.texts(css(".route [aria-current]")) == ["Jacmel"]
  expect tab.is_visible("Pick up the grocer")
}

// Phones and tablets each way up, both sides of the strip's breakpoint, and a laptop.
const windows = [
  (320, 640), (360, 740), (430, 900), (567, 900), (568, 900), (568, 340), (844, 390), (820, 1180),
  (1280, 800),
]

// Where Pause and its like are on the page. Nothing in the strip may lie over anything else.
fn control_places(tab: BrowserTab) -> List<BoundingBox> {
  [page, strip] = tab.bounding_boxes(css("main, .narrator")) else panic("there's one of each")
  parts = tab.bounding_boxes(css(".narrator :is(button, p span)"))
  for at, part in parts {
    expect encloses(strip, part) and not parts[..at].any(other => other.overlaps(part))
  }

  tab.bounding_boxes(css(".control")).map(box => BoundingBox { ..box, y: box.y - page.y })
}

test "through a whole ride, at any width, each control keeps one place and is thumb-sized" {
  set_time_limit(10m)
  (width, height) = windows[each(0..windows.size)]
  tab = open_page_at(width, height, pace: :brisk)
  first = control_places(tab)
  expect first.all(box => box.width >= 44.0 and box.height >= 44.0)
  while not tab.is_visible("Ride again") {
    start_next_move(tab)
    tab.click("Pause")
    expect control_places(tab) == first
    tab.click("Skip")
    expect control_places(tab) == first
  }
}

test "a second tap where Skip is doesn't drive on" {
  set_time_limit(5m)
  (width, height) = each((320, 640), (568, 340), (1280, 800))
  tab = open_page_at(width, height, pace: :brisk)
  for delay in [100ms, 500ms, 1s] {
    seat_the_grocer(tab)
    tab.hover("Skip")
    place = tab.bounding_box("Skip")
    tap_at(tab, place)
    wait(delay)
    tap_at(tab, place)
    expect tab.texts(css(".route [aria-current]")) == ["Jacmel"]
    expect_opening_chain_over(tab)
    tab.click("Undo")
    wait(1s)
  }
}

test "a second press of the key that pressed Skip doesn't drive on" {
  key = each("enter", "space")
  tab = open_page()
  seat_the_grocer(tab)
  tab.press_in("Skip", key)
  tab.press(key)
  expect_opening_chain_over(tab)
}

fn longest_sentence(turns: [Turn]) -> Text {
  lines = turns.flat_map(turn => turn.beats.map(beat => sentence(beat.who, beat.deed)))
  lines.max_by(told => told.size) else panic("a move has beats")
}

test "the longest sentence in three hundred rides fits the strip, and moves no control" {
  set_time_limit(5m)
  rides = List.filled_by(300, seed => turns_from(Ride.first(), seed))
  turns = rides.max_by(ride => longest_sentence(ride).size) else panic("there are rides")
  longest = longest_sentence(turns)
  expect longest.size > 100
  tab = open_page_at(320, 640, pace: :brisk)
  for turn in turns {
    click_through(tab, turn)
    if longest_sentence([turn]) == longest { break }
    tab.click("Skip")
  }

  before = control_places(tab)
  while narration(tab) != longest { wait(500ms) }
  tab.click("Pause")
  expect control_places(tab) == before
  for (width, height) in windows {
    tab.resize(width, height)
    expect encloses(tab.bounding_box(css(".narrator p")), tab.bounding_box(css(".narrator span")))
  }
}

test "a long wish moves no control" {
  set_time_limit(5m)
  (width, height) = each((320, 640), (568, 521))
  tab = open_page_at(width, height, pace: :brisk)
  first = control_places(tab)
  var longest = 0
  for _ in 0..25 {
    tab.click("New ride")
    longest = max(longest, tab.texts(css(".wish p")).join("").size)
    expect control_places(tab) == first
  }

  expect longest > 52
}

test "a player who follows every hint is prompted at each stop, and grants every wish" {
  set_time_limit(5m)
  tab = open_page(frame_rate: 4)
  var prompts = List<Text>()
  while not tab.is_visible("Ride again") {
    prompts.push(narration(tab))
    if tab.is_visible("Hint") {
      tab.click("Hint")
      tab.click(css(".hinted"))
    } else {
      tab.click(css(".narrator .next"))
    }

    tab.click("Skip")
  }

  expect prompts[0] == "It's full. Drag one more aboard anyway."
  expect prompts[4..6]
    == ["Two are waiting at Cyvadier. Drag either one aboard.", "There's always room for one more."]
  expect prompts.filter(said => said.starts_with("Everything") and not said.contains("Hand")) == [
    "Everything has settled. Everybody is perfectly comfortable.",
    "Everything has settled. It's agreed that this is rather cozy.",
    "Everything has settled. Several elbows have been introduced.",
    "Everything has settled. They've arranged to breathe in turns.",
    "Everything has settled. The springs would like a word.",
  ]
  expect tab.is_visible("You granted 13 of 13 wishes, and they said mèsi 251 times.")
}
