import test_tabs { BoundingBox, BrowserTab, css, wait }
import ../rules/cast { Parcel }
import ../rules/helpers { turns_from }
import ../rules/ride { Ride }
import ../testing/first_move { seat_the_grocer }
import ../testing/moves { click_through, play_on, seat, skip_on, tap_at, watch }
import ../testing/reading { drawn_on_the_roof, encloses, narration, story }
import ../testing/tabs { open_page, open_page_at }

with test_tabs

// The lowest part of a parcel, which is all that's sure to show under the roof.
fn foot(parcel: BoundingBox) -> BoundingBox {
  BoundingBox { ..parcel, y: parcel.y + parcel.height * 0.7, height: parcel.height * 0.3 }
}

test "the trombonist's warning doesn't hide the mango that he has tipped" {
  set_time_limit(120s)
  tab = open_page_at(390, 800, pace: :brisk)
  seat(tab, :grocer, "between the baker and the baby")
  _ = watch(tab)
  for _ in 0..2 { play_on(tab) }
  seat(tab, :student, "between the trombonist and the nurse")
  _ = watch(tab)
  seat(tab, :postman, "between the student and the nurse")
  while not narration(tab).contains("tips the package and the mango") { wait(250ms) }
  wait(1250ms)
  mango = tab.bounding_box(css("#inside [data-parcel=mango]"))
  expect not tab.bounding_box(css(".speech", text: "Atansyon!")).overlaps(foot(mango))
}

test "on a small phone, the judge's knock and her words are both in the scene" {
  set_time_limit(120s)
  tab = open_page_at(320, 568, pace: :brisk)
  for _ in 0..2 { play_on(tab) }
  scene = tab.bounding_box(css("#scene"))
  expect encloses(scene, tab.bounding_box(css(".speech", text: "Mèsi, chofè!")))
  expect encloses(scene, tab.bounding_box(css(".tapper", text: "tap tap!")))
}

// Speech doesn't shrink with the scene, so the smallest phones are the hardest cases.
test "through three stops, all that's said is in the scene, and hides no parcel on the bench" {
  set_time_limit(10m)
  (width, height) = each((320, 568), (568, 340))
  tab = open_page_at(width, height, pace: :brisk)
  for turn in turns_from(Ride.first(), 2) {
    if turn.before.stop == :raymond and turn.move == :drive { break }
    click_through(tab, turn)
    while tab.is_enabled("Pause") {
      speech = tab.bounding_box(css(".speech"))
      expect encloses(tab.bounding_box(css("#scene")), speech)

      // Someone who's climbing in or out carries their words past the bench.
      deed = turn.beats[tab.count(css(".story li")) - 1].deed
      if deed is not (:boards | :steps_down) {
        parcels = tab.bounding_boxes(css("#inside [data-parcel]"))
        expect not parcels.any(parcel => speech.overlaps(foot(parcel)))
      }

      wait(500ms)
    }

    wait(1s)
  }
}

test "a swipe that starts on the judge scrolls the page, and doesn't let her out" {
  set_time_limit(120s)
  tab = open_page_at(390, 640, pace: :brisk)
  for _ in 0..2 { play_on(tab) }
  tab.finger_down(css(".tapper"), 40.0, 150.0)
  tab.finger_move(css("#scene"), 330.0, 20.0)
  tab.finger_up()
  expect narration(tab).starts_with("This is the judge's stop")
  tab.tap(css(".tapper"))
  expect narration(tab).starts_with("The judge leaves")
}

test "at each point of a stop, no control acts on a touch that's canceled" {
  set_time_limit(5m)
  tab = open_page_at(390, 900, pace: :brisk)
  for _ in 0..3 {
    prompt = narration(tab)
    for control in tab.bounding_boxes(css("button, .pin > *")) {
      (x, y) = (control.x + control.width / 2.0, control.y + control.height / 2.0)
      tab.finger_down(css("main"), x, y)
      tab.cancel_touch()
      expect narration(tab) == prompt
    }

    play_on(tab)
  }
}

fn scroll_to_the_stage(tab: BrowserTab) {
  tab.hover(css(".narrator p"))
  tab.scroll_by(css(".narrator p"), 0.0, tab.bounding_box(css(".stage")).y.floor())
}

// Everything that's needed to play is on the screen, and nothing is cut off by the stage's edge.
fn expect_whole_game_in_view(tab: BrowserTab, width: Int, height: Int) {
  window = BoundingBox { x: 0.0, y: 0.0, width: F64(width), height: F64(height) }
  staged = tab.bounding_boxes(
    css(".stage, .sign, .sign > *, [data-person], [data-parcel], .name-plate, .speech, .pin button")
  )
  expect encloses(window, staged[0]) and staged[1..].all(part => encloses(staged[0], part))
  told = tab.bounding_boxes(css(".narrator, .narrator :is(button, p span)"))
  expect encloses(window, told[0]) and told[1..].all(part => encloses(told[0], part))
}

test "on a phone held sideways, one scroll is enough to play on into Cyvadier" {
  set_time_limit(10m)
  (width, height) = each((844, 390), (667, 375), (568, 340))
  tab = open_page_at(width, height, pace: :brisk)
  scroll_to_the_stage(tab)
  stage = tab.bounding_box(css(".stage"))
  labels = [
    "Pick up the grocer",
    "Seat by the tailgate",
    "Drive on",
    "Make way",
    "Pick up the student",
    "Seat furthest in",
  ]

  for label in labels {
    expect_whole_game_in_view(tab, width, height)
    tap_at(tab, tab.bounding_box(label))
    while tab.is_enabled("Pause") {
      expect_whole_game_in_view(tab, width, height)
      wait(500ms)
    }

    wait(1s)
  }

  expect tab.count(css("#inside [data-person=student]")) == 1
  expect tab.bounding_box(css(".stage")) == stage
}

test "any sideways window shows the whole game, with the bench at its emptiest and its fullest" {
  set_time_limit(5m)
  tab = open_page_at(568, 340, pace: :brisk)
  for _ in 0..each(0, 16) { skip_on(tab) }
  windows = [
    (568, 340), (660, 340), (661, 340), (844, 340), (1920, 340), (932, 430), (1024, 520),
    (568, 521), (660, 521), (820, 521), (821, 521), (1920, 521), (1024, 768), (1366, 650),
  ]

  for (width, height) in windows {
    tab.resize(width, height)
    wait(1s)
    scroll_to_the_stage(tab)
    expect tab.is_visible("Hint")
    expect_whole_game_in_view(tab, width, height)
  }
}

test "on common phones, the scene is cropped to fit, and still fills the width" {
  set_time_limit(120s)
  tab = open_page_at(568, 340, pace: :brisk)
  for (width, height) in [(568, 340), (667, 375), (740, 360), (800, 360), (844, 390)] {
    tab.resize(width, height)
    expect tab.bounding_box(css("#scene")).width > F64(width) * 0.96
  }
}

fn share_covered(piece: BoundingBox, cover: BoundingBox) -> F64 {
  across = min(piece.x + piece.width, cover.x + cover.width) - max(piece.x, cover.x)
  down = min(piece.y + piece.height, cover.y + cover.height) - max(piece.y, cover.y)
  max(across, 0.0) * max(down, 0.0) / (piece.width * piece.height)
}

// Each piece on the roof or at the stall is in the scene, and at least half of it shows.
fn expect_freight_in_view(tab: BrowserTab, selector: Str) {
  scene = tab.bounding_box(css("#scene"))
  covers = tab.bounding_boxes(css(".speech, .sign"))
  for piece in tab.bounding_boxes(css("{selector} [data-parcel]")) {
    expect encloses(scene, piece) and covers.sum(cover => share_covered(piece, cover)) < 0.5
  }
}

test "on the smallest phones, both pieces on the roof can be seen, whoever is speaking" {
  set_time_limit(10m)
  (width, height) = each((320, 640), (568, 340))
  tab = open_page_at(width, height, pace: :brisk)
  for (moves, pieces) in [(5, [Parcel.kola, Parcel.chair]), (7, [Parcel.rice, Parcel.tire])] {
    for _ in 0..moves { skip_on(tab) }
    tab.click("Drive on")
    while tab.is_enabled("Pause") {
      expect_freight_in_view(tab, "#roof")
      wait(500ms)
    }

    expect drawn_on_the_roof(tab) == pieces
    expect_freight_in_view(tab, ":is(#roof, .stall)")
  }

  // On the way out, the one who tapped speaks from every seat.
  tab.click("Make way")
  while tab.is_enabled("Pause") {
    expect_freight_in_view(tab, ":is(#roof, .stall)")
    wait(500ms)
  }
}

test "speech doesn't hide a piece of freight that's on its way up to the roof" {
  set_time_limit(5m)
  (width, height) = each((320, 640), (568, 340))
  tab = open_page_at(width, height, pace: :brisk)
  for _ in 0..each(1, 5) { skip_on(tab) }
  tab.set_frame_rate(25)
  tab.click("Drive on")
  while narration(tab).contains("onto the roof") {
    speech = tab.bounding_box(css(".speech"))
    pieces = tab.bounding_boxes(css("#scene :is([data-parcel=chair], [data-parcel=kola])"))
    expect pieces.all(piece => share_covered(piece, speech) < 0.7)
    scene = tab.bounding_box(css("#scene"))
    expect pieces.all(piece => scene.y <= piece.y)
    wait(40ms)
  }
}

// Waits for the move to play out, and returns what's said in each beat.
fn speech_in_each_beat(tab: BrowserTab) -> List<Text> {
  var said = List<Text>()
  while tab.is_enabled("Pause") {
    if said.size < story(tab).size { said.push(tab.texts(css(".speech")).join(" ")) }
    wait(400ms)
  }

  said
}

test "the grocer asks for room, and somebody speaks in each beat of her chain and of the drive" {
  set_time_limit(120s)
  tab = open_page()
  expect tab.texts(css(".speech")) == ["Gen plas?"]
  seat_the_grocer(tab)
  expect speech_in_each_beat(tab)
    == ["Bonjou!", "Padon!", "Atansyon!", "Men li!", "Dousman…", "Gen plas!", "Mèsi anpil!"]
  tab.click("Drive on")
  expect speech_in_each_beat(tab) == ["Monte l!", "Ann ale!", "Mèsi, chofè!"]
}
