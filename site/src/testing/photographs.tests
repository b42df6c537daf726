// Screenshots for test/inks.mjs, which counts their pixels.
import test_tabs { BrowserTab, css, wait }
import ../rules/cast { Person }
import ./moves { skip_on }
import ./tabs { open_page }

// Takes a screenshot after each run of moves, and says where things are in it.
pub fn photograph(name: Str, runs: [Int]) -> Text {
  tab = open_page(frame_rate: 4)
  var photographs = ""
  for at, moves in runs {
    // A small window is quicker to paint on the way.
    tab.resize(900, 200)
    for _ in 0..moves { skip_on(tab) }
    tab.resize(1280, 800)
    tab.scroll_by(css(".narrator"), 0.0, -1000.0)
    wait(1s)
    photographs.add(snapshot(tab, "{name}-{at}"))
  }

  photographs
}

// The same for the starts of new rides, until the whole cast has been in one.
pub fn photograph_everybody(name: Str) -> Text {
  tab = open_page(frame_rate: 2)
  var unseen: List<Person> = Person.all, photographs = ""
  while not unseen.is_empty() {
    tab.click("New ride")
    wait(2s)
    seen = unseen.filter(person => tab.count(css("#scene [data-person={person.name}]")) == 1)
    if not seen.is_empty() { photographs.add(snapshot(tab, "{name}-{unseen.size}")) }
    unseen.retain(person => not seen.has(person))
  }

  photographs
}

fn snapshot(tab: BrowserTab, name: Str) -> Text {
  tab.screenshot(name)
  "<{name}; people: {boxes(tab, "[data-person]")}; parcels: {boxes(tab, "[data-parcel]")}>"
}

fn boxes(tab: BrowserTab, selector: Str) -> Text {
  tab.bounding_boxes(css("#scene {selector}"))
    .map(box => [box.x, box.y, box.width, box.height].map(pixels => pixels.to_fixed(0)).join(" "))
    .join(", ")
}
