import test_tabs { BrowserTab, css, wait }
import ../reading { click_through, drawn_bench, drawn_spots, narration, open_page }
import ../rules/cast { Parcel, Person }
import ../rules/crowd { Crowd }
import ../rules/helpers { turns_from }
import ../rules/ride { Ride }
import ../rules/words { sentence }

with test_tabs

fn cargo(crowd: Crowd) -> List<Parcel> { crowd.bench.flat_map(rider => rider.belongings()) }

// This also finds someone who's still climbing in. A group with no shapes in it doesn't count.
fn draws_all_aboard(tab: BrowserTab, crowd: Crowd) -> Bool {
  marks = crowd.bench.map(rider => "[data-person={rider.name}]")
    + cargo(crowd).map(parcel => "[data-parcel={parcel.name}]")
  tab.count(css("#scene :is({marks.join(", ")}):has(path)")) == marks.size
}

test "over a whole ride, every beat is told, and everybody and everything aboard is drawn" {
  set_time_limit(5m)
  tab = open_page()
  tab.set_frame_rate(4)
  tab.click("Brisk")
  for turn in turns_from(Ride.first(), 1) {
    click_through(tab, turn)
    for at, beat in turn.beats {
      expect narration(tab) == sentence(beat.who, beat.deed)
      while tab.is_enabled("Pause") and tab.count(css(".story li")) == at + 1 {
        expect draws_all_aboard(tab, beat.crowd)
        wait(250ms)
      }
    }

    expect tab.is_disabled("Pause")
    wait(1s)
    crowd = turn.after.crowd
    expect drawn_bench(tab) == crowd.bench
    expect tab.count(css("#inside [data-parcel]")) == cargo(crowd).size
    expect drawn_spots(tab, cargo(crowd)) == cargo(crowd).map(parcel => crowd.spot(parcel))
  }
}
