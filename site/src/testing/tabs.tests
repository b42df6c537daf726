// Opens the page for a test, and waits for the tap-tap to pull up.
import test_tabs { BrowserTab, open_blank_tab, wait }
import ../rules/playback { Pace }

// Few frames make a long ride quick to test.
pub fn open_page(pace: Pace = :steady, frame_rate: Int = 8) -> BrowserTab {
  load(open_blank_tab(), pace, frame_rate)
}

// For tests of layout, which run in Chromium. It's slow to paint, so these have fewer frames still.
pub fn open_page_at(
  width: Int,
  height: Int,
  pace: Pace = :steady,
  frame_rate: Int = 4,
  has_touch_screen: Bool = false,
) -> BrowserTab {
  tab = open_blank_tab()
  if has_touch_screen { tab.add_touch_screen() }
  tab.resize(width, height)
  load(tab, pace, frame_rate)
}

fn load(tab: BrowserTab, pace: Pace, frame_rate: Int) -> BrowserTab {
  tab.visit("/")
  tab.set_frame_rate(frame_rate)

  // The page starts at the steady pace, and a needless click would move the focus.
  if pace != :steady { tab.click(pace.title) }
  wait(2s)
  tab
}
