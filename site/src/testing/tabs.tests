// Opens the page for a test.
import test_tabs { BrowserTab, open_blank_tab, open_tab, wait }

// Few frames make a long ride quick to test.
pub fn open_page() -> BrowserTab {
  tab = open_tab("/")
  tab.set_frame_rate(8)
  wait(2s)
  tab
}

// For tests of layout. Chromium is slow to paint, so these hurry through the ride.
pub fn open_page_at(width: Int, height: Int) -> BrowserTab {
  tab = open_blank_tab()
  tab.resize(width, height)
  tab.visit("/")
  tab.set_frame_rate(4)
  tab.click("Brisk")
  wait(2s)
  tab
}
