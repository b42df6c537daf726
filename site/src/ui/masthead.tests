import test_tabs { role, wait }
import ../reading { open_page }

with test_tabs

test "the keyboard can find out what the tallies count" {
  tab = open_page()
  for tip in ["One thank-you for each favor", "Wishes granted"] {
    tab.press("tab")
    wait(1s)
    expect tab.texts(role(:tooltip)) == [tip]
  }
}
