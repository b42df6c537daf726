import test_tabs { open_tab }

with test_tabs

test "the tap-tap says how many it was built for" {
  tab = open_tab("/")
  expect tab.is_visible("5 PLAS")
}
