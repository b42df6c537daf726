import test_tabs { css, open_tab }
import ./reading { drawn_bench, drawn_on }

with test_tabs

test "the tap-tap is built for five, and already has them" {
  tab = open_tab("/")
  expect tab.is_visible("5 PLAS")
  expect drawn_bench(tab) == [:judge, :baker, :baby, :trombonist, :nurse]
  expect drawn_on(tab, :straw_hat) == "trombonist's head" and drawn_on(tab, :cake) == "baker's lap"
  expect tab.texts(css(".name-plate .habit"))[..5]
    == ["bows", "stays", "offers", "hoists", "scoots"]
}
