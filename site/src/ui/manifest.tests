import test_tabs { css, role, wait }
import ../testing/first_move { seat_the_grocer }
import ../testing/moves { drive_on_and_make_way, hand_to, play_on, seat, skip, skip_on, watch }
import ../testing/tabs { open_page }

with test_tabs

test "after the opening chain, each card says who has what" {
  tab = open_page()
  expect tab.texts(css("#waiting h3")) == ["The grocer"]
  expect tab.texts(css("#waiting .rule")) == ["swaps laps with the next along."]
  play_on(tab)
  expect tab.count(css("#waiting")) == 0
  expect tab.texts(css("#aboard .load")) == [
    "Has her law books and her Sunday hat.",
    "Has his wedding cake and the mango.",
    "Has the straw hat. Will want the mango back from the baker.",
    "Has his trombone case. Will want the straw hat back from the baby.",
    "Has her medical bag.",
    "Has her plantains and her hen.",
  ]
}

test "the baby's card says that her head takes only a hat, and so does the help" {
  tab = open_page()
  expect tab.texts(css(".passenger:has(.note) :is(h3, .note)")) == [
    "The baby",
    "Only a hat goes on her head. Her mother catches anything else, and it lands on the lap.",
  ]
  tab.click("How it works")
  expect tab.texts(css(".help li"))
    .any(rule => rule.starts_with("The baby's head takes only a hat."))
}

test "whoever gets off is listed as arrived, with their own things" {
  tab = open_page(pace: :brisk)
  for _ in 0..3 { play_on(tab) }
  expect tab.texts(css("#arrived h3")) == ["The judge"]
  expect tab.texts(css("#arrived .load")) == ["Has her law books and her Sunday hat."]
  expect tab.texts(css("#waiting :is(h2, h3)"))
    == ["Waiting at Cyvadier", "The student", "The postman"]
}

test "the story keeps what the narrator has said, and doesn't run ahead" {
  tab = open_page()
  seat_the_grocer(tab)
  expect tab.count(css(".story li")) == 1
  lines = watch(tab)
  expect tab.texts(css(".story li")) == lines
}

test "resting the pointer on the second rider explains the baker's habit" {
  tab = open_page()
  tab.hover(css(".pin:nth-of-type(2) .rider"))
  wait(1s)
  expect tab.texts(role(:tooltip)) == ["The baker stays perfectly still, so the nudge stops here."]
}

test "each piece of freight has a card, which says where it is and where it's going" {
  tab = open_page()
  expect tab.texts(css("#freight :is(h3, .tag)")) == [
    "The rocking chair", "For Raymond", "The crate of kola", "For Cayes-Jacmel", "The spare tire",
    "For Kabic", "The sack of rice", "For Marigot",
  ]
  expect tab.texts(css("#freight .load"))[0] == "Waiting at Jacmel."
  for _ in 0..7 { skip_on(tab) }
  expect tab.texts(css("#freight .load"))
    == ["Delivered at Raymond.", "On the roof.", "Waiting at Raymond.", "Waiting at Cayes-Jacmel."]
}

test "the cards keep track of a rider with nothing in hand, and of freight on a head" {
  tab = open_page()
  skip_on(tab)
  hand_to(tab, :chair, :nurse)
  skip(tab)
  expect tab.texts(css("#aboard h3"))[3] == "The trombonist"
  expect tab.texts(css("#aboard .load"))[3]
    == "Hands free. Will want the trombone case back from the baby. Will want the straw hat back from the baby."
  tab.click("Undo")
  hand_to(tab, :chair, :baby)
  skip(tab)
  drive_on_and_make_way(tab)
  seat(tab, :student, "between the baker and the baby")
  skip(tab)
  expect tab.texts(css("#freight .load"))[0] == "On the trombonist's head."
}
