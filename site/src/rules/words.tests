import ./helpers { random_turns }

expect listed([]) == "" and listed(["a"]) == "a" and listed(["a", "b", "c"]) == "a, b and c"

test "a rider's own things are his or hers, and other people's aren't" {
  expect sentence(:judge, :entrusts([:books, :hen], :baker))
    == "The judge leaves her law books and the hen with the baker."
  expect sentence(:trombonist, :hoists([:trombone], [:straw_hat], :baby))
    == "The trombonist raises his trombone case, which tips his straw hat onto the baby."
}

test "an empty lap or a bare head leaves no hole in the sentence" {
  expect sentence(:engineer, :hoists([:goat], [], :baby)) == "The engineer raises the goat."
  expect sentence(:engineer, :hoists([], [:goat], :judge))
    == "The engineer stretches, which tips the goat onto the judge."
  expect sentence(:grocer, :trades([:hen], [], :nurse))
    == "The grocer swaps her hen for the nurse's empty lap."
  expect sentence(:grocer, :trades([], [:bag], :nurse))
    == "The grocer swaps laps with the nurse, and gets the medical bag."
}

test "the verb agrees with the parcel" {
  expect sentence(:student, :ducks(:plantains, :baker))
    == "The student ducks, and over to the baker sail the plantains."
  expect sentence(:student, :ducks(:hen, :baker))
    == "The student ducks, and over to the baker sails the hen."
}

test "the sentence says what the baby's mother caught, and a hat needs no catching" {
  expect sentence(:trombonist, :hoists([:goat], [:trombone], :baby))
    == "The trombonist raises the goat, which tips his trombone case, and the baby's mother catches it."
  expect sentence(:engineer, :hoists([], [:kola, :hen], :baby))
    == "The engineer stretches, which tips the crate of kola and the hen, and the baby's mother catches them."
  expect sentence(:engineer, :hoists([], [:fan, :hard_hat], :baby))
    == "The engineer stretches, which tips her hard hat onto the baby, and her mother catches the electric fan."
  expect sentence(:student, :ducks(:books, :baby))
    == "The student ducks, the law books sail over, and the baby's mother catches them."
  expect sentence(:student, :ducks(:sunday_hat, :baby))
    == "The student ducks, and over to the baby sails the Sunday hat."
}

test "the granny's goat isn't made to sound like the grocer's" {
  expect sentence(:granny, :relieves([:goat], :grocer))
    == "The granny relieves the grocer of the goat."
}

// A reader takes "her hen" to belong to the last woman who was named.
test "his or her parcel can't be taken for that of anybody else who's named" {
  for beat in random_turns(each(0..30)).flat_map(turn => turn.beats) {
    line = sentence(beat.who, beat.deed)
    for parcel in Parcel.all {
      owner = parcel.owner else continue
      (before, rest) = line.cut_text(" {owner.their} {parcel.noun}")
      if rest is none { continue }
      candidates = Person.all.filter(person => person.their == owner.their)
      named_last = candidates.max_by(person => before.find_bytes(person.role) else -1)
      expect named_last == owner
    }
  }
}
