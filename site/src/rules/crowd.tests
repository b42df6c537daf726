import ./helpers { seated }

test "everybody starts with one or two belongings, each on a perch of its own" (person: Person) {
  crowd = Crowd()
  expect crowd.held_by(person) == person.belongings() and not person.belongings().is_empty()
  expect crowd.pile(person, :lap).size <= 1 and crowd.pile(person, :overhead).size <= 1
}

test "parcels are listed from the heaviest to the lightest" {
  expect Parcel.all.sorted_by(parcel => -Int(parcel.kilos)) == Parcel.all
}

test "a newcomer sits between two neighbors" {
  var crowd = seated([:judge, :nurse])
  crowd.board(:grocer, 1)
  expect crowd.neighbor(:grocer, :inward) == Person.judge
  expect crowd.neighbor(:grocer, :outward) == Person.nurse
  expect crowd.neighbor(:judge, :inward) is none and crowd.neighbor(:nurse, :outward) is none
  expect not crowd.waiting.has(:grocer)
}

test "a lighter parcel goes on top of the pile" {
  var crowd = seated([:baker, :baby])
  crowd.hand([:cake], :baby, :lap)
  expect crowd.pile(:baby, :lap) == [:cake, :mango] and crowd.held_by(:baker).is_empty()
}

test "the judge puts her hat back on as she steps down" {
  var crowd = seated([:judge])
  crowd.hand([:sunday_hat], :judge, :lap)
  crowd.alight(:judge)
  expect crowd.arrived == [:judge] and crowd.pile(:judge, :overhead) == [:sunday_hat]
}
