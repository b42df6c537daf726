import ./crowd { Crowd, Place }
import ./freight { Freight }
import ./ride { Move, Ride }

// Each rider from the cab outward, with what's on their lap and their head.
fn seats(crowd: Crowd) -> Text {
  riders = crowd.bench.map(rider => {
    (lap, head) = (crowd.pile(rider, :lap).first(), crowd.pile(rider, :overhead).first())
    "{rider.name} {lap?.name else "-"}/{head?.name else "-"}"
  })

  riders.join(", ")
}

fn freight_in(crowd: Crowd, place: Place) -> List<Parcel> {
  Freight.all.map(piece => piece.parcel).filter(parcel => crowd.place(parcel) == place)
}

// The bench after each move but a drive, as the game had it before there was any freight.
const benches_without_freight: List<Text> = [
  "judge books/sunday_hat, baker cake/mango, baby -/straw_hat, trombonist -/trombone, nurse bag/-, grocer hen/plantains",
  "baker cake/mango, baby -/straw_hat, trombonist -/trombone, nurse bag/-, grocer hen/plantains",
  "baker cake/mango, baby straw_hat/trombone, trombonist -/-, nurse hen/-, grocer bag/plantains, student globe/-",
  "baker cake/mango, baby straw_hat/trombone, trombonist -/-, nurse bag/-, grocer hen/plantains, student globe/package, postman -/-",
  "baby mango/trombone, trombonist straw_hat/-, nurse bag/-, grocer hen/plantains, student globe/package, postman -/-",
  "baby mango/trombone, trombonist -/straw_hat, nurse hen/-, grocer bag/plantains, student globe/package, postman -/-, granny goat/coffee_pot",
  "baby mango/trombone, trombonist straw_hat/-, nurse bag/-, grocer hen/plantains, student globe/package, postman -/-, granny goat/coffee_pot, dancer drum/radio",
  "trombonist trombone/straw_hat, nurse bag/-, grocer hen/plantains, student globe/package, postman -/-, granny goat/coffee_pot, dancer drum/radio",
  "trombonist trombone/straw_hat, nurse hen/-, grocer bag/plantains, student globe/package, postman -/-, dancer drum/radio, granny goat/coffee_pot, tailor sewing_machine/-",
  "trombonist trombone/straw_hat, nurse hen/-, grocer bag/plantains, student globe/package, postman -/-, dancer drum/radio, granny goat/coffee_pot, tailor sewing_machine/-, engineer fan/hard_hat",
  "nurse hen/-, grocer bag/plantains, student globe/package, postman -/-, dancer drum/radio, granny goat/coffee_pot, tailor sewing_machine/-, engineer fan/hard_hat",
  "nurse hen/-, grocer bag/plantains, student globe/package, postman -/-, dancer drum/radio, granny goat/coffee_pot, tailor sewing_machine/hard_hat, engineer -/-, captain fish/fan",
  "nurse hen/-, grocer bag/plantains, student globe/package, postman -/-, dancer drum/radio, granny goat/coffee_pot, tailor sewing_machine/pineapple, engineer hard_hat/-, captain fish/fan, florist bouquet/-",
  "",
]

test "freight that's never picked up rides on the roof, and the ride inside is as it always was" {
  var ride = Ride.first(), benches = List<Text>(), roofs = List<List<Parcel>>()
  while ride.phase != :finished {
    before = ride.crowd
    if ride.phase == :ready {
      _ = ride.play(:drive)
      expect seats(ride.crowd) == seats(before)
      roofs.push(freight_in(ride.crowd, :on_the_roof))
      continue
    }

    move: Move =
      ride.queue().first().map(person => Move.board(person, before.bench.size)) else :let_out
    beats = ride.play(move)
    benches.push(seats(ride.crowd))
    if move == :let_out and ride.stop != :cyvadier {
      due = [Parcel.chair, Parcel.kola, Parcel.tire, Parcel.rice][..Int(ride.stop) - 1]
      expect freight_in(ride.crowd, :delivered) == due
      expect beats[0].deed == :calls_down(due[due.size - 1])
    }
  }

  expect benches == benches_without_freight and ride.thanks == 110 and ride.wishes_granted == 2
  expect roofs == [[:chair], [:chair, :kola], [:kola, :tire], [:tire, :rice], [:rice]]
}
