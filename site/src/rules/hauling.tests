import ./cast { Person }
import ./chain { loaded, welcomed }
import ./crowd { Crowd, Place }
import ./helpers { random_turns, seated }
import ./leaving { let_out_furthest }
import ./ride { Move, Ride }
import ./script { Beat }
import ./words { sentence }

// Each rider from the cab outward, with what's on their lap and their head.
fn seats(crowd: Crowd) -> Text {
  riders = crowd.bench.map(rider => {
    (lap, head) = (crowd.pile(rider, :lap).first(), crowd.pile(rider, :overhead).first())
    "{rider.name} {lap?.name else "-"}/{head?.name else "-"}"
  })

  riders.join(", ")
}

fn freight_in(crowd: Crowd, place: Place) -> List<Parcel> {
  Freight.all.map(piece => piece.parcel).filter(parcel => crowd.place(parcel) == place)
}

// The plain ride seats each newcomer by the tailgate, and never picks up freight. This pins who
// sits where, and what each has on lap/head, after every boarding and exit.
const benches_on_the_plain_ride: List<Text> = [
  "judge books/sunday_hat, baker cake/mango, baby -/straw_hat, trombonist -/trombone, nurse bag/-, grocer hen/plantains",
  "baker cake/mango, baby -/straw_hat, trombonist -/trombone, nurse bag/-, grocer hen/plantains",
  "baker cake/mango, baby trombone/straw_hat, trombonist -/-, nurse hen/-, grocer bag/plantains, student globe/-",
  "baker cake/mango, baby trombone/straw_hat, trombonist -/-, nurse bag/-, grocer hen/plantains, student globe/package, postman -/-",
  "baby trombone/straw_hat, trombonist mango/-, nurse bag/-, grocer hen/plantains, student globe/package, postman -/-",
  "baby trombone/straw_hat, trombonist -/mango, nurse hen/-, grocer bag/plantains, student globe/package, postman -/-, granny goat/coffee_pot",
  "baby trombone/straw_hat, trombonist mango/-, nurse bag/-, grocer hen/plantains, student globe/package, postman -/-, granny goat/coffee_pot, dancer drum/radio",
  "trombonist trombone/straw_hat, nurse bag/-, grocer hen/plantains, student globe/package, postman -/-, granny goat/coffee_pot, dancer drum/radio",
  "trombonist trombone/straw_hat, nurse hen/-, grocer bag/plantains, student globe/package, postman -/-, dancer drum/radio, granny goat/coffee_pot, tailor sewing_machine/-",
  "trombonist trombone/straw_hat, nurse hen/-, grocer bag/plantains, student globe/package, postman -/-, dancer drum/radio, granny goat/coffee_pot, tailor sewing_machine/-, engineer fan/hard_hat",
  "nurse hen/-, grocer bag/plantains, student globe/package, postman -/-, dancer drum/radio, granny goat/coffee_pot, tailor sewing_machine/-, engineer fan/hard_hat",
  "nurse hen/-, grocer bag/plantains, student globe/package, postman -/-, dancer drum/radio, granny goat/coffee_pot, tailor sewing_machine/hard_hat, engineer -/-, captain fish/fan",
  "nurse hen/-, grocer bag/plantains, student globe/package, postman -/-, dancer drum/radio, granny goat/coffee_pot, tailor sewing_machine/pineapple, engineer hard_hat/-, captain fish/fan, florist bouquet/-",
  "",
]

test "on the plain ride, freight goes by the roof, and each move leaves the bench as recorded" {
  var ride = Ride.first(), benches = List<Text>(), roofs = List<List<Parcel>>()
  while ride.phase != :finished {
    before = ride.crowd
    if ride.phase == :ready {
      _ = ride.play(:drive)
      expect seats(ride.crowd) == seats(before)
      roofs.push(freight_in(ride.crowd, :on_the_roof))
      continue
    }

    move: Move =
      ride.queue().first().map(person => Move.board(person, before.bench.size)) else :let_out
    beats = ride.play(move)
    benches.push(seats(ride.crowd))
    if move == :let_out and ride.stop != :cyvadier {
      due = [Parcel.chair, Parcel.kola, Parcel.tire, Parcel.rice][..Int(ride.stop) - 1]
      expect freight_in(ride.crowd, :delivered) == due
      expect beats[0].deed == :calls_down(due[due.size - 1])
    }
  }

  expect benches == benches_on_the_plain_ride and ride.thanks == 111 and ride.wishes_granted == 2
  expect roofs == [[:chair], [:chair, :kola], [:kola, :tire], [:tire, :rice], [:rice]]
}

// The first ride, with the grocer by the tailgate and the chair handed to this rider.
fn with_the_chair(rider: Person) -> (Ride, List<Beat>) {
  var ride = Ride.first()
  _ = ride.play(:board(:grocer, 5))
  beats = ride.play(:load(:chair, rider))
  (ride, beats)
}

fn told(beats: [Beat]) -> List<Text> { beats.map(beat => sentence(beat.who, beat.deed)) }

test "handed to the nurse, the chair stays on her lap, and her bag goes on her head" {
  (ride, beats) = with_the_chair(:nurse)
  expect told(beats)[..5] == [
    "The nurse takes the rocking chair on her lap.",
    "The trombonist stretches, which tips his trombone case, and the baby's mother catches it.",
    "The baby hands the trombone case to the baker.",
    "The baker holds perfectly still.",
    "The grocer has run out of bench, and breathes in.",
  ]
  expect seats(ride.crowd)
    == "judge books/sunday_hat, baker cake/mango, baby trombone/straw_hat, trombonist -/-, nurse chair/bag, grocer hen/plantains"
}

test "handed to the judge, the chair is left behind when she steps down" {
  var ride = with_the_chair(:judge).0
  expect ride.crowd.pile(:baby, :lap) == [:books]
  for move in [Move.drive, Move.let_out] { _ = ride.play(move) }
  expect ride.crowd.arrived == [:judge] and ride.crowd.held_by(:judge) == [:books, :sunday_hat]
  expect ride.crowd.pile(:baker, :lap) == [:chair] and ride.crowd.pile(:baby, :lap) == [:cake]
}

test "at Raymond, the chair is handed down before the postman gets up, and the kola stays up" {
  var ride = with_the_chair(:baby).0
  for move in [Move.drive, Move.let_out] { _ = ride.play(move) }
  expect told(ride.play(:board(:student, 1)))
    .has("The baby hands the rocking chair to the trombonist.")
  expect ride.crowd.pile(:trombonist, :overhead) == [:chair]
  for move in [Move.board(:postman, 0), Move.drive] { _ = ride.play(move) }
  beats = ride.play(:let_out)
  expect told(beats)[..3] == [
    "The trombonist passes the rocking chair to the nurse.",
    "The nurse passes the rocking chair to the grocer.",
    "The grocer hands the rocking chair down to the stall.",
  ]
  expect beats[3].who == :postman and ride.crowd.place(:kola) == :on_the_roof
}

test "on a bench where every lap and head is taken, the chair goes up after the habits" {
  crowd = seated([:judge, :trombonist, :grocer, :granny, :dancer, :engineer])
  script = loaded(crowd, :chair, :trombonist)
  lift = script.beats.find_where(beat => beat.deed == :lifts(:chair)) else panic("it goes up")
  expect script.beats[lift].who == :dancer
    and script.beats[lift - 1].deed == :passes([:chair], :dancer)
  expect script.crowd.place(:chair) == :on_the_roof
  expect script.crowd.bench == [:judge, :trombonist, :grocer, :granny, :engineer, :dancer]
  expect script.crowd.pile(:trombonist, :lap) == [:hen]
  expect script.crowd.pile(:grocer, :lap) == [:straw_hat]
}

test "the chair goes up when the baker takes the last spare perch with him, and stays up" {
  crowd = seated([:baker, :judge, :trombonist, :grocer, :granny, :dancer])
  var script = Script { crowd: loaded(crowd, :chair, :judge).crowd }
  expect script.crowd.pile(:judge, :lap) == [:chair]
    and script.crowd.pile(:baker, :overhead) == [:books]
  let_out_furthest(edit script)
  gone = script.beats.find_where(beat => beat.deed == :steps_down) else panic("he steps down")
  expect script.beats[gone].crowd.parcels_inside().size == 11
  expect script.beats[gone..].any(beat => beat.deed == :lifts(:chair))
  expect script.crowd.place(:chair) == :on_the_roof and script.crowd.pile(:judge, :lap) == [:books]
  later = welcomed(welcomed(script.crowd, :nurse, 0).crowd, :student, 3).crowd
  expect later.place(:chair) == :on_the_roof
}

test "the chair goes up when the tailor leaves the baby on a full bench with no hat aboard" {
  var ride = Ride.shuffled(1126)
  moves: List<Move> = [:board(:florist, 4), :load(:chair, :florist), :drive]
  for move in moves { _ = ride.play(move) }
  expect ride.crowd.is_inside(:chair)
  _ = ride.play(:let_out)
  expect ride.crowd.bench == [:baby, :dancer, :granny, :florist, :grocer]
  expect ride.crowd.place(:chair) == :on_the_roof and ride.crowd.pile(:baby, :overhead).is_empty()
}

test "of two pieces inside, it's the newer that goes up" {
  crowd = seated([:baker, :judge, :trombonist, :grocer, :granny, :dancer])
  after = loaded(loaded(crowd, :chair, :judge).crowd, :kola, :granny).crowd
  expect after.is_inside(:chair) and after.place(:kola) == :on_the_roof
}

test "in random rides, a piece goes up only for want of room, and before anything else moves" {
  set_time_limit(120s)

  // Room seldom runs out, so these are the rides that start with the fullest laps and heads.
  seeds = List
    .filled_by(2000, seed => Int(seed))
    .filter(seed => Ride.shuffled(seed).crowd.parcels_inside().size >= 9)
  var lifts = 0
  for turn in seeds.flat_map(seed => random_turns(seed)) {
    lift = turn.beats.find_where(beat => beat.deed is :lifts(_)) else continue
    :lifts(parcel) = turn.beats[lift].deed else panic("it's a lift")
    crowd = turn.beats[lift].crowd
    expect crowd.bench.sum(rider => crowd.held_by(rider).size) == 2 * crowd.bench.size
    expect turn.beats[..lift].all(beat => beat.deed is not :stows(_, _))
    if turn.move == :let_out {
      gone = turn.beats.find_where(beat => beat.deed == :steps_down) else panic("somebody leaves")
      expect turn.beats[gone + 1..lift].all(
        beat => beat.deed is :passes([passed], _) and passed == parcel
      )
    }

    lifts += 1
  }

  expect lifts == 20
}

test "in random rides, each piece is delivered at its stop, first of all, and nudges nobody" (
  seed: Int,
) {
  var deliveries = List<(Parcel, Text)>()
  for turn in random_turns(seed) {
    for at, beat in turn.beats {
      (:hands_down(parcel) | :calls_down(parcel)) = beat.deed else continue
      deliveries.push((parcel, turn.before.stop.title))
      expect turn.move == :let_out
      expect turn.beats[..at].all(hop => hop.deed is :passes([passed], _) and passed == parcel)
    }
  }

  expect deliveries
    == [(:chair, "Raymond"), (:kola, "Cayes-Jacmel"), (:tire, "Kabic"), (:rice, "Marigot")]
}
