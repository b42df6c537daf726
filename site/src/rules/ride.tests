import codec
import sha256
import ./cast { Parcel, Perch }
import ./helpers { has_no_pile, random_turns, seated }
import ./words { sentence }

test "the tap-tap pulls up full, with one more waiting" {
  ride = Ride.first()
  expect ride.crowd.bench == [:judge, :baker, :baby, :trombonist, :nurse]
  expect ride.queue() == [:grocer]
}

test "a move that's out of turn does nothing" {
  var ride = Ride.first()
  moves: List<Move> = [:drive, :let_out, :board(:student, 0), :board(:nurse, 0), :board(:grocer, 6)]
  for move in moves { expect ride.play(move).is_empty() }
  expect ride.play(:load(:chair, :nurse)).is_empty()
  _ = ride.play(:board(:grocer, 5))
  expect ride.play(:load(:kola, :nurse)).is_empty()
    and ride.play(:load(:chair, :student)).is_empty()
  expect not ride.play(:load(:chair, :nurse)).is_empty()
    and ride.play(:load(:chair, :baker)).is_empty()
}

test "the opening chain earns five thanks" {
  var ride = Ride.first()
  _ = ride.play(:board(:grocer, 5))
  expect ride.thanks == 5 and ride.phase == :ready
}

test "every ride fills up to ten, and delivers everybody" {
  turns = random_turns(each(0..20))
  boarded = turns.filter(turn => turn.move is :board(_, _) and turn.after.phase == :ready)
  expect boarded.map(turn => turn.after.crowd.bench.size) == [6, 7, 8, 9, 10]
  expect turns.last()?.after.crowd.arrived.size == Person.all.size
}

test "it's the one furthest in who taps, and then gets out" {
  turns = random_turns(each(0..10))
  for at, turn in turns {
    if turn.after.phase != :tapped { continue }
    furthest = turn.before.crowd.bench[0]
    expect turn.beats.filter(beat => beat.deed == :taps).map(beat => beat.who) == [furthest]
    expect turns[at + 1].after.crowd.arrived.last() == furthest
  }
}

test "every move ends at rest, with no two parcels on one perch" {
  for turn in random_turns(each(0..60)) {
    expect has_no_pile(turn.after.crowd)
    expect turn.beats.last()?.crowd == turn.after.crowd
  }
}

test "in one beat, a parcel goes no further than a neighbor, or over someone who ducks" {
  for turn in random_turns(each(0..30)) {
    var before = turn.before.crowd
    for beat in turn.beats {
      for parcel in Parcel.all {
        (some(giver), some(taker)) =
          (before.holder(parcel), beat.crowd.holder(parcel)) else continue
        if giver == taker { continue }
        distance = (before.seat_of(giver) - before.seat_of(taker)).abs()
        expect distance == if beat.deed is :ducks(_, _) { 2 } else { 1 }
      }

      before = beat.crowd
    }
  }
}

// The sentences and the crowd at every beat of a ride that the baby never boards.
fn ride_without_the_baby(seed: Int) -> Text {
  var rng = random.new(seed), line = Person.all.filter(person => person != :baby)
  rng.shuffle(edit line)
  var script = Script { crowd: seated(line[..4]) }
  for at, piece in Freight.all {
    if at > 0 { let_out_furthest(edit script) }
    for newcomer in line[4 + 2 * at..6 + 2 * at] {
      boarding = welcomed(script.crowd, newcomer, rng.between(0, script.crowd.bench.size))
      script = Script { crowd: boarding.crowd, beats: script.beats + boarding.beats }
    }

    rider = script.crowd.bench[rng.below(script.crowd.bench.size)]
    loading = loaded(script.crowd, piece.parcel, rider)
    script = Script { crowd: loading.crowd, beats: script.beats + loading.beats }
  }

  script.beats.map(beat => "{sentence(beat.who, beat.deed)} {holdings(beat.crowd)}").join("\n")
}

fn holdings(crowd: Crowd) -> Text {
  crowd.bench
    .flat_map(rider => Perch.all.map(perch => {
      "{rider.name}'s {perch.name}: {crowd.pile(rider, perch).map(parcel => parcel.name).join("+")}"
    }))
    .join(", ")
}

// The digest pins every sentence, and who holds what after it, in each boarding, loading and exit.
// With the baby away, no rule about her may change any of that.
test "two hundred rides without the baby have just the beats that are recorded" {
  set_time_limit(120s)
  rides = List.filled_by(200, seed => ride_without_the_baby(seed)).join("\n")
  expect rides.contains("onto the roof") and rides.contains("ducks") and rides.contains("tips")
  expect codec.hex(sha256.sha256(rides))
    == "011b2b5f50d33a0cbdc02ca29e6fbd21672f824ac2191229190162a16e4ad969"
}

test "at no beat of a ride is anything but a hat on the baby's head" (seed: Int) {
  for beat in random_turns(seed).flat_map(turn => turn.beats) {
    expect beat.crowd.pile(:baby, :overhead).all(parcel => parcel.noun.ends_with(" hat"))
  }
}
