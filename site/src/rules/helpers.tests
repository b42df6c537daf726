import random
import ./cast { Parcel, Perch, Person }
import ./crowd { Crowd, Spot }
import ./ride { Move, Ride }
import ./script { Beat, Deed, Script }

// These people on the bench, from the cab outward. Anyone who's named again is skipped.
pub fn seated(people: [Person]) -> Crowd {
  var crowd = Crowd()
  for person in people {
    if crowd.waiting.has(person) { crowd.board(person, crowd.bench.size) }
  }

  crowd
}

// Each parcel on the lap or head that's given, with whoever holds or owns it aboard. What the
// baby's head can't take goes on her lap.
pub fn muddled(heaps: [(Parcel, Person, Perch)]) -> Crowd {
  var crowd = seated(heaps.flat_map(heap => [heap.0.owner else heap.1, heap.1]))
  for (parcel, holder, aim) in heaps {
    perch = if holder.takes_overhead(parcel) { aim } else { :lap }
    if not crowd.is_inside(parcel) { crowd.move_freight(parcel, :held(Spot { holder, perch })) }
    crowd.hand([parcel], holder, perch)
  }

  crowd
}

pub fn has_no_pile(crowd: Crowd) -> Bool {
  spots = Parcel.all.filter_map(parcel => crowd.spot(parcel))
  Set.of(spots).size == spots.size
}

pub fn deeds(script: Script) -> List<(Person, Deed)> {
  script.beats.map(beat => (beat.who, beat.deed))
}

pub data Turn { before: Ride, move: Move, beats: List<Beat>, after: Ride }

// A whole ride, with its cast and its choices drawn from the seed. `loading` is the chance that a
// piece of freight is handed to a rider.
pub fn random_turns(seed: Int, loading: F64 = 0.8) -> List<Turn> {
  turns_from(Ride.shuffled(seed), seed, loading: loading)
}

pub fn turns_from(start: Ride, seed: Int, loading: F64 = 0.8) -> List<Turn> {
  var ride = start, rng = random.stream(seed, 1), turns = List<Turn>()
  var freight_rng = random.stream(seed, 2)
  while ride.phase != :finished {
    move: Move = match rng.choice(ride.queue()) {
      some(person) => :board(person, rng.between(0, ride.crowd.bench.size))
      none if ride.freight() is some(parcel) and freight_rng.chance(loading) =>
        :load(parcel, ride.crowd.bench[freight_rng.below(ride.crowd.bench.size)])
      none => if ride.phase == :ready { :drive } else { :let_out }
    }

    before = ride
    beats = ride.play(move)
    if beats.is_empty() { panic("the ride is stuck") }
    turns.push(Turn { before, move, beats, after: ride })
  }

  turns
}
