// The chain reaction: a nudge travels along the bench, and each rider answers it with a habit.
import ./cast { Parcel, Person }
import ./crowd { Crowd, Spot, Way }
import ./script { Deed, Script, ends_at }
import ./settling { settle }

data Nudge { rider: Person, way: Way }

pub fn welcomed(crowd: Crowd, newcomer: Person, seat: Int) -> Script {
  require crowd.waiting.has(newcomer) and 0 <= seat <= crowd.bench.size
  claim never panics
  claim result.crowd.is_settled()
  claim ends_at(result.beats, result.crowd)
  claim result.beats.first() is some(first) and first.seats(newcomer, seat)
  claim result.crowd.bench.size == crowd.bench.size + 1
  claim every person: Person {
    result.crowd.bench.has(person) == (person == newcomer or crowd.bench.has(person))
  }

  claim result.crowd.has_kept_freight_of(crowd)
  claim result.crowd.arrived == crowd.arrived
  claim every person: Person {
    result.crowd.waiting.has(person) == (person != newcomer and crowd.waiting.has(person))
  }

  var script = Script { crowd }
  script.crowd.board(newcomer, seat)
  script.note(newcomer, :boards)
  ripple(edit script, newcomer)
  settle(edit script)
  script
}

pub fn loaded(crowd: Crowd, parcel: Parcel, rider: Person) -> Script {
  require crowd.place(parcel) == :at_its_stall and crowd.bench.has(rider)
  claim terminates
  claim never panics
  claim result.crowd.is_settled()
  claim ends_at(result.beats, result.crowd)
  claim result.beats.first() is some(first) and first.loads(parcel, rider)
  claim result.crowd.has_riders_as_in(crowd)
  claim result.crowd.place(parcel) is :held(_) | :on_the_roof
  claim every other: Parcel { other == parcel or result.crowd.has_kept(other, crowd) }

  var script = Script { crowd }
  script.crowd.move_freight(parcel, :held(Spot { holder: rider, perch: :lap }))
  script.note(rider, :takes_on(parcel))
  ripple(edit script, rider)
  settle(edit script)
  script
}

// A newcomer, or a rider who's handed freight, nudges the neighbor on the cab's side, and then the
// one on the tailgate's. Nobody answers more than one nudge in each direction, which is why two
// people who bow can't go on bowing at each other for ever.
fn ripple(edit script: Script, starter: Person) {
  claim terminates
  claim never panics
  claim script.continues(old script)
  claim script.crowd.has_riders_as_in(old script.crowd)
  claim script.crowd.has_freight_as_in(old script.crowd)

  var unanswered = script.crowd.bench.flat_map(rider => Way.all.map(way => Nudge { rider, way }))
  for way in Way.all {
    var next = nudge_from(script, starter, way)
    loop {
      decreases unanswered.size

      // This is why `answer` always finds the nudger.
      invariant comes_from_a_neighbor(script.crowd, next)

      nudge = next else break
      place = unanswered.find(nudge) else break
      next = answer(edit script, unanswered.remove(place))
    }
  }
}

spec fn comes_from_a_neighbor(crowd: Crowd, nudge: Nudge?) -> Bool {
  Nudge { rider, way } = nudge else return true
  crowd.neighbor(rider, way.reversed()) is not none
}

fn nudge_from(script: Script, nudger: Person, way: Way) -> Nudge? {
  claim comes_from_a_neighbor(script.crowd, result)

  Nudge { rider: try script.crowd.neighbor(nudger, way), way }
}

// Plays out one rider's habit, and returns the nudge that it gives somebody else.
fn answer(edit script: Script, nudge: Nudge) -> Nudge? {
  proved require comes_from_a_neighbor(script.crowd, nudge)
  claim never panics
  claim script.continues(old script)
  claim comes_from_a_neighbor(script.crowd, result)
  claim script.crowd.has_riders_as_in(old script.crowd)
  claim script.crowd.has_freight_as_in(old script.crowd)

  Nudge { rider, way } = nudge
  nudger = script.crowd.neighbor(rider, way.reversed()) else panic("a nudge comes from a neighbor")
  deed: Deed = match (rider.habit, script.crowd.neighbor(rider, way)) {
    (:steady, _) => :holds_still
    (:bow, _) => :bows(nudger)
    (:relieve, _) => relieve(edit script.crowd, rider, nudger)
    (_, none) => :breathes_in
    (:scoot, some(next)) => :scoots(next)
    (:hoist, some(next)) => hoist(edit script.crowd, rider, next)
    (:offer | :post, some(next)) => hand_over(edit script.crowd, rider, next)
    (:trade, some(next)) => trade(edit script.crowd, rider, next)
    (:duck, some(next)) => duck(edit script.crowd, nudger, next)
    (:twirl, some(next)) => twirl(edit script.crowd, rider, next)
  }

  script.note(rider, deed)
  if deed is :posts(parcels, next) {
    end = if way == :inward { 0 } else { script.crowd.bench.size - 1 }
    script.relay(parcels, next, script.crowd.bench[end])
  }

  match rider.habit {
    :steady => none
    :bow => nudge_from(script, rider, way.reversed())
    else => nudge_from(script, rider, way)
  }
}

fn hoist(edit crowd: Crowd, rider: Person, next: Person) -> Deed {
  proved require crowd.bench.has(rider) and crowd.bench.has(next) and rider.habit == :hoist
  claim never panics
  claim crowd.has_people_as_in(old crowd) and crowd.has_freight_as_in(old crowd)

  (raised, tipped) = (crowd.pile(rider, :lap), crowd.pile(rider, :overhead))
  if raised.is_empty() and tipped.is_empty() { return :shrugs(next) }
  toss(edit crowd, tipped, next)
  crowd.hand(raised, rider, :overhead)
  :hoists(raised, tipped, next)
}

fn hand_over(edit crowd: Crowd, rider: Person, next: Person) -> Deed {
  proved require crowd.bench.has(rider) and crowd.bench.has(next)
  claim never panics
  claim crowd.has_people_as_in(old crowd) and crowd.has_freight_as_in(old crowd)
  claim if result is :posts(parcels, to) {
    to == next and every parcel in parcels { crowd.holder(parcel) == next }
  }

  parcels = crowd.pile(rider, :lap)
  if parcels.is_empty() { return :shrugs(next) }
  crowd.hand(parcels, next, :lap)
  if rider.habit == :post { :posts(parcels, next) } else { :offers(parcels, next) }
}

fn trade(edit crowd: Crowd, rider: Person, next: Person) -> Deed {
  proved require crowd.bench.has(rider) and crowd.bench.has(next)
  claim never panics
  claim crowd.has_people_as_in(old crowd) and crowd.has_freight_as_in(old crowd)

  (given, taken) = (crowd.pile(rider, :lap), crowd.pile(next, :lap))
  if given.is_empty() and taken.is_empty() { return :shrugs(next) }
  crowd.hand(given, next, :lap)
  crowd.hand(taken, rider, :lap)
  :trades(given, taken, next)
}

fn duck(edit crowd: Crowd, nudger: Person, next: Person) -> Deed {
  proved require crowd.bench.has(nudger) and crowd.bench.has(next)
  claim never panics
  claim crowd.has_people_as_in(old crowd) and crowd.has_freight_as_in(old crowd)

  load = crowd.pile(nudger, :lap) + crowd.pile(nudger, :overhead)
  topmost = load.last() else return :shrugs(next)
  toss(edit crowd, [topmost], next)
  :ducks(topmost, next)
}

// The parcels fly toward a rider's head. What the baby's mother catches lands on the lap instead.
fn toss(edit crowd: Crowd, parcels: [Parcel], onto: Person) {
  proved require crowd.bench.has(onto) and every parcel in parcels { crowd.is_inside(parcel) }
  claim never panics
  claim crowd.has_people_as_in(old crowd)
  claim every parcel: Parcel {
    is_caught = onto == :baby and parcel is not (:straw_hat | :sunday_hat | :hard_hat)
    landing = Spot { holder: onto, perch: if is_caught { :lap } else { :overhead } }
    crowd.place(parcel)
      == if parcels.has(parcel) { :held(landing) } else { old crowd.place(parcel) }
  }

  (landed, caught) = onto.sorts_out(parcels)
  crowd.hand(landed, onto, :overhead)
  crowd.hand(caught, onto, :lap)
}

fn twirl(edit crowd: Crowd, rider: Person, next: Person) -> Deed {
  crowd.change_seats(crowd.seat_of(rider), crowd.seat_of(next))
  :twirls(next)
}

fn relieve(edit crowd: Crowd, rider: Person, nudger: Person) -> Deed {
  proved require crowd.bench.has(rider) and crowd.bench.has(nudger)
  claim never panics
  claim crowd.has_people_as_in(old crowd) and crowd.has_freight_as_in(old crowd)

  parcels = crowd.pile(nudger, :lap)
  if parcels.is_empty() { return :shrugs(nudger) }
  crowd.hand(parcels, rider, :lap)
  :relieves(parcels, nudger)
}
