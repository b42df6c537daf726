// Where everybody and everything is. The page only ever draws a Crowd, and only this file can
// change one, so its claims hold at every moment of every chain reaction.
import ./cast { Parcel, Perch, Person }

pub data Spot { holder: Person, perch: Perch }

// The bench runs from the cab, at seat 0, out to the tailgate.
pub table Way | step: Int {
  inward      | -1
  outward     | 1
}

pub fn Way.reversed(self) -> Way {
  if self == :inward { :outward } else { :inward }
}

pub type Crowd {
  pub readonly waiting: List<Person>,
  pub readonly bench: List<Person>,
  pub readonly arrived: List<Person>,
  // A parcel that isn't listed is where its owner likes to carry it.
  moved: Map<Parcel, Spot>,
}
  // Everybody is in exactly one place.
  claim every person: Person {
    times(@waiting, person) + times(@bench, person) + times(@arrived, person) == 1
  }
  // A rider's belongings are held by riders. Everybody else holds all of their own, and no others.
  claim every parcel: Parcel {
    holder = spot_in(@moved, parcel).holder
    if @bench.has(parcel.owner) { @bench.has(holder) } else { holder == parcel.owner }
  }

spec fn times(people: [Person], person: Person) -> Int { people.count(other => other == person) }

fn spot_in(moved: Map<Parcel, Spot>, parcel: Parcel) -> Spot {
  moved.get(parcel) else Spot { holder: parcel.owner, perch: parcel.perch }
}

// Everybody starts at the roadside.
pub fn Crowd.new() -> Crowd {
  Crowd { waiting: Person.all, bench: [], arrived: [], moved: Map() }
}

pub fn Crowd.spot(self, parcel: Parcel) -> Spot { spot_in(@moved, parcel) }

pub fn Crowd.holder(self, parcel: Parcel) -> Person { @spot(parcel).holder }

pub fn Crowd.held_by(self, person: Person) -> List<Parcel> {
  claim every parcel: Parcel { result.has(parcel) == (@holder(parcel) == person) }

  Parcel.all.filter(parcel => @holder(parcel) == person)
}

// What's on one lap or one head, from the bottom up.
pub fn Crowd.pile(self, holder: Person, perch: Perch) -> List<Parcel> {
  Parcel.all.filter(parcel => @spot(parcel) == Spot { holder, perch })
}

pub fn Crowd.seat_of(self, rider: Person) -> Int {
  @bench.find(rider) else panic("only a rider has a seat")
}

pub fn Crowd.neighbor(self, person: Person, way: Way) -> Person? {
  claim if result is some(other) { @bench.has(other) }

  seat = try @bench.find(person)
  @bench.get(seat + way.step)
}

pub fn Crowd.board(edit self, person: Person, seat: Int) {
  require 0 <= seat <= @bench.size
  claim @bench == old @bench[..seat] + [person] + old @bench[seat..]
  claim @arrived == old @arrived
  claim every parcel: Parcel { @spot(parcel) == old @spot(parcel) }

  place = @waiting.find(person) else panic("only someone who's waiting can board")
  @bench.insert(seat, @waiting.remove(place))
}

// Each of the two keeps hold of whatever they have.
pub fn Crowd.change_seats(edit self, seat: Int, other: Int) {
  require 0 <= seat < @bench.size and 0 <= other < @bench.size

  @bench.swap(seat, other)
}

pub fn Crowd.hand(edit self, parcels: [Parcel], holder: Person, perch: Perch) {
  require @bench.has(holder) and parcels.all(parcel => @bench.has(parcel.owner))
  claim @waiting == old @waiting and @bench == old @bench and @arrived == old @arrived
  claim every parcel: Parcel {
    @spot(parcel) == if parcels.has(parcel) { Spot { holder, perch } } else { old @spot(parcel) }
  }

  for parcel in parcels { @moved[parcel] = Spot { holder, perch } }
}

// The rider by the tailgate steps down. Nothing changes hands here, so the caller has to prove that
// they already hold all of their own belongings, and nobody else's.
pub fn Crowd.alight(edit self, person: Person) {
  proved require @bench.last() == person
  proved require every parcel: Parcel { (@holder(parcel) == person) == (parcel.owner == person) }
  claim @bench + [person] == old @bench and @arrived == old @arrived + [person]
  claim every parcel: Parcel { @holder(parcel) == old @holder(parcel) }

  @moved.retain((parcel, _) => parcel.owner != person)
  _ = @bench.pop()
  @arrived.push(person)
}
