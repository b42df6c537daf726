// Where everybody and everything is. The page only ever draws a Crowd, and only this file can
// change one, so its claims hold at every moment of every chain reaction.
import ./cast { Parcel, Perch, Person }

pub data Spot { holder: Person, perch: Perch }

pub const babys_head = Spot { holder: :baby, perch: :overhead }

pub fn Spot.takes(self, parcel: Parcel) -> Bool { @perch == :lap or @holder.takes_overhead(parcel) }

// Only freight is ever out of somebody's hands.
pub type Place = held(Spot) | at_its_stall | on_the_roof | delivered

// A belonging starts where its owner likes to carry it.
pub fn usual_place(parcel: Parcel) -> Place {
  holder = parcel.owner else return :at_its_stall
  :held(Spot { holder, perch: parcel.perch })
}

// The bench runs from the cab, at seat 0, out to the tailgate.
pub table Way | step: Int {
  inward      | -1
  outward     | 1
}

pub fn Way.reversed(self) -> Way {
  if self == :inward { :outward } else { :inward }
}

pub type Crowd {
  pub readonly waiting: List<Person>,
  pub readonly bench: List<Person>,
  pub readonly arrived: List<Person>,
  // A parcel that isn't listed is in its usual place.
  moved: Map<Parcel, Place>,
}
  // Everybody is in exactly one place.
  claim every person: Person {
    times(@waiting, person) + times(@bench, person) + times(@arrived, person) == 1
  }
  // A rider's belongings are held by riders, so none is ever on the roof. Everybody else's are in
  // their usual places. Only a rider ever holds freight.
  claim every parcel: Parcel {
    place = place_in(@moved, parcel)
    match parcel.owner {
      some(owner) if @bench.has(owner) => place is :held(spot) and @bench.has(spot.holder)
      some(_) => place == usual_place(parcel)
      none => if place is :held(spot) { @bench.has(spot.holder) }
    }
  }
  // Nothing but a hat is ever on the baby's head.
  claim every parcel: Parcel {
    if place_in(@moved, parcel) == :held(Spot { holder: :baby, perch: :overhead }) {
      parcel is :straw_hat | :sunday_hat | :hard_hat
    }
  }

spec fn times(people: [Person], person: Person) -> Int { people.count(other => other == person) }

fn place_in(moved: Map<Parcel, Place>, parcel: Parcel) -> Place {
  moved.get(parcel) else usual_place(parcel)
}

// Everybody starts at the roadside.
pub fn Crowd.new() -> Crowd {
  Crowd { waiting: Person.all, bench: [], arrived: [], moved: Map() }
}

pub fn Crowd.place(self, parcel: Parcel) -> Place { place_in(@moved, parcel) }

pub fn Crowd.spot(self, parcel: Parcel) -> Spot? {
  if @place(parcel) is :held(spot) { spot } else { none }
}

pub fn Crowd.holder(self, parcel: Parcel) -> Person? { @spot(parcel)?.holder }

// It's on a rider's lap or head.
pub fn Crowd.is_inside(self, parcel: Parcel) -> Bool {
  @place(parcel) is :held(spot) and @bench.has(spot.holder)
}

pub fn Crowd.parcels_inside(self) -> List<Parcel> {
  claim @has_inside(result)

  proof stays_distinct(Parcel.all, parcel => @is_inside(parcel))
  Parcel.all.filter(parcel => @is_inside(parcel))
}

proof fn stays_distinct(parcels: [Parcel], keep: fn(Parcel) -> Bool) {
  require parcels.all_distinct(parcel => parcel)
  claim parcels.filter(keep).all_distinct(parcel => parcel)

  if parcels.last() is some(last) {
    earlier = parcels[..parcels.size - 1]
    stays_distinct(earlier, keep)
  }
}

// These are the parcels inside, once each.
pub spec fn Crowd.has_inside(self, parcels: [Parcel]) -> Bool {
  parcels.all_distinct(parcel => parcel)
    and every parcel: Parcel { parcels.has(parcel) == @is_inside(parcel) }
}

// There are more parcels inside than laps and heads. The baby's counts only if a hat is aboard.
pub fn Crowd.is_overfull(self) -> Bool {
  spec has_a_hat = @is_inside(:straw_hat) or @is_inside(:sunday_hat) or @is_inside(:hard_hat)
  claim if has_a_hat or not @bench.has(:baby) {
    result == (@parcels_inside().size > 2 * @bench.size)
  } else {
    result == (@parcels_inside().size >= 2 * @bench.size)
  }

  @parcels_inside().size > 2 * @bench.size - if @has_no_hat_for_the_baby() { 1 } else { 0 }
}

pub fn Crowd.has_no_hat_for_the_baby(self) -> Bool {
  @bench.has(:baby) and not Parcel.all.any(parcel => parcel.is_hat() and @is_inside(parcel))
}

pub fn Crowd.held_by(self, person: Person) -> List<Parcel> {
  claim every parcel: Parcel { result.has(parcel) == (@holder(parcel) == person) }

  Parcel.all.filter(parcel => @holder(parcel) == person)
}

// What's on one lap or one head, from the bottom up.
pub fn Crowd.pile(self, holder: Person, perch: Perch) -> List<Parcel> {
  claim every parcel: Parcel {
    result.has(parcel) == (@spot(parcel) == Spot { holder, perch })
  }

  Parcel.all.filter(parcel => @spot(parcel) == Spot { holder, perch })
}

pub fn Crowd.is_piled(self, parcel: Parcel) -> Bool {
  claim result == not @is_alone(parcel)

  spot = @spot(parcel) else return false
  Parcel.all.any(other => other != parcel and @spot(other) == spot)
}

// No lap and no head has two parcels.
pub spec fn Crowd.is_settled(self) -> Bool {
  every parcel: Parcel { @is_alone(parcel) }
}

pub spec fn Crowd.is_alone(self, parcel: Parcel) -> Bool {
  @spot(parcel) is none or every other: Parcel { other == parcel or @spot(other) != @spot(parcel) }
}

pub spec fn Crowd.has_people_as_in(self, other: Crowd) -> Bool {
  @waiting == other.waiting and @bench == other.bench and @arrived == other.arrived
}

// The same, except that the riders may have changed seats.
pub spec fn Crowd.has_riders_as_in(self, other: Crowd) -> Bool {
  @waiting == other.waiting
    and @arrived == other.arrived
    and @bench.size == other.bench.size
    and every person: Person { @bench.has(person) == other.bench.has(person) }
}

// Parcels may have changed hands, but no freight has come in, gone up or gone out.
pub spec fn Crowd.has_freight_as_in(self, other: Crowd) -> Bool {
  every parcel: Parcel {
    if other.place(parcel) is :held(_) {
      @place(parcel) is :held(_)
    } else {
      @place(parcel) == other.place(parcel)
    }
  }
}

// The same, except that some may have gone from inside to the roof.
pub spec fn Crowd.has_kept_freight_of(self, other: Crowd) -> Bool {
  every parcel: Parcel { @has_kept(parcel, other) }
}

pub spec fn Crowd.has_kept(self, parcel: Parcel, other: Crowd) -> Bool {
  if other.place(parcel) is :held(_) {
    @place(parcel) is :held(_) | :on_the_roof
  } else {
    @place(parcel) == other.place(parcel)
  }
}

pub spec fn Crowd.has_no_freight_inside(self) -> Bool {
  every parcel: Parcel { not parcel.is_freight() or @place(parcel) is not :held(_) }
}

pub spec fn Crowd.has_moved_only(self, moved: Parcel, to: Place, other: Crowd) -> Bool {
  @has_people_as_in(other) and every parcel: Parcel {
    @place(parcel) == if parcel == moved { to } else { other.place(parcel) }
  }
}

pub fn Crowd.by_the_tailgate(self) -> Person {
  proved require not @bench.is_empty()

  @bench[@bench.size - 1]
}

pub fn Crowd.seat_of(self, rider: Person) -> Int {
  claim 0 <= result < @bench.size and @bench[result] == rider

  @bench.find(rider) else panic("only a rider has a seat")
}

pub fn Crowd.neighbor(self, person: Person, way: Way) -> Person? {
  claim if result is some(other) { @bench.has(other) }
  claim if result is some(other) {
    @bench.find(person) is some(seat) and @bench.find(other) == seat + way.step
  }

  seat = try @bench.find(person)
  @bench.get(seat + way.step)
}

pub fn Crowd.board(edit self, person: Person, seat: Int) {
  require 0 <= seat <= @bench.size
  claim @bench == old @bench[..seat] + [person] + old @bench[seat..]
  claim @arrived == old @arrived
  claim every other: Person {
    @waiting.has(other) == (other != person and old @waiting.has(other))
  }

  claim every parcel: Parcel { @place(parcel) == old @place(parcel) }

  place = @waiting.find(person) else panic("only someone who's waiting can board")
  @bench.insert(seat, @waiting.remove(place))
}

// Each of the two keeps hold of whatever they have.
pub fn Crowd.change_seats(edit self, seat: Int, other: Int) {
  require 0 <= seat < @bench.size and 0 <= other < @bench.size
  claim @has_riders_as_in(old self)
  claim every parcel: Parcel { @place(parcel) == old @place(parcel) }

  @bench.swap(seat, other)
}

pub fn Crowd.hand(edit self, parcels: [Parcel], holder: Person, perch: Perch) {
  require @bench.has(holder) and parcels.all(parcel => @is_inside(parcel))
  proved require every parcel in parcels { Spot { holder, perch }.takes(parcel) }
  claim never panics
  claim @has_people_as_in(old self)
  claim every parcel: Parcel {
    @place(parcel)
      == if parcels.has(parcel) { :held(Spot { holder, perch }) } else { old @place(parcel) }
  }

  for at, handed in parcels {
    // Without this, the proof takes a long search.
    invariant every parcel: Parcel {
      place_in(@moved, parcel)
        == if parcels[..at].has(parcel) {
          :held(Spot { holder, perch })
        } else {
          old @place(parcel)
        }
    }

    @moved[handed] = :held(Spot { holder, perch })
  }
}

// Freight changes hands inside like any parcel. These are the only other ways that it can move.
pub fn Crowd.move_freight(edit self, parcel: Parcel, to: Place) {
  proved require parcel.is_freight()
  proved require match (@place(parcel), to) {
    (:at_its_stall, :on_the_roof) | (:on_the_roof, :delivered) => true
    (:at_its_stall, :held(spot)) => @bench.has(spot.holder) and spot.takes(parcel)
    (:held(spot), :on_the_roof | :delivered) => @bench.last() == spot.holder
    else => false
  }

  claim @has_moved_only(parcel, to, old self)

  @moved[parcel] = to
}

// The rider by the tailgate steps down. Nothing changes hands here, so the caller has to prove that
// they already hold all of their own belongings, and nobody else's.
pub fn Crowd.alight(edit self, person: Person) {
  proved require @bench.last() == person
  proved require every parcel: Parcel { (@holder(parcel) == person) == (parcel.owner == person) }
  claim @bench + [person] == old @bench and @arrived == old @arrived + [person]
  claim every parcel: Parcel { @holder(parcel) == old @holder(parcel) }
  claim @has_freight_as_in(old self)

  @moved.retain((parcel, _) => parcel.owner != person)
  _ = @bench.pop()
  @arrived.push(person)
}
