// A move is worked out all at once, and written down as beats for the page to play one at a time.
import ./cast { Parcel, Perch, Person }
import ./crowd { Crowd, Spot, Way }
import ./route { Stop }

pub type Deed =
  | boards
  | scoots(toward: Person)
  | hoists(raised: List<Parcel>, tipped: List<Parcel>, onto: Person)
  | offers(parcels: List<Parcel>, to: Person)
  | trades(given: List<Parcel>, taken: List<Parcel>, partner: Person)
  | ducks(parcel: Parcel, to: Person)
  | twirls(partner: Person)
  | relieves(parcels: List<Parcel>, from: Person)
  | posts(parcels: List<Parcel>, to: Person)
  | bows(to: Person)
  | holds_still
  // The habit needed a parcel, and there was none.
  | shrugs(toward: Person)
  // The habit needed a neighbor, and this is the end of the bench.
  | breathes_in
  | passes(parcels: List<Parcel>, to: Person)
  | stows(parcel: Parcel, perch: Perch)
  | entrusts(parcels: List<Parcel>, to: Person)
  | squeezes_past(other: Person)
  | steps_down
  | takes_on(parcel: Parcel)
  | lifts(parcel: Parcel)
  | hands_down(parcel: Parcel)
  // The stallholders lift freight between a stall and the roof, when a rider asks.
  | sends_up(parcel: Parcel)
  | calls_down(parcel: Parcel)
  | calls_to_drive(to: Stop)
  | taps
  | delights(parcel: Parcel)

// Who did what, and how things stood afterward.
pub data Beat { who: Person, deed: Deed, crowd: Crowd }

pub spec fn Beat.seats(self, newcomer: Person, seat: Int) -> Bool {
  @who == newcomer and @deed == :boards and @crowd.bench.get(seat) == newcomer
}

pub spec fn Beat.loads(self, parcel: Parcel, rider: Person) -> Bool {
  @who == rider
    and @deed == :takes_on(parcel)
    and @crowd.spot(parcel) == Spot { holder: rider, perch: :lap }
}

pub spec fn Beat.sees_off(self, leaver: Person) -> Bool {
  @who == leaver and @deed == :steps_down and @crowd.arrived.last() == leaver
}

pub data Script { crowd: Crowd, beats: List<Beat> = [] }

// The last beat shows how things stand.
pub spec fn ends_at(beats: [Beat], crowd: Crowd) -> Bool {
  beats.last() is some(beat) and identical(beat.crowd, crowd)
}

// It has kept the earlier beats, and hasn't let the crowd get ahead of them.
pub spec fn Script.continues(self, earlier: Script) -> Bool {
  @beats.size >= earlier.beats.size
    and (every at, beat in earlier.beats { identical(@beats[at], beat) })
    and (ends_at(@beats, @crowd) or not ends_at(earlier.beats, earlier.crowd))
}

pub fn Script.note(edit self, who: Person, deed: Deed) {
  @beats.push(Beat { who, deed, crowd: @crowd })
}

// Passes parcels from lap to lap, with a beat for each pair of hands.
pub fn Script.relay(edit self, parcels: [Parcel], from: Person, to: Person) {
  proved require @crowd.bench.has(from) and @crowd.bench.has(to)
  proved require every parcel in parcels { @crowd.holder(parcel) == from }
  claim never panics
  claim @continues(old self)
  claim @crowd.has_people_as_in(old @crowd)
  claim every parcel: Parcel {
    if parcels.has(parcel) {
      @crowd.holder(parcel) == to
    } else {
      @crowd.place(parcel) == old @crowd.place(parcel)
    }
  }

  (start, end) = (@crowd.seat_of(from), @crowd.seat_of(to))
  way = if end < start { Way.inward } else { Way.outward }
  for hop in 0..(end - start).abs() {
    invariant every parcel: Parcel {
      if parcels.has(parcel) {
        @crowd.holder(parcel) == @crowd.bench[start + hop * way.step]
      } else {
        @crowd.place(parcel) == old @crowd.place(parcel)
      }
    }

    seat = start + hop * way.step
    (giver, taker) = (@crowd.bench[seat], @crowd.bench[seat + way.step])
    @crowd.hand(parcels, taker, :lap)
    @note(giver, :passes(copy parcels, taker))
  }
}

// Each favor earns a "mèsi", a thank-you.
pub fn Beat.is_favor(self) -> Bool {
  @deed is not (:boards | :shrugs(_) | :steps_down | :calls_to_drive(_) | :taps | :delights(_))
    and @deed is not (:sends_up(_) | :calls_down(_))
}
