import ./crowd { Place, Spot, usual_place }
import ./helpers { random_turns }

// What someone would believe who only heard the deeds, and never saw the crowd.
data Listener { bench: List<Person>, places: Map<Parcel, Place> }

fn Listener.seat(self, rider: Person) -> Int { @bench.find(rider) else panic("not aboard") }

fn Listener.holder(self, parcel: Parcel) -> Person? {
  if @places.get(parcel) is some(:held(spot)) { spot.holder } else { none }
}

fn Listener.give(edit self, parcels: [Parcel], from: Person, to: Person, perch: Perch) {
  for parcel in parcels {
    expect @holder(parcel) == from
    @places[parcel] = :held(Spot { holder: to, perch })
  }
}

fn Listener.send_flying(edit self, parcels: [Parcel], from: Person, to: Person) {
  for parcel in parcels {
    is_caught = to == :baby and not parcel.noun.ends_with(" hat")
    @give([parcel], from, to, if is_caught { :lap } else { :overhead })
  }
}

fn Listener.shift(edit self, parcel: Parcel, who: Person, from: Place, to: Place) {
  expect @places.get(parcel) == from and @bench.last() == who
  @places[parcel] = to
}

fn Listener.hear(edit self, who: Person, deed: Deed) {
  seat = @seat(who)
  match deed {
    :offers(parcels, to) | :posts(parcels, to) | :passes(parcels, to) | :entrusts(parcels, to) =>
      @give(parcels, who, to, :lap)
    :relieves(parcels, from) => @give(parcels, from, who, :lap)
    :stows(parcel, perch) => @give([parcel], who, who, perch)
    :ducks(parcel, to) => @send_flying([parcel], @bench[2 * seat - @seat(to)], to)
    :hoists(raised, tipped, onto) => {
      @give(raised, who, who, :overhead)
      @send_flying(tipped, who, onto)
    }
    :trades(given, taken, partner) => {
      @give(given, who, partner, :lap)
      @give(taken, partner, who, :lap)
    }
    :twirls(other) | :squeezes_past(other) => {
      other_seat = @seat(other)
      expect (seat - other_seat).abs() == 1
      @bench.swap(seat, other_seat)
    }
    :steps_down => {
      for parcel in who.belongings() { @give([parcel], who, who, parcel.perch) }
      expect @bench.pop() == who
    }
    :scoots(other) | :bows(other) | :shrugs(other) => expect (seat - @seat(other)).abs() == 1
    :takes_on(parcel) => {
      expect @places.get(parcel) == Place.at_its_stall
      @places[parcel] = :held(Spot { holder: who, perch: :lap })
    }
    :lifts(parcel) | :hands_down(parcel) => {
      expect @holder(parcel) == who and @bench.last() == who
      @places[parcel] = if deed is :lifts(_) { :on_the_roof } else { :delivered }
    }
    :sends_up(parcel) => @shift(parcel, who, :at_its_stall, :on_the_roof)
    :calls_down(parcel) => @shift(parcel, who, :on_the_roof, :delivered)
    :taps => expect seat == 0
    :delights(parcel) => expect @holder(parcel) == who
    :boards | :holds_still | :breathes_in | :calls_to_drive(_) => {}
  }
}

test "each beat does just what its deed says, so nothing moves untold" (seed: Int) {
  turns = random_turns(seed)
  var listener = Listener {
    bench: turns[0].before.crowd.bench,
    places: Map.of(Parcel.all, parcel => (parcel, usual_place(parcel))),
  }

  for turn in turns {
    if turn.move is :board(person, seat) { listener.bench.insert(seat, person) }
    for beat in turn.beats {
      listener.hear(beat.who, beat.deed)
      expect listener.bench == beat.crowd.bench
      for parcel, believed in listener.places { expect believed == beat.crowd.place(parcel) }
    }
  }
}

// The camera and the sound start on a change of beat, so they would miss a repeat.
test "no beat is the same as the one before it" (seed: Int) {
  for turn in random_turns(seed) {
    for at in 1..turn.beats.size { expect turn.beats[at] != turn.beats[at - 1] }
  }
}
