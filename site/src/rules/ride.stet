// One trip down the coast: who waits where, whose turn it is, and what each move sets off.
import random { Rng }
import ./cast { Parcel, Person }
import ./chain { loaded, welcomed }
import ./crowd { Crowd }
import ./freight { Freight, sent_from, sent_to }
import ./hauling { deliver, send_up }
import ./leaving { let_out_everybody, let_out_furthest }
import ./route { Stop, official_seats }
import ./script { Beat, Script, ends_at }
import ./wishes { Wish, boarding_wish, loading_wish }

pub type Phase = boarding | ready | tapped | terminus | finished

pub type Move =
  | board(person: Person, seat: Int)
  | load(parcel: Parcel, rider: Person)
  | drive
  | let_out

pub type Ride {
  pub readonly crowd: Crowd,
  pub readonly stop: Stop = :jacmel,
  pub readonly phase: Phase = :boarding,
  pub readonly thanks: Int = 0,
  pub readonly wish: Wish? = none,
  pub readonly wishes_made: Int = 0,
  pub readonly wishes_granted: Int = 0,
  rng: Rng,
  // The order in which the cast turns up.
  line: List<Person>,
}
  // A ride never ends with somebody still on the bench, or at the roadside.
  claim if @phase == :finished { @crowd.bench.is_empty() }
  claim if @phase == :finished {
    every person: Person { @crowd.arrived.has(person) }
  }
  // Between moves, everything is at rest.
  claim @crowd.is_settled()
  claim @wish is none or @phase == :boarding or freight_at(@stop, @phase, @crowd) is not none
  // The whole cast turns up, once each.
  claim is_whole_cast(@line)
  // Nobody is left behind at a stop, or boards before theirs.
  claim every place, person in @line {
    if place < first_at(@stop) {
      not @crowd.waiting.has(person)
    } else if place >= first_at(@stop) + @stop.newcomers {
      @crowd.waiting.has(person)
    }
  }
  claim (@phase is :terminus | :finished) == (@stop == :marigot)
  // The tap-tap leaves each stop with one more than it brought, once nobody there is waiting.
  claim {
    (brought, left) = (official_seats + Int(@stop), left_at(@stop, @line, @crowd))
    match @phase {
      :tapped | :terminus =>
        @stop != :jacmel and left == @stop.newcomers and @crowd.bench.size == brought
      :boarding => left > 0 and @crowd.bench.size + left == brought + 1
      :ready => left == 0 and @crowd.bench.size == brought + 1
      :finished => true
    }
  }
  // Freight waits at its stall until that stop's newcomers have boarded, and is never left behind.
  claim every piece: Freight {
    is_waiting = @crowd.place(piece.parcel) == :at_its_stall
    if @stop != piece.from or @phase != :ready { is_waiting == (Int(@stop) <= Int(piece.from)) }
  }
  // It's delivered by the move that lets people out at the stop on its tag, never sooner or later.
  claim every piece: Freight {
    is_due =
      Int(@stop) > Int(piece.to) or (@stop == piece.to and @phase is not (:tapped | :terminus))
    (@crowd.place(piece.parcel) == :delivered) == is_due
  }

spec fn is_whole_cast(line: [Person]) -> Bool {
  line.size == Person.all.size
    and line.all_distinct(person => person)
    and every person: Person { line.has(person) }
}

// The place in the line of a stop's first newcomer.
fn first_at(stop: Stop) -> Int {
  claim never panics
  claim if stop == :marigot { result == Person.all.size }

  official_seats + Stop.all[..Int(stop)].sum(earlier => earlier.newcomers)
}

// How many of a stop's newcomers have yet to board.
spec fn left_at(stop: Stop, line: [Person], crowd: Crowd) -> Int {
  line[first_at(stop)..first_at(stop) + stop.newcomers].count(person => crowd.waiting.has(person))
}

// The first ride has its cast in the written order, which opens with a chain that's easy to follow.
pub fn Ride.first() -> Ride {
  claim never panics except [tally]

  var ride = Ride.starting_with(Person.all, random.new(0))
  ride.wish = Wish { wisher: :baby, parcel: :straw_hat, hint: :board(:grocer, official_seats) }
  ride
}

pub fn Ride.shuffled(seed: Int) -> Ride {
  claim never panics except [tally]
  claim result.has_fair_wish()

  var line: List<Person> = Person.all, rng = random.new(seed)
  rng.shuffle(edit line)
  proof permutation_distinct(line, Person.all, person => person)
  Ride.starting_with(line, rng)
}

fn Ride.starting_with(line: [Person], take rng: Rng) -> Ride {
  proved require is_whole_cast(line)
  claim never panics except [tally]
  claim result.phase == :boarding and result.has_fair_wish()

  var crowd = Crowd()
  for seat in 0..official_seats {
    invariant every place, person in line { crowd.waiting.has(person) == (place >= seat) }

    crowd.board(line[seat], seat)
  }

  var ride = Ride { crowd, rng, line }
  ride.make_wish()
  ride
}

pub spec fn Ride.has_fair_wish(self) -> Bool {
  wish = @wish else return true
  @allows(wish.hint) and wish.is_open(@crowd)
}

fn Ride.make_wish(edit self) {
  claim identical(@crowd, old @crowd) and @stop == old @stop and @phase == old @phase
  claim @has_fair_wish() and @wishes_granted == old @wishes_granted

  queue = @queue()
  @wish = match @freight() {
    some(parcel) => {
      // This draws on a copy, so that it doesn't change the boardings' wishes.
      var rng = copy @rng
      loading_wish(@crowd, parcel, edit rng)
    }
    none => boarding_wish(@crowd, queue, edit @rng)
  }

  if @wish is not none { tally(edit @wishes_made, 1) }
}

// Everyone whose stop this is, whether or not they've boarded yet.
pub fn Ride.newcomers(self) -> List<Person> {
  start = first_at(@stop)
  @line[start..start + @stop.newcomers]
}

// Those who can board now. They let the one who tapped get off first.
pub fn Ride.queue(self) -> List<Person> {
  if @phase != :boarding { return [] }
  @newcomers().filter(person => @crowd.waiting.has(person))
}

// The freight that's waiting here, once the last newcomer has boarded.
pub fn Ride.freight(self) -> Parcel? {
  claim every piece: Freight {
    (result == piece.parcel)
      == (piece.from == @stop and @phase == :ready and @crowd.place(piece.parcel) == :at_its_stall)
  }

  freight_at(@stop, @phase, @crowd)
}

fn freight_at(stop: Stop, phase: Phase, crowd: Crowd) -> Parcel? {
  piece = try sent_from(stop)
  if phase == :ready and crowd.place(piece.parcel) == :at_its_stall { piece.parcel } else { none }
}

pub fn Ride.allows(self, move: Move) -> Bool {
  claim never panics

  match move {
    :board(person, seat) => @queue().has(person) and 0 <= seat <= @crowd.bench.size
    :load(parcel, rider) => @freight() == parcel and @crowd.bench.has(rider)
    :drive => @phase == :ready
    :let_out => @phase is :tapped | :terminus
  }
}

// Until it's finished, a ride always allows some move.
pub proof fn is_never_stuck(ride: Ride) {
  require ride.phase != :finished
  claim ride.allows(:drive)
    or ride.allows(:let_out)
    or any person in ride.queue() { ride.allows(:board(person, 0)) }
}

// Makes a move, and returns its beats. A move that's out of turn has none.
pub fn Ride.play(edit self, move: Move) -> List<Beat> {
  // Every chain reaction comes to an end.
  claim terminates
  claim never panics except [tally]
  claim if not old @allows(move) { identical(self, old self) and result.is_empty() }

  // Any other move is made, and its beats end just where the ride now stands.
  claim if old @allows(move) { has_made(move, old self, self, result) }
  claim if old @allows(move) { ends_at(result, @crowd) }

  // Freight stays on the roof until it's delivered.
  claim keeps_roof(old @crowd, @crowd)

  // Any new wish can be granted, by the move that its hint names.
  claim if old @allows(move) { @has_fair_wish() }
  claim if old @has_fair_wish() and old @wish is some(wish) and move == wish.hint {
    @crowd.holder(wish.parcel) == wish.wisher and @wishes_granted == old @wishes_granted + 1
  }

  // Whichever move is made, a wish counts just if the wisher ends up with the parcel.
  claim if old @allows(move) {
    is_granted = old @wish is some(wish) and @crowd.holder(wish.parcel) == wish.wisher
    @wishes_granted == old @wishes_granted + if is_granted { 1 } else { 0 }
  }

  if not @allows(move) { return [] }
  wished = @wish.take()
  var script = match move {
    :board(person, seat) => @board(person, seat)
    :load(parcel, rider) => @load(parcel, rider)
    :drive => @drive_on()
    :let_out => @let_out()
  }

  if wished is some(wish) and wish.is_granted(@crowd) {
    script.note(wish.wisher, :delights(wish.parcel))
    tally(edit @wishes_granted, 1)
  }

  tally(edit @thanks, script.beats.count(beat => beat.is_favor()))
  @make_wish()
  script.beats
}

spec fn has_made(move: Move, before: Ride, after: Ride, beats: [Beat]) -> Bool {
  match move {
    :board(person, seat) => after.crowd.bench.has(person)
      and after.crowd.arrived == before.crowd.arrived
      and beats.first() is some(first)
      and first.seats(person, seat)
    :load(parcel, rider) => after.crowd.has_riders_as_in(before.crowd)
      and after.freight() is none
      and beats.first() is some(first)
      and first.loads(parcel, rider)
    :drive => after.stop == before.stop.next()
      and match before.freight() {
        some(parcel) => after.crowd.has_moved_only(parcel, :on_the_roof, before.crowd)
        none => identical(after.crowd, before.crowd)
      }
      and if after.stop != :marigot {
        after.phase == :tapped and only_tapper_is(beats, before.crowd.bench[0])
      }
    :let_out if before.phase == :tapped => after.crowd.bench == before.crowd.bench[1..]
      and after.crowd.arrived == before.crowd.arrived + [before.crowd.bench[0]]
      and any beat in beats { beat.sees_off(before.crowd.bench[0]) }
    :let_out => after.phase == :finished
  }
}

spec fn keeps_roof(before: Crowd, after: Crowd) -> Bool {
  every parcel: Parcel {
    if before.place(parcel) == :on_the_roof { after.place(parcel) is :on_the_roof | :delivered }
  }
}

spec fn only_tapper_is(beats: [Beat], rider: Person) -> Bool {
  (any beat in beats { beat.deed == :taps })
    and every beat in beats { beat.deed != :taps or beat.who == rider }
}

// This is here only for its claim. Once a rider has tapped, whatever move is tried next is either
// refused, or lets out that rider and nobody else.
pub fn whoever_taps_gets_out(take ride: Ride, next: Move) -> ProofOnly<Bool> {
  claim result

  spec arrived = ride.crowd.arrived
  drive = ride.play(:drive)
  spec tapped = ride
  prove every beat in drive {
    if beat.deed == :taps {
      tapped.phase == :tapped
        and tapped.crowd.arrived == arrived
        and tapped.crowd.bench[0] == beat.who
    }
  }

  exit = ride.play(next)

  proof_only(
    every beat in drive {
      if beat.deed == :taps and not exit.is_empty() { ride.crowd.arrived == arrived + [beat.who] }
    }
  )
}

fn Ride.board(edit self, person: Person, seat: Int) -> Script {
  proved require @allows(:board(person, seat)) and @wish is none
  claim never panics
  claim identical(result.crowd, @crowd) and ends_at(result.beats, @crowd)
  claim identical(result, welcomed(old @crowd, person, seat))
  claim has_made(:board(person, seat), old self, self, result.beats)
  claim keeps_roof(old @crowd, @crowd)

  script = welcomed(@crowd, person, seat)
  prove left_at(@stop, @line, script.crowd) == left_at(@stop, @line, @crowd) - 1 by { cases @stop }
  @phase = if @queue().size > 1 { :boarding } else { :ready }
  @crowd = script.crowd
  script
}

fn Ride.load(edit self, parcel: Parcel, rider: Person) -> Script {
  proved require @allows(:load(parcel, rider)) and @wish is none
  claim never panics
  claim identical(result.crowd, @crowd) and ends_at(result.beats, @crowd)
  claim identical(result, loaded(old @crowd, parcel, rider))
  claim has_made(:load(parcel, rider), old self, self, result.beats)
  claim keeps_roof(old @crowd, @crowd)

  script = loaded(@crowd, parcel, rider)
  @crowd = script.crowd
  script
}

// Somebody taps at every stop but the last, and it's always the one who's furthest in.
fn Ride.drive_on(edit self) -> Script {
  proved require @phase == :ready and @wish is none
  claim never panics
  claim identical(result.crowd, @crowd) and ends_at(result.beats, @crowd)
  claim has_made(:drive, old self, self, result.beats)
  claim keeps_roof(old @crowd, @crowd)

  var script = Script { crowd: @crowd }
  if @freight() is some(parcel) { send_up(edit script, parcel) }
  prove script.crowd.has_people_as_in(@crowd)
  prove every beat in script.beats { beat.deed != :taps }
  @crowd = script.crowd
  @stop = @stop.next() else panic("nobody boards at the terminus, so nobody drives on from it")
  @phase = if @stop.next() is none { :terminus } else { :tapped }
  script.note(@crowd.by_the_tailgate(), :calls_to_drive(@stop))
  if @phase == :tapped { script.note(@crowd.bench[0], :taps) }
  script
}

fn Ride.let_out(edit self) -> Script {
  proved require @phase is :tapped | :terminus
  claim never panics
  claim identical(result.crowd, @crowd) and ends_at(result.beats, @crowd)
  claim has_made(:let_out, old self, self, result.beats)
  claim keeps_roof(old @crowd, @crowd)

  var script = Script { crowd: @crowd }
  if sent_to(@stop) is some(piece) { deliver(edit script, piece) }
  prove script.crowd.has_people_as_in(@crowd)
  prove if @phase == :terminus {
    every person: Person { not script.crowd.waiting.has(person) }
  }

  if @phase == :tapped { let_out_furthest(edit script) } else { let_out_everybody(edit script) }
  @phase = if @phase == :tapped { :boarding } else { :finished }
  @crowd = script.crowd
  script
}

// A ride earns about 200 thanks. That these counts stay within an Int isn't proved.
pub fn tally(edit total: Int, more: Int) { total += more }
