// One trip down the coast: who waits where, whose turn it is, and what each move sets off.
import random { Rng }
import ./cast { Person }
import ./chain { welcome }
import ./crowd { Crowd }
import ./leaving { let_out_everybody, let_out_furthest }
import ./route { Stop, official_seats }
import ./script { Beat, Script }
import ./wishes { Wish, choose_wish }

pub type Phase = boarding | ready | tapped | terminus | finished
pub type Move = board(person: Person, seat: Int) | drive | let_out

pub type Ride {
  pub readonly crowd: Crowd,
  pub readonly stop: Stop = :jacmel,
  pub readonly phase: Phase = :boarding,
  pub readonly thanks: Int = 0,
  pub readonly wish: Wish? = none,
  pub readonly wishes_made: Int = 0,
  pub readonly wishes_granted: Int = 0,
  rng: Rng,
  // The order in which the cast turns up.
  line: List<Person>,
}
  // A ride never ends with somebody still on the bench.
  claim if @phase == :finished { @crowd.bench.is_empty() }

// The first ride has its cast in the written order, which opens with a chain that's easy to follow.
pub fn Ride.first() -> Ride {
  var ride = Ride.starting_with(Person.all, random.new(0))
  ride.wish = Wish { wisher: :baby, parcel: :straw_hat, newcomer: :grocer, seat: official_seats }
  ride
}

pub fn Ride.shuffled(seed: Int) -> Ride {
  var line: List<Person> = Person.all, rng = random.new(seed)
  rng.shuffle(edit line)
  Ride.starting_with(line, rng)
}

fn Ride.starting_with(line: [Person], take rng: Rng) -> Ride {
  var crowd = Crowd()
  for seat in 0..official_seats { crowd.board(line[seat], seat) }
  var ride = Ride { crowd, rng, line }
  ride.make_wish()
  ride
}

fn Ride.make_wish(edit self) {
  queue = @queue()
  @wish = choose_wish(@crowd, queue, edit @rng)
  if @wish is not none { @wishes_made += 1 }
}

// Everyone whose stop this is, whether or not they've boarded yet.
pub fn Ride.newcomers(self) -> List<Person> {
  start = official_seats + Stop.all[..Int(@stop)].sum(stop => stop.newcomers)
  @line[start..start + @stop.newcomers]
}

// Those who can board now. They let the one who tapped get off first.
pub fn Ride.queue(self) -> List<Person> {
  if @phase != :boarding { return [] }
  @newcomers().filter(person => @crowd.waiting.has(person))
}

pub fn Ride.allows(self, move: Move) -> Bool {
  match move {
    :board(person, seat) => @queue().has(person) and 0 <= seat <= @crowd.bench.size
    :drive => @phase == :ready
    :let_out => @phase is :tapped | :terminus
  }
}

// Makes a move, and returns its beats. A move that's out of turn has none.
pub fn Ride.play(edit self, move: Move) -> List<Beat> {
  // Every chain reaction comes to an end.
  claim terminates
  claim if not old @allows(move) { identical(self, old self) and result.is_empty() }

  if not @allows(move) { return [] }
  var script = Script { crowd: @crowd }
  match move {
    :board(person, seat) => welcome(edit script, person, seat)
    :drive => @stop = drive_on(edit script, @stop)
    :let_out if @phase == :tapped => let_out_furthest(edit script)
    :let_out => let_out_everybody(edit script)
  }

  if @wish is some(wish) and wish.is_granted(script.crowd) {
    script.note(wish.wisher, :delights(wish.parcel))
    @wishes_granted += 1
  }

  @phase = match move {
    :board(_, _) => if @queue().size > 1 { :boarding } else { :ready }
    :drive => if @stop.next() is none { :terminus } else { :tapped }
    :let_out => if @phase == :tapped { :boarding } else { :finished }
  }

  @crowd = script.crowd
  @thanks += script.beats.count(beat => beat.is_favor())
  @make_wish()
  script.beats
}

// Somebody taps at every stop but the last, and it's always the one who's furthest in.
fn drive_on(edit script: Script, from: Stop) -> Stop {
  to = from.next() else panic("nobody boards at the terminus, so nobody drives on from it")
  script.note(script.crowd.bench[script.crowd.bench.size - 1], :calls_to_drive(to))
  if to.next() is not none { script.note(script.crowd.bench[0], :taps) }
  to
}
