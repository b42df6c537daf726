// Before each newcomer boards, and before each loading, a rider wishes for a turn with somebody
// else's parcel. It's the puzzle that makes the habits worth learning.
import random { Rng }
import ./cast { Parcel, Person }
import ./chain { loaded, welcomed }
import ./crowd { Crowd }
import ./ride { Move }

// A wish carries one move that grants it, for the hint.
pub data Wish { wisher: Person, parcel: Parcel, hint: Move }

pub fn Wish.is_granted(self, crowd: Crowd) -> Bool { crowd.holder(@parcel) == @wisher }

// It's a rider's wish, it hasn't come true yet, and following its hint would make it. It's never
// for freight that's out of reach, and a loading's is for a parcel that's already inside.
pub spec fn Wish.is_open(self, crowd: Crowd) -> Bool {
  crowd.bench.has(@wisher)
    and crowd.holder(@parcel) is some(holder)
    and holder != @wisher
    and match @hint {
      :board(newcomer, seat) => 0 <= seat <= crowd.bench.size
        and crowd.waiting.has(newcomer)
        and if welcomed(crowd, newcomer, seat) returns after {
          after.crowd.holder(@parcel) == @wisher
        }
      :load(freight, rider) => crowd.is_inside(@parcel)
        and crowd.place(freight) == :at_its_stall
        and crowd.bench.has(rider)
        and if loaded(crowd, freight, rider) returns after {
          after.crowd.holder(@parcel) == @wisher
        }
      :drive | :let_out => false
    }
}

// Wishes are found by trying every move, so each can be granted.
pub fn boarding_wish(crowd: Crowd, queue: [Person], edit rng: Rng) -> Wish? {
  proved require every newcomer in queue { crowd.waiting.has(newcomer) }
  claim never panics
  claim if result is some(wish) { wish.seats_one_of(queue) and wish.is_open(crowd) }

  var wishes = List<Wish>()
  for newcomer in queue {
    invariant every wish in wishes { wish.seats_one_of(queue) and wish.is_open(crowd) }

    for seat in 0..=crowd.bench.size {
      after = welcomed(crowd, newcomer, seat).crowd
      wishes.append(granted_by(:board(newcomer, seat), crowd, after))
    }
  }

  best_of(wishes, crowd, edit rng)
}

spec fn Wish.seats_one_of(self, queue: [Person]) -> Bool {
  @hint is :board(newcomer, _) and queue.has(newcomer)
}

pub fn loading_wish(crowd: Crowd, freight: Parcel, edit rng: Rng) -> Wish? {
  proved require crowd.place(freight) == :at_its_stall
  claim never panics
  claim if result is some(wish) { wish.loads(freight) and wish.is_open(crowd) }

  var wishes = List<Wish>()
  for rider in crowd.bench {
    invariant every wish in wishes { wish.loads(freight) and wish.is_open(crowd) }

    wishes.append(granted_by(:load(freight, rider), crowd, loaded(crowd, freight, rider).crowd))
  }

  best_of(wishes, crowd, edit rng)
}

spec fn Wish.loads(self, freight: Parcel) -> Bool {
  @hint is :load(parcel, _) and parcel == freight
}

// Each parcel that somebody was holding, and that the move leaves with another of the riders.
fn granted_by(hint: Move, crowd: Crowd, after: Crowd) -> List<Wish> {
  claim never panics
  claim every wish in result {
    wish.hint == hint
      and crowd.bench.has(wish.wisher)
      and crowd.holder(wish.parcel) is some(holder)
      and holder != wish.wisher
      and after.holder(wish.parcel) == wish.wisher
  }

  var wishes = List<Wish>()
  for parcel in Parcel.all {
    (some(holder), some(wisher)) = (crowd.holder(parcel), after.holder(parcel)) else continue
    if not crowd.bench.has(wisher) or wisher == parcel.owner or wisher == holder { continue }
    wishes.push(Wish { wisher, parcel, hint })
  }

  wishes
}

// A parcel that's a few seats away makes a better puzzle than one that's next door.
fn best_of(take wishes: List<Wish>, crowd: Crowd, edit rng: Rng) -> Wish? {
  proved require every wish in wishes { crowd.bench.has(wish.wisher) }
  claim never panics
  claim if result is some(wish) { (old wishes).has(wish) }

  rng.shuffle(edit wishes)
  wishes.max_by(wish => min(seats_away(crowd, wish), 3))
}

// A parcel that's still at the roadside counts as next door.
fn seats_away(crowd: Crowd, wish: Wish) -> Int {
  seat = crowd.bench.find_where(rider => crowd.holder(wish.parcel) == rider) else return 1
  (seat - crowd.seat_of(wish.wisher)).abs()
}
