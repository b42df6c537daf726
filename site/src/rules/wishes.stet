// Before each newcomer boards, a rider wishes for a turn with somebody else's parcel. It's the
// puzzle that makes the habits worth learning.
import random { Rng }
import ./cast { Parcel, Person }
import ./chain { welcomed }
import ./crowd { Crowd }

// A wish carries one way to grant it, for the hint: put `newcomer` in `seat`.
pub data Wish { wisher: Person, parcel: Parcel, newcomer: Person, seat: Int }

pub fn Wish.is_granted(self, crowd: Crowd) -> Bool { crowd.holder(@parcel) == @wisher }

// It's a rider's wish, it hasn't come true yet, and following its hint would make it.
pub spec fn Wish.is_open(self, crowd: Crowd) -> Bool {
  crowd.bench.has(@wisher)
    and crowd.holder(@parcel) != @wisher
    and 0 <= @seat <= crowd.bench.size
    and crowd.waiting.has(@newcomer)
    and if welcomed(crowd, @newcomer, @seat) returns after {
      after.crowd.holder(@parcel) == @wisher
    }
}

// Wishes are found by trying every move, so each can be granted. A parcel that's a few seats away
// makes a better puzzle than one that's next door.
pub fn choose_wish(crowd: Crowd, queue: [Person], edit rng: Rng) -> Wish? {
  proved require every newcomer in queue { crowd.waiting.has(newcomer) }
  claim never panics
  claim if result is some(wish) { queue.has(wish.newcomer) and wish.is_open(crowd) }

  var wishes = List<Wish>()
  for newcomer in queue {
    invariant every wish in wishes { queue.has(wish.newcomer) and wish.is_open(crowd) }

    for seat in 0..=crowd.bench.size { wishes.append(granted_by(crowd, newcomer, seat)) }
  }

  rng.shuffle(edit wishes)
  wishes.max_by(wish => min(seats_away(crowd, wish), 3))
}

fn granted_by(crowd: Crowd, newcomer: Person, seat: Int) -> List<Wish> {
  proved require crowd.waiting.has(newcomer) and 0 <= seat <= crowd.bench.size
  claim never panics
  claim every wish in result { wish.newcomer == newcomer and wish.is_open(crowd) }

  script = welcomed(crowd, newcomer, seat)
  var wishes = List<Wish>()
  for parcel in Parcel.all {
    wisher = script.crowd.holder(parcel) else continue
    if wisher == newcomer or wisher == parcel.owner or wisher == crowd.holder(parcel) { continue }
    prove script.crowd.bench.has(wisher)
    wishes.push(Wish { wisher, parcel, newcomer, seat })
  }

  wishes
}

// A parcel that's still at the roadside counts as next door.
fn seats_away(crowd: Crowd, wish: Wish) -> Int {
  holder = crowd.holder(wish.parcel) else return 1
  seat = crowd.bench.find(holder) else return 1
  (seat - crowd.seat_of(wish.wisher)).abs()
}
