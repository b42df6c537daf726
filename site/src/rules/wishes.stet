// Before each newcomer boards, a rider wishes for a turn with somebody else's parcel. It's the
// puzzle that makes the habits worth learning.
import random { Rng }
import ./cast { Parcel, Person }
import ./chain { welcome }
import ./crowd { Crowd }
import ./script { Script }

// A wish carries one way to grant it, for the hint: put `newcomer` in `seat`.
pub data Wish { wisher: Person, parcel: Parcel, newcomer: Person, seat: Int }

pub fn Wish.is_granted(self, crowd: Crowd) -> Bool { crowd.holder(@parcel) == @wisher }

// Wishes are found by trying every move, so each can be granted. A parcel that's a few seats away
// makes a better puzzle than one that's next door.
pub fn choose_wish(crowd: Crowd, queue: [Person], edit rng: Rng) -> Wish? {
  var wishes = List<Wish>()
  for newcomer in queue {
    for seat in 0..=crowd.bench.size { wishes.append(granted_by(crowd, newcomer, seat)) }
  }

  rng.shuffle(edit wishes)
  wishes.max_by(wish => min(seats_away(crowd, wish), 3))
}

fn granted_by(crowd: Crowd, newcomer: Person, seat: Int) -> List<Wish> {
  var script = Script { crowd }
  welcome(edit script, newcomer, seat)
  Parcel.all
    .map(parcel => Wish { wisher: script.crowd.holder(parcel), parcel, newcomer, seat })
    .filter(wish => wish.wisher != newcomer and wish.wisher != wish.parcel.owner)
    .filter(wish => not wish.is_granted(crowd))
}

// A parcel that's still at the roadside counts as next door.
fn seats_away(crowd: Crowd, wish: Wish) -> Int {
  seat = crowd.bench.find(crowd.holder(wish.parcel)) else return 1
  (seat - crowd.seat_of(wish.wisher)).abs()
}
