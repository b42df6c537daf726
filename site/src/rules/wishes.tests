import ./helpers { random_turns }
import ./ride { Ride }

test "the baby gets the hat only if the trombonist is nudged toward her" {
  seat = each(0..=5)
  var ride = Ride.first()
  beats = ride.play(:board(:grocer, seat))
  expect ride.wishes_granted == if seat >= 4 { 1 } else { 0 }
  expect beats.count(beat => beat.deed == :delights(:straw_hat)) == ride.wishes_granted
}

test "a wish isn't already true, and its hint grants it" {
  for turn in random_turns(each(0..30)) {
    wish = turn.before.wish else continue
    expect turn.before.crowd.holder(wish.parcel) != wish.wisher
    var ride = copy turn.before
    _ = ride.play(:board(wish.newcomer, wish.seat))
    expect ride.crowd.holder(wish.parcel) == wish.wisher
    expect ride.wishes_granted == turn.before.wishes_granted + 1
  }
}

test "nobody wishes unless someone can board" {
  for turn in random_turns(each(0..5)) {
    if turn.after.phase != :boarding { expect turn.after.wish is none }
  }
}

// The claims about wishes would hold if nobody ever made one.
test "in thirty sample rides, somebody wishes before every boarding" {
  for turn in random_turns(each(0..30)) {
    if turn.move is :board(_, _) { expect turn.before.wish is not none }
  }
}
