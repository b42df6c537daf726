import ./helpers { random_turns }
import ./ride { Ride }

test "the baby gets the hat only if the trombonist is nudged toward her" {
  seat = each(0..=5)
  var ride = Ride.first()
  beats = ride.play(:board(:grocer, seat))
  expect ride.wishes_granted == if seat >= 4 { 1 } else { 0 }
  expect beats.count(beat => beat.deed == :delights(:straw_hat)) == ride.wishes_granted
}

test "a wish isn't already true, and its hint grants it" {
  for turn in random_turns(each(0..30)) {
    wish = turn.before.wish else continue
    expect turn.before.crowd.holder(wish.parcel) != wish.wisher
    var ride = copy turn.before
    _ = ride.play(wish.hint)
    expect ride.crowd.holder(wish.parcel) == wish.wisher
    expect ride.wishes_granted == turn.before.wishes_granted + 1
  }
}

test "nobody wishes unless someone can board, or freight can be loaded" {
  for turn in random_turns(each(0..5)) {
    if turn.after.phase != :boarding and turn.after.freight() is none {
      expect turn.after.wish is none
    }
  }
}

// The claims about wishes would hold if nobody ever made one.
test "in thirty sample rides, somebody wishes before every boarding and loading" {
  for turn in random_turns(each(0..30)) {
    if turn.move is :board(_, _) | :load(_, _) { expect turn.before.wish is not none }
  }
}

test "a loading's wish is for a parcel that's already inside, and no wish is for one on the roof" {
  for turn in random_turns(each(0..30), loading: 0.5) {
    wish = turn.before.wish else continue
    expect turn.before.crowd.place(wish.parcel) is :held(_)
    if turn.before.phase == :ready { expect turn.before.crowd.is_inside(wish.parcel) }
  }
}

test "driving on leaves a loading's wish ungranted" {
  var ride = Ride.first()
  _ = ride.play(:board(:grocer, 5))
  expect ride.wish?.hint is some(:load(:chair, _)) and ride.wishes_made == 2
  _ = ride.play(:drive)
  expect ride.wish is none and ride.wishes_made == 2 and ride.wishes_granted == 1
}
