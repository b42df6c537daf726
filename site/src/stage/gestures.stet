// The poses that people strike at the height of a beat. `side` is -1 if the other person involved
// is toward the cab, and 1 if they're toward the tailgate.
import ../rules/cast { Parcel, Person }
import ../rules/script { Deed }
import ./geometry { point }
import ./pose { Pose }

pub fn partner(deed: Deed) -> Person? {
  match deed {
    :scoots(other) | :twirls(other) | :bows(other) | :shrugs(other) | :squeezes_past(other) => other
    :offers(_, other) | :posts(_, other) | :passes(_, other) | :entrusts(_, other) => other
    :hoists(_, _, other) | :trades(_, _, other) | :ducks(_, other) | :relieves(_, other) => other
    else => none
  }
}

// What the baby's mother catches.
pub fn caught(deed: Deed) -> List<Parcel> {
  match deed {
    :hoists(_, tipped, next) => next.sorts_out(tipped).1
    :ducks(parcel, next) => next.sorts_out([parcel]).1
    else => []
  }
}

pub fn acting(start: Pose, deed: Deed, side: F64) -> Pose {
  match deed {
    :scoots(_) => start + Pose { lap: point(26.0 * side, -5.0), lean: 9.0 * side }
    :hoists(_, _, _) => with_hands(start, 38.0, -196.0) + Pose { crouch: -8.0, lean: 5.0 * side }
    :ducks(_, _) => start + Pose { crouch: 52.0 }
    :twirls(_) => with_hands(start, 70.0, -160.0)
      + Pose { lap: point(0.0, -16.0), lean: -12.0 * side }
    :bows(_) => start + Pose { lean: 20.0 * side, crouch: 14.0 }
    :holds_still => start + Pose { crouch: -9.0 }
    :shrugs(_) => with_hands(start, 74.0, -84.0) + Pose { lean: 6.0 * side, crouch: 5.0 }
    :breathes_in => with_hands(start, 14.0, -40.0) + Pose { crouch: -16.0 }
    :takes_on(_) => with_hands(start, 58.0, -70.0) + Pose { crouch: 10.0 }
    :lifts(_) => with_hands(start, 38.0, -196.0) + Pose { crouch: -8.0, lean: 7.0 }
    :stows(_, _) => with_hands(start, 48.0, -130.0)
    :squeezes_past(_) => with_hands(start, 44.0, -200.0) + Pose { crouch: -20.0, lean: -7.0 * side }
    :boards | :steps_down => start + Pose { lap: point(0.0, -36.0) }
    :taps | :calls_to_drive(_) => Pose { ..start, right_hand: point(34.0, -238.0), crouch: -8.0 }
    :sends_up(_) | :calls_down(_) => Pose { ..start, right_hand: point(70.0, -170.0), gaze: 1.0 }
    :delights(_) => with_hands(start, 66.0, -180.0) + Pose { crouch: -10.0 }
    :offers(_, _) | :posts(_, _) | :passes(_, _) | :entrusts(_, _) => reaching(start, side)
    :trades(_, _, _) | :relieves(_, _) | :hands_down(_) => reaching(start, side)
  }
}

pub fn reacting(start: Pose, deed: Deed, side: F64) -> Pose {
  // She reaches out, and leans the baby out of the way.
  if not caught(deed).is_empty() { return reaching(start, side) + Pose { lean: -14.0 * side } }
  match deed {
    :scoots(_) | :bows(_) | :shrugs(_) => start + Pose { lean: -7.0 * side }
    :twirls(_) | :squeezes_past(_) => start + Pose { crouch: 38.0 }
    :hoists(_, _, _) | :ducks(_, _) => start + Pose { crouch: 9.0 }
    else => reaching(start, side)
  }
}

fn with_hands(start: Pose, apart: F64, height: F64) -> Pose {
  Pose { ..start, left_hand: point(-apart, height), right_hand: point(apart, height) }
}

fn reaching(start: Pose, side: F64) -> Pose {
  reach = point(42.0 * side, 0.0)
  with_hands(start, 26.0, -62.0) + Pose { lean: 5.0 * side, left_hand: reach, right_hand: reach }
}
