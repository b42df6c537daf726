import ../rules/helpers { random_turns }
import ./picture { Setting }

fn furthest_move(from: Picture, to: Picture) -> F64 {
  var furthest = 0.0
  for at, placed in from.parcels {
    step = to.parcels[at].placement.base - placed.placement.base
    furthest = max(furthest, step.x.hypot(step.y))
  }

  furthest
}

test "every beat starts where the last one ended, so no parcel jumps" {
  for turn in random_turns(each(0..4)) {
    var from = Picture(Setting { frame: :wide, crowd: turn.before.crowd })
    for beat in turn.beats {
      to = Picture(Setting { frame: :wide, crowd: beat.crowd })
      var first = between(from, to, 0.0), last = between(from, to, 1.0)
      act_out(edit first, beat, 0.0)
      act_out(edit last, beat, 1.0)
      expect furthest_move(from, first) < 0.01 and furthest_move(last, to) < 0.01
      from = to
    }
  }
}
