import ../rules/chain { loaded }
import ../rules/helpers { random_turns, seated }
import ./filming { shots }
import ./picture { Setting }

fn furthest_move(from: Picture, to: Picture) -> F64 {
  var furthest = 0.0
  for at, placed in from.parcels {
    step = to.parcels[at].placement.base - placed.placement.base
    furthest = max(furthest, step.x.hypot(step.y))
  }

  furthest
}

test "every beat starts where the last one ended, so no parcel jumps" {
  for shot in shots(random_turns(each(0..4))) {
    [first, last] = shot.frames(1) else panic("a step has two ends")
    expect furthest_move(shot.from(), first) < 0.01 and furthest_move(last, shot.to()) < 0.01
  }
}

test "freight that there's no room for is lifted from the tailgate to the roof, in small steps" {
  beats = loaded(
    seated([:judge, :trombonist, :grocer, :granny, :dancer, :engineer]),
    :chair,
    :trombonist,
  ).beats
  lift = beats.find_where(beat => beat.deed == :lifts(:chair)) else panic("it goes up")
  from = Picture(Setting { frame: :wide, crowd: beats[lift - 1].crowd })
  to = Picture(Setting { frame: :wide, crowd: beats[lift].crowd })
  frames = List.filled_by(41, step => between(from, to, F64(step) / 40.0))
  for step in 1..frames.size { expect furthest_move(frames[step - 1], frames[step]) < 30.0 }
  expect frames[0].foot(:chair).x > 950.0 and frames[0].foot(:chair).y > 350.0
  expect frames[20].parcel(:chair).carrier == :air
  expect frames[40].parcel(:chair).carrier == :roof and frames[40].foot(:chair).y < 136.0
}
