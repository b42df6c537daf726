// Plays beats as the camera does, but with no page.
import ../rules/crowd { Crowd }
import ../rules/helpers { Turn }
import ../rules/script { Beat }
import ./motion { between }
import ./picture { Picture, Setting }

// A beat, and how things stood just before it.
pub data Shot { before: Crowd, beat: Beat }

pub fn shots(turns: [Turn]) -> List<Shot> {
  turns.flat_map(turn => List.filled_by(turn.beats.size, at => Shot {
    before: turn.beats.get(at - 1)?.crowd else turn.before.crowd,
    beat: turn.beats[at],
  }))
}

pub fn Shot.from(self) -> Picture { Picture(Setting { frame: :wide, crowd: @before }) }

pub fn Shot.to(self) -> Picture {
  Picture(Setting { frame: :wide, crowd: @beat.crowd, watched: @beat.who })
}

// The movement in even steps. There's a frame at each end, so one more than there are steps.
pub fn Shot.frames(self, steps: Int) -> List<Picture> {
  (from, to) = (@from(), @to())
  List.filled_by(steps + 1, step => between(from, to, F64(step) / F64(steps), beat: @beat))
}
