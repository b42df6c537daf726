// Where somebody's words go.
import ../rules/cast { Person }
import ../rules/crowd { Crowd }
import ./floor_plan { Frame, is_in_the_foreground, room_for_speech }
import ./geometry { Point, point }

// The words may spread this far to each side, which keeps them clear of the freight on the roof.
pub data Bubble { at: Point, clear_left: F64, clear_right: F64 }

// How far above the lap the words go.
const by_the_roof = 272.0
const over_a_bare_head = 226.0

const beside_the_head = point(-56.0, -176.0)

// A rider speaks up by the roof, since anywhere lower would hide the parcels on people's heads.
pub fn Bubble.new(frame: Frame, crowd: Crowd, speaker: Person, lap: Point) -> Bubble {
  is_seated = crowd.bench.has(speaker)
  clear_left = room_for_speech(lap.x, -1.0) else frame.width

  // On an upright phone the roadside is just under the name plates, so the words go beside the
  // head.
  if frame == :tall and not is_seated and is_in_the_foreground(lap) {
    return Bubble { at: lap + beside_the_head, clear_left, clear_right: 0.0 }
  }

  is_high = is_seated or not crowd.pile(speaker, :overhead).is_empty()
  Bubble {
    at: lap - point(0.0, if is_high { by_the_roof } else { over_a_bare_head }),
    clear_left,
    clear_right: room_for_speech(lap.x, 1.0) else frame.width,
  }
}
