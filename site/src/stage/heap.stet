// Fits a pile of parcels into the room that there is for it.
import ../rules/cast { Parcel }
import ./geometry { Placement, Point, point }
import ./outline { outline }

// `floor` is the middle of its lower edge.
pub data Room { floor: Point, width: F64, height: F64 }

// This much of a parcel is tucked behind the next in its row, and of a row behind the one above.
const side_overlap = 0.12
const top_overlap = 0.3

// Where each parcel goes. They make one row or two, whichever lets them be largest.
pub fn heaped(pile: [Parcel], room: Room) -> List<Placement> {
  split = List
      .filled_by(pile.size, at => at + 1)
      .max_by(split => scale_to_fit(pile[..split], pile[split..], room))
    else panic("a pile isn't empty")
  (lower, upper) = (pile[..split], pile[split..])
  scale = min(scale_to_fit(lower, upper, room), 1.0)
  in_a_row(lower, Placement { base: room.floor, scale, tilt: -3.0 }) + in_a_row(upper, Placement {
    base: room.floor - point(0.0, shelf(lower) * scale),
    scale,
    tilt: 5.0,
  })
}

fn scale_to_fit(lower: [Parcel], upper: [Parcel], room: Room) -> F64 {
  width = max(row_width(lower), row_width(upper))
  height = max(row_height(lower), shelf(lower) + row_height(upper))
  min(room.width / width, room.height / height)
}

fn row_height(row: [Parcel]) -> F64 { row.map(parcel => outline(parcel).height).max() else 0.0 }

// How high the row above this one stands.
fn shelf(row: [Parcel]) -> F64 { (1.0 - top_overlap) * row_height(row) }

// From a parcel's left edge to the next one's.
fn stride(parcel: Parcel) -> F64 { (1.0 - side_overlap) * outline(parcel).width() }

fn row_width(row: [Parcel]) -> F64 {
  last = row.last() else return 0.0
  row.sum(stride) + side_overlap * outline(last).width()
}

fn in_a_row(row: [Parcel], middle: Placement) -> List<Placement> {
  List.filled_by(row.size, at => {
    across = row[..at].sum(stride) - outline(row[at]).left - row_width(row) / 2.0
    Placement { ..middle, base: middle.base + point(across * middle.scale, 0.0) }
  })
}
