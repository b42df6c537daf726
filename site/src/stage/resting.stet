// Where a parcel rests on a lap or a head.
import ../rules/cast { Parcel, Person }
import ../rules/crowd { Crowd }
import ../rules/route { official_seats }
import ./baby { babys_chin, hat_on_the_baby }
import ./floor_plan { seat_spacing }
import ./geometry { Placement, Point, point }
import ./heap { Room, heaped }
import ./outline { outline }
import ./pose { Pose }

// Where a parcel is, given the pose of whoever holds it.
pub fn placement(crowd: Crowd, parcel: Parcel, pose: Pose) -> Placement {
  spot = crowd.spot(parcel) else panic("somebody holds it")
  pile = crowd.pile(spot.holder, spot.perch)
  level = pile.find(parcel) else panic("it's in its own pile")
  rest = match spot.perch {
    :lap if pile.size == 1 => alone_on_a_lap(parcel, spot.holder, pose)
    :lap => heaped(pile, room_on_a_lap(crowd, spot.holder, pose))[level]
    :overhead if spot.holder == :baby => hat_on_the_baby(crowd, level, pose)
    :overhead if pile.size == 1 => alone_on_a_head(parcel, pose)
    :overhead => heaped(pile, room_on_a_head(crowd, pose))[level]
  }

  Placement {
    base: pose.in_the_scene(rest.base),
    scale: rest.scale * pose.scale,
    tilt: rest.tilt + pose.lean,
  }
}

// How far a parcel is taken along when whoever holds it changes pose.
pub fn sway(crowd: Crowd, parcel: Parcel, before: Pose, after: Pose) -> Placement {
  placement(crowd, parcel, after) - placement(crowd, parcel, before)
}

// In a crush, parcels are drawn smaller, so that most of each outline stays in the clear.
fn crushed(parcel: Parcel, pose: Pose) -> F64 { 1.0 - (1.0 - crushed_scale(parcel)) * pose.squeeze }

// With ten aboard, these leave every parcel at most a quarter wider than its seat.
table crushed_scale(parcel: Parcel) -> F64 {
  :trombone                          => 0.55
  :fish or :plantains or :sunday_hat => 0.65
  :straw_hat                         => 0.73
  else                               => 0.8
}

// A pile keeps to its own seat, which an empty bench makes no wider.
fn seat_width(crowd: Crowd, pose: Pose) -> F64 {
  seat_spacing(max(crowd.bench.size, official_seats)) / pose.scale
}

// This rises in a crush, so that the blue doesn't slip behind the side panel.
fn lap_floor(pose: Pose) -> Point { point(0.0, -8.0 - 6.0 * pose.squeeze) }

// How far a grown-up's chin is above that floor.
const grown_chin = 92.0

fn alone_on_a_lap(parcel: Parcel, holder: Person, pose: Pose) -> Placement {
  largest = if holder == :baby { babys_chin / outline(parcel).height } else { 1.0 }
  Placement { base: lap_floor(pose), scale: min(crushed(parcel, pose), largest), tilt: 0.0 }
}

// The baby is held at the edge of her seat, so a pile on the next lap keeps low too.
fn room_on_a_lap(crowd: Crowd, holder: Person, pose: Pose) -> Room {
  is_by_the_baby = holder == :baby or crowd.neighbor(holder, :inward) == :baby
  Room {
    floor: lap_floor(pose),
    width: seat_width(crowd, pose),
    height: if is_by_the_baby { babys_chin } else { grown_chin },
  }
}

fn alone_on_a_head(parcel: Parcel, pose: Pose) -> Placement {
  (height, tilt) = if parcel.is_hat() { (162.0, -4.0) } else { (181.0, -3.0) }
  Placement { base: point(0.0, pose.crouch - height), scale: crushed(parcel, pose), tilt }
}

// This goes up to the roof. In a crush the riders are drawn smaller, which leaves more.
fn room_on_a_head(crowd: Crowd, pose: Pose) -> Room {
  Room {
    floor: point(0.0, pose.crouch - 175.0),
    width: seat_width(crowd, pose),
    height: 72.0 + 12.0 * pose.squeeze,
  }
}
