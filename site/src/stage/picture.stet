// One frame of the scene: where to draw everybody and everything.
import ../rules/cast { Parcel, Person }
import ../rules/crowd { Crowd }
import ../rules/freight { tag_on }
import ../rules/route { Stop, official_seats }
import ../rules/springs
import ./floor_plan { Frame, ceiling, lap_level, rack, seat_spacing, seat_x, slip, sunk, tilt }
import ./geometry { Placement, Point, point }
import ./pose { Pose, holding }
import ./resting { placement, sway }

// Riders are drawn a little large, so that five fill the bench.
const seated_scale = 1.08

// This much of a parcel is enough to tell what it is.
const least_headroom = 44.0

// What there is to show.
pub data Setting {
  frame: Frame,
  crowd: Crowd,
  stop: Stop = :jacmel,
  // Each keeps their place at the roadside when another boards.
  roadside: List<Person> = [],
  // Everybody on the bench looks this person's way.
  watched: Person? = none,
  // The riders on either side lean away from this gap, to show that there's room.
  open_gap: Int? = none,
  // At the end, the tap-tap pulls away and everybody lines up.
  is_curtain_call: Bool = false,
}

// A rider's name plate stays with the seat, so that no gesture can push it over the next one. Where
// plates are too wide for one row, every other one goes in row 1.
pub data Plate { at: Point, row: F64 }
pub Plate is vector

pub data PlacedPerson {
  key person: Person,
  pose: Pose,
  plate: Plate,
  is_seated: Bool,
  is_watched: Bool,
}

// The carrier says which part of the scene a parcel is drawn in, and the layer orders it there.
pub data PlacedParcel {
  key parcel: Parcel,
  placement: Placement,
  carrier: Carrier,
  layer: Layer = :alone,
}

// At a stall, a parcel is placed as if the tap-tap had stopped there.
pub type Carrier = person(Person) | stall(Stop) | roof | air

// From the back to the front. What's in a pile is small, so it prints over whatever juts in from
// the next seat. What's bound for the baby's lap travels low, where a neighbor's load would hide
// it.
pub type Layer = alone | piled | bound_for_the_baby

pub data Picture {
  // These have the whole cast and the whole cargo. `person` and `parcel` look one up.
  people: List<PlacedPerson>,
  parcels: List<PlacedParcel>,
  // What's on the baby's lap, or will be once the movement is over.
  babys_lap: List<Parcel>,
  sag: F64,
  // From one seat to the next.
  spacing: F64,
  // How many stops the scenery has gone by.
  distance: F64,
  // How far the tap-tap, with all that's in it, is from where it parks.
  shift: Point,
}

pub fn Picture.new(setting: Setting) -> Picture {
  sag = springs.sag(setting.crowd.bench, springs.freight_aboard(setting.crowd))
  bench = setting.crowd.bench
  people = Person.all.map(person => {
    pose = pose_of(person, setting, sag)
    plate = match bench.find(person) {
      some(seat) => Plate { at: seat_place(seat, bench.size, sag), row: F64(seat % 2) }
      none => Plate { at: pose.lap, row: 0.0 }
    }

    PlacedPerson {
      person,
      pose,
      plate,
      is_seated: bench.has(person),
      is_watched: setting.watched == person,
    }
  })

  var picture = Picture {
    parcels: Parcel.all.map(parcel => place(parcel, setting, people, sag)),
    people,
    babys_lap: setting.crowd.pile(:baby, :lap),
    sag,
    spacing: seat_spacing(bench.size),
    distance: F64(Int(setting.stop)),
    shift: point(if setting.is_curtain_call { -1150.0 } else { 0.0 }, 0.0),
  }

  picture.keep_under_roof()
  picture
}

pub fn Picture.person(self, person: Person) -> edit PlacedPerson { @people[Int(person)] }

pub fn Picture.parcel(self, parcel: Parcel) -> edit PlacedParcel { @parcels[Int(parcel)] }

pub fn Picture.pose(self, person: Person) -> Pose { @person(person).pose }

// Where a parcel's foot is.
pub fn Picture.foot(self, parcel: Parcel) -> Point { @parcel(parcel).placement.base }

// Puts a newcomer where the player holds them, along with their name plate and their belongings.
pub fn Picture.drag_person(edit self, crowd: Crowd, person: Person, lap: Point) {
  before = @pose(person)
  after = Pose { ..before, lap }
  @person(person).pose = after
  @person(person).plate.at = lap
  for parcel in crowd.held_by(person) {
    @parcel(parcel).placement += sway(crowd, parcel, before, after)
  }
}

pub fn Picture.drag_freight(edit self, parcel: Parcel, foot: Point) {
  @parcel(parcel).carrier = :air
  @parcel(parcel).placement.base = foot
}

// The roof is painted in front of the bench, and would hide a parcel that's tossed high.
pub fn Picture.keep_under_roof(edit self) {
  for edit held in @parcels {
    :person(holder) = held.carrier else continue
    if not @person(holder).is_seated { continue }
    edit base = held.placement.base
    base.y = max(base.y, sunk(point(base.x, ceiling), @sag).y + least_headroom)
  }
}

fn place(parcel: Parcel, setting: Setting, people: [PlacedPerson], sag: F64) -> PlacedParcel {
  if setting.crowd.holder(parcel) is some(holder) {
    held = placement(setting.crowd, parcel, people[Int(holder)].pose)
    return PlacedParcel {
      parcel,
      carrier: :person(holder),
      placement: held,
      layer: if setting.crowd.is_piled(parcel) { :piled } else { :alone },
    }
  }

  piece = tag_on(parcel) else panic("a belonging is always held")
  (carrier, standing): (Carrier, Placement) = match setting.crowd.place(parcel) {
    :at_its_stall => (:stall(piece.from), on_the_ground(setting.frame.outgoing()))
    :delivered => (:stall(piece.to), on_the_ground(setting.frame.incoming()))
    else => (:roof, Placement { base: sunk(rack(piece), sag), scale: 0.9, tilt: tilt(sag) })
  }

  PlacedParcel { parcel, carrier, placement: standing }
}

fn on_the_ground(base: Point) -> Placement { Placement { base, scale: 1.0, tilt: 0.0 } }

pub fn Picture.parcels_back_to_front(self) -> List<PlacedParcel> {
  @parcels.sorted_by(placed => Int(placed.layer))
}

// A wish's star shrinks and slips with its parcel, so that it hides little of anything else.
pub fn Picture.star_on(self, parcel: Parcel) -> Placement {
  scale = min(@parcel(parcel).placement.scale / 0.75, 1.0)
  Placement { base: @foot(parcel) + slip(@sag) + point(-22.0, -34.0) * scale, scale, tilt: 0.0 }
}

fn pose_of(person: Person, setting: Setting, sag: F64) -> Pose {
  if setting.crowd.bench.find(person) is some(seat) { return seated_pose(seat, setting, sag) }
  if setting.is_curtain_call {
    return holding(setting.crowd, person, setting.frame.lineup(Int(person)), 0.82)
  }

  lap = match setting.roadside.find(person) {
    some(index) => setting.frame.roadside(index)
    none => setting.frame.offstage()
  }

  holding(setting.crowd, person, lap)
}

fn seat_place(seat: Int, riders: Int, sag: F64) -> Point {
  sunk(point(seat_x(seat, riders), lap_level), sag)
}

fn seated_pose(seat: Int, setting: Setting, sag: F64) -> Pose {
  bench = setting.crowd.bench
  lap = seat_place(seat, bench.size, sag)
  squeeze = F64(max(bench.size - official_seats, 0)) / F64(official_seats)

  // In a crush, every other rider sits up and the rest hunch down, so that all the faces show. The
  // baby's mother always sits up, since the baby is under her chin.
  crouch = squeeze * if seat % 2 == 0 or bench[seat] == :baby { -15.0 } else { 13.0 }
  holding(setting.crowd, bench[seat], lap, seated_scale - 0.1 * squeeze)
    + Pose { lean: tilt(sag), crouch, squeeze, gaze: gaze(seat, setting) }
    + making_room(seat, bench.size, squeeze, setting.open_gap)
}

fn gaze(seat: Int, setting: Setting) -> F64 {
  watched = setting.watched else return 0.0
  watched_seat = setting.crowd.bench.find(watched) else return 1.0
  F64((watched_seat - seat).clamp(-1, 1))
}

fn making_room(seat: Int, riders: Int, squeeze: F64, open_gap: Int?) -> Pose {
  gap = open_gap else return Pose {}

  // The push is 1 or -1 beside the gap, and fades along the bench. People give less against a wall
  // or in a crush, where the post or a neighbor would hide what they hold.
  is_against_a_wall = seat == if seat < gap { 0 } else { riders - 1 }
  give = if is_against_a_wall { 0.3 } else { 1.0 - 0.8 * squeeze }
  push = give / F64(2 * (seat - gap) + 1)
  Pose { lap: point(12.0 * push, 0.0), lean: 8.0 * push, gaze: -push.sign() }
}
