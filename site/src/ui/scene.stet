// The scene, from the back to the front.
import ../art/prints { BabyPrint, BluePrint, PinkPrint, PinkStencil }
import ../art/scenery { Scenery }
import ../art/stalls { Label, Stall }
import ../art/tap_tap { Bodywork, Cabin, Wheels }
import ../rules/freight { sent_from }
import ../rules/route { Stop }
import ../rules/wishes { Wish }
import ../stage/floor_plan { Frame, body_transform, slip, stall_shift, tilt }
import ../stage/geometry { Placement }
import ../stage/picture { Carrier, Picture, PlacedPerson }

pub view Scene(shown: Picture, frame: Frame, wish: Wish?) {
  <svg
    id="scene"
    viewBox="{frame.left} {frame.top} {frame.width} {frame.height}"
    role="img"
    aria-label="A painted tap-tap, with its passengers in pink and their parcels in blue"
  >
    <g transform="translate(0 {-frame.rise})"><Scenery distance={shown.distance}/></g>
    for stop in Stop.all {
      shift = stall_shift(stop, shown.distance)
      if shift.abs() > 1400.0 { continue }
      <g class="stall" transform="translate({shift} 0)">
        <Market stop={stop} shown={shown} frame={frame}/>
        if shift != 0.0 { <Loose shown={shown} carrier={:stall(stop)}/> }
      </g>
    }
    <g transform="translate({shown.shift.x} {shown.shift.y})">
      <g transform={body_transform(shown.sag)}><Cabin/></g>
      <g id="inside"><Inks shown={shown} frame={frame} is_seated={true}/></g>
      <g id="bodywork" transform={body_transform(shown.sag)}><Bodywork/></g>
      <g id="roof"><Loose shown={shown} carrier={:roof}/></g>
    </g>
    <g transform="translate({shown.shift.x} 0)">
      <Wheels degrees={shown.shift.x - 1440.0 * shown.distance}/>
    </g>
    <g transform="translate({shown.shift.x} {shown.shift.y})" style.--spacing="{shown.spacing}px">
      for placed in shown.people {
        if not placed.is_seated { continue }
        <g
          class="seat"
          class.wisher={wish?.wisher == placed.person}
          class.acting={placed.is_watched}
        >
          <NamePlate placed={placed} drop={6.0} degrees={tilt(shown.sag)}/>
        </g>
      }
    </g>
    <g id="outside"><Inks shown={shown} frame={frame} is_seated={false}/></g>
    // Once the tap-tap has stopped, a stall's freight is in front of the people there.
    for stop in Stop.all {
      if stall_shift(stop, shown.distance) != 0.0 { continue }
      <g class="stall"><Loose shown={shown} carrier={:stall(stop)}/></g>
    }
    for placed in shown.people {
      if placed.is_seated or not frame.shows(placed.pose.lap) { continue }

      // Habits stop mattering once the tap-tap has pulled away.
      if shown.shift.x == 0.0 {
        <NamePlate placed={placed} drop={16.0} degrees={0.0}/>
      }
    }
    <Loose shown={shown} carrier={:air}/>
    if wish is some(wanted) {
      <Star at={shown.star_on(wanted.parcel)}/>
    }
  </svg>
}

view Market(stop: Stop, shown: Picture, frame: Frame) {
  <g transform="translate({frame.stall().x} {frame.stall().y})">
    <Stall stop={stop} height={frame.stall_height()}/>
    if sent_from(stop) is some(piece) and shown.parcel(piece.parcel).carrier == :stall(stop) {
      <Label piece={piece}/>
    }
  </g>
}

view Loose(shown: Picture, carrier: Carrier) {
  <BluePrint parcels={shown.parcels.filter(placed => placed.carrier == carrier)}/>
}

// Those on the bench print behind the bodywork, and everybody else in front of it.
view Inks(shown: Picture, frame: Frame, is_seated: Bool) {
  // Each rider overlaps the one before, and whoever is doing something comes to the front.
  live people = shown.people
    .filter(placed => placed.is_seated == is_seated and frame.shows(placed.pose.lap))
    .sorted_by(placed => (placed.is_watched, placed.pose.lap.x))
  live parcels = shown.parcels_back_to_front()
    .filter(held => @people.any(placed => held.carrier == :person(placed.person)))
  live offset = slip(shown.sag)
  live slipped = "translate({@offset.x.to_fixed(1)} {@offset.y.to_fixed(1)})"

  for placed in @people {
    <PinkPrint person={placed.person} pose={placed.pose} parcels={@parcels} is_seated={is_seated}/>
  }
  if @people.any(placed => placed.person == :baby) { <BabyPrint pose={shown.pose(:baby)}/> }
  <g class="blue-plate" transform={@slipped}><BluePrint parcels={@parcels}/></g>
  <mask id={if is_seated { "pink-inside" } else { "pink-outside" }}>
    for placed in @people {
      <PinkStencil person={placed.person} pose={placed.pose} parcels={@parcels}/>
    }
  </mask>
  <g mask={if is_seated { "url(#pink-inside)" } else { "url(#pink-outside)" }}>
    <g transform={@slipped}><BluePrint parcels={@parcels} is_overlap={true}/></g>
  </g>
}

// Who this is and what their habit is, just below their lap.
view NamePlate(placed: PlacedPerson, drop: F64, degrees: F64) {
  live at = placed.plate.at

  <g class="hanger" transform="translate({@at.x} {@at.y + drop}) rotate({degrees})">
    <rect class="cord" x="-3" y="1" width="6"/>
    <g class="name-plate" style.--row={placed.plate.row}>
      <rect x="-34" width="68" height="38" rx="7"/>
      <text class="role" y="0.95em" textLength={if placed.person.role.size > 8 { "4.1em" }}>
        {placed.person.role}
      </text>
      <text class="habit" y="1em">{placed.person.habit.verb}</text>
    </g>
  </g>
}

// A wish marks the parcel that it's about.
view Star(at: Placement) {
  <path
    class="star"
    transform={at.transform()}
    d="M0 -17 L5 -6 L17 -5 L8 3 L11 15 L0 9 L-11 15 L-8 3 L-17 -5 L-5 -6 Z"
  />
}
