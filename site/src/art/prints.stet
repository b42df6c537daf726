// The two inks, which multiply into purple where they overlap.
import ../rules/cast { Person }
import ../stage/picture { PlacedParcel }
import ../stage/pose { Pose }
import ./cargo { Cargo }
import ./figure { Figure }

// The pink is left blank under a passenger's own armful, as a printer would leave it. So a parcel
// is pure blue in its own place, and purple where it juts over a neighbor or slips out of register.
// The tighter the squeeze, the more of the pink shows through.
pub view PinkPrint(person: Person, pose: Pose, parcels: [PlacedParcel], is_seated: Bool) {
  <g class="pink-ink">
    <g data-person={person.name} transform={pose.transform()}>
      <Figure person={person} pose={pose} is_seated={is_seated}/>
    </g>
    for placed in parcels {
      if placed.carrier != :person(person) { continue }
      <g
        class="no-ink"
        opacity={(1.0 - 0.7 * pose.squeeze).round_to(2)}
        transform={placed.placement.transform()}
      >
        <Cargo parcel={placed.parcel}/>
      </g>
    }
  </g>
}

pub view BluePrint(parcels: [PlacedParcel]) {
  <g class="blue-ink overprint">
    for placed in parcels {
      <g data-parcel={placed.parcel.name} transform={placed.placement.transform()}>
        <Cargo parcel={placed.parcel}/>
      </g>
    }
  </g>
}

// Freight that nobody holds is printed on a patch of bare paper, whatever is behind it.
pub view LoosePrint(parcels: [PlacedParcel]) {
  for placed in parcels {
    <g class="no-ink patch" transform={placed.placement.transform()}>
      <Cargo parcel={placed.parcel}/>
    </g>
  }
  <BluePrint parcels={parcels}/>
}
