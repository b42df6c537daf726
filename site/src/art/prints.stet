// The two inks, which make purple where they overlap.
import ../rules/cast { Person }
import ../stage/baby { baby_at }
import ../stage/picture { PlacedParcel }
import ../stage/pose { Pose }
import ./cargo { Cargo }
import ./figure { Figure, Silhouette }
import ./heads { Baby }

// The pink is left blank under a passenger's own armful, as a printer would leave it. So a parcel
// is pure blue in its own place, and purple where it juts over a neighbor or slips out of register.
// The tighter the squeeze, the narrower that blank is.
pub view PinkPrint(person: Person, pose: Pose, parcels: [PlacedParcel], is_seated: Bool) {
  <g class="pink-ink">
    <g data-person={person.name} transform={pose.transform()}>
      <Figure person={person} pose={pose} is_seated={is_seated}/>
    </g>
    <g class="no-ink"><Armful person={person} pose={pose} parcels={parcels}/></g>
  </g>
}

// The baby prints after all the grown-ups, so that no neighbor's arm can hide her.
pub view BabyPrint(pose: Pose) {
  <g class="pink-ink" transform={pose.transform()}>
    <g transform="translate({baby_at(pose).x} {baby_at(pose).y})"><Baby gaze={pose.gaze}/></g>
  </g>
}

// This is white where the pink prints, and black where it's left blank.
pub view PinkStencil(person: Person, pose: Pose, parcels: [PlacedParcel]) {
  <g fill="white" transform={pose.transform()}><Silhouette pose={pose}/></g>
  <g class="black-ink"><Armful person={person} pose={pose} parcels={parcels}/></g>
}

view Armful(person: Person, pose: Pose, parcels: [PlacedParcel]) {
  live narrowing = (1.0 - 0.18 * pose.squeeze).to_fixed(2)

  for placed in parcels {
    if placed.carrier != :person(person) { continue }
    <g transform="{placed.placement.transform()} scale({@narrowing} 1)">
      <Cargo parcel={placed.parcel}/>
    </g>
  }
}

// Each parcel has a margin of bare paper, which sets its outline off from whatever is behind it.
// The overlap is the same again in purple, to be printed through the pink's stencil.
pub view BluePrint(parcels: [PlacedParcel], is_overlap: Bool = false) {
  <g class={if is_overlap { "purple-ink" } else { "blue-ink" }}>
    for placed in parcels {
      transform = placed.placement.transform()
      <g class="no-ink margin" transform={transform}><Cargo parcel={placed.parcel}/></g>
      <g data-parcel={if not is_overlap { placed.parcel.name }} transform={transform}>
        <Cargo parcel={placed.parcel}/>
      </g>
    }
  </g>
}
