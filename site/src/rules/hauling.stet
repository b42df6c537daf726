// Getting freight onto the roof, and off the tap-tap. Either way, it goes by the tailgate.
import ./cast { Parcel }
import ./freight { Freight }
import ./script { Deed, Script, ends_at }

// Nobody inside is disturbed.
pub fn send_up(edit script: Script, parcel: Parcel) {
  proved require script.crowd.place(parcel) == :at_its_stall and not script.crowd.bench.is_empty()
  claim never panics
  claim script.crowd.has_moved_only(parcel, :on_the_roof, old script.crowd)

  script.crowd.move_freight(parcel, :on_the_roof)
  script.note(script.crowd.by_the_tailgate(), :sends_up(parcel))
}

// While there are more parcels inside than laps and heads, the newest freight inside goes up.
pub fn make_room(edit script: Script) {
  for piece in reverse Freight.all {
    if not script.crowd.is_inside(piece.parcel) or not script.crowd.is_overfull() { continue }
    pass_to_the_tailgate(edit script, piece.parcel)
    script.crowd.move_freight(piece.parcel, :on_the_roof)
    script.note(script.crowd.by_the_tailgate(), :lifts(piece.parcel))
  }
}

pub fn deliver(edit script: Script, piece: Freight) {
  proved require script.crowd.place(piece.parcel) is :held(_) | :on_the_roof
  proved require not script.crowd.bench.is_empty()
  claim never panics
  claim script.crowd.has_moved_only(piece.parcel, :delivered, old script.crowd)
  claim ends_at(script.beats, script.crowd)

  is_inside = script.crowd.is_inside(piece.parcel)
  if is_inside { pass_to_the_tailgate(edit script, piece.parcel) }
  script.crowd.move_freight(piece.parcel, :delivered)
  deed: Deed = if is_inside { :hands_down(piece.parcel) } else { :calls_down(piece.parcel) }
  script.note(script.crowd.by_the_tailgate(), deed)
}

fn pass_to_the_tailgate(edit script: Script, parcel: Parcel) {
  proved require script.crowd.is_inside(parcel)

  holder = script.crowd.holder(parcel) else panic("what's inside is held")
  script.relay([parcel], holder, script.crowd.by_the_tailgate())
}
