// Getting freight onto the roof, and off the tap-tap. Either way, it goes by the tailgate.
import ./cast { Parcel }
import ./script { Script, ends_at }

// Nobody inside is disturbed.
pub fn send_up(edit script: Script, parcel: Parcel) {
  proved require script.crowd.place(parcel) == :at_its_stall and not script.crowd.bench.is_empty()
  claim never panics
  claim script.crowd.has_moved_only(parcel, :on_the_roof, old script.crowd)

  script.crowd.move_freight(parcel, :on_the_roof)
  script.note(script.crowd.by_the_tailgate(), :sends_up(parcel))
}

pub fn deliver(edit script: Script, parcel: Parcel) {
  proved require script.crowd.place(parcel) == :on_the_roof and not script.crowd.bench.is_empty()
  claim never panics
  claim script.crowd.has_moved_only(parcel, :delivered, old script.crowd)
  claim ends_at(script.beats, script.crowd)

  script.crowd.move_freight(parcel, :delivered)
  script.note(script.crowd.by_the_tailgate(), :calls_down(parcel))
}
