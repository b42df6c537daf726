// The passenger whom the player has picked up.
import ../rules/cast { Person }
import ./game

pub var chosen: Person? = none

// The gap that they're being held over.
pub var gap: Int? = none

pub fn toggle(person: Person) {
  @chosen = if @chosen == person { none } else { person }
  @gap = none
}

pub fn hold_over(place: Int?) { @gap = place }

pub fn put_back() {
  @chosen = none
  @gap = none
}

pub fn seat_at(place: Int) {
  if @chosen is some(person) { game.play(:board(person, place)) }
  put_back()
}
