// The passenger whom the player has picked up, by a drag or by a click.
import page
import ../rules/cast { Person }
import ../rules/wishes { Wish }
import ../stage/floor_plan { Frame, gap_aimed_at }
import ../stage/pose { Point, point }
import ./game

// A press that moves fewer pixels than this is a click.
const drag_threshold = 6.0

data Press {
  pointer: Int,
  person: Person,
  lap: Point,
  // Where it landed, in pixels.
  on_screen: Point,
  on_person: Point,
  // Once it's a drag, how far their lap is from the pointer, in the scene's units.
  grip: Point? = none,
}

pub var chosen: Person? = none

// Where their lap is in the scene, while they're being dragged.
pub var carried_to: Point? = none

// The gap that they're being held over.
pub var gap: Int? = none
pub var hinted_gap: Int? = none

var press: Press? = none

// A browser ends a drag with a click, which mustn't pick the passenger up again.
var has_dragged = false

pub fn toggle(person: Person, event: PointerEvent) {
  is_by_keyboard = event.click_count == 0
  if replace(edit @has_dragged, false) and not is_by_keyboard { return }
  was_chosen = @chosen == person
  put_back()
  if not was_chosen { @chosen = person }
}

pub fn grab(person: Person, lap: Point, event: PointerEvent) {
  if event.button != 0 or @press is not none { return }
  @press = Press {
    pointer: event.id,
    person,
    lap,
    on_screen: point(event.client_x, event.client_y),
    on_person: point(event.x, event.y),
  }

  @has_dragged = false
}

pub fn drag(event: PointerEvent, frame: Frame) {
  edit start = @press else return
  moved = point(event.client_x, event.client_y) - start.on_screen
  if event.id != start.pointer { return }
  if @carried_to is none and moved.x.hypot(moved.y) < drag_threshold { return }

  // The scene is measured each time, since the page can scroll during a drag.
  scene = page.rect("#scene") else panic("the scene is always on the page")
  scale = frame.width / scene.width
  pointer =
    point(frame.left, frame.top) + point(event.client_x - scene.x, event.client_y - scene.y) * scale
  grip = start.grip else (start.lap + (point(event.x, event.y) - start.on_person) * scale - pointer)
  start.grip = grip
  lap = pointer + grip
  @has_dragged = true
  if @chosen != start.person { @hinted_gap = none }
  @chosen = start.person
  @carried_to = lap
  @gap = gap_aimed_at(lap, pointer, game.crowd.bench.size)
}

pub fn release(event: PointerEvent) {
  if @press?.pointer != event.id { return }
  @press = none
  if @carried_to is none { return }
  if @gap is some(place) { seat_at(place) } else { put_back() }
}

pub fn cancel(event: PointerEvent) {
  if @press?.pointer == event.id { put_back() }
}

pub fn hold_over(place: Int?) { @gap = place }

// Picks up the right person and shows the right gap, but leaves the move to the player.
pub fn suggest(wish: Wish) {
  put_back()
  :board(newcomer, seat) = wish.hint else return
  @chosen = newcomer
  @gap = seat
  @hinted_gap = seat
}

pub fn put_back() {
  @chosen = none
  @carried_to = none
  @gap = none
  @hinted_gap = none
  @press = none
}

pub fn seat_at(place: Int) {
  if @chosen is some(person) { game.play(:board(person, place)) }
  put_back()
}
