// The newcomer or the freight that the player has picked up, by a drag or by a click. game.stet
// empties the hand whenever the ride changes.
import page
import ../rules/cast { Parcel, Person }
import ../rules/ride { Move }
import ../rules/wishes { Wish }
import ../stage/floor_plan { Frame, gap_aimed_at, seat_aimed_at }
import ../stage/geometry { Point, point }
import ./clicks { is_by_keyboard }

// A press that moves fewer pixels than this is a click.
const drag_threshold = 6.0

pub type Pick = newcomer(Person) | freight(Parcel)

data Press {
  pointer: Int,
  pick: Pick,
  // A newcomer's lap, or the foot of the freight.
  anchor: Point,
  // Where it landed, in pixels.
  on_screen: Point,
  on_pick: Point,
  // Once it's a drag, how far the anchor is from the pointer, in the scene's units.
  grip: Point? = none,
}

pub var chosen: Pick? = none

// Where its anchor is in the scene, while it's being dragged.
pub var carried_to: Point? = none

// The move that letting go would make.
pub var aim: Move? = none
pub var hint: Move? = none

pub live gap: Int? = if @aim is some(:board(_, seat)) { seat } else { none }
pub live rider: Person? = if @aim is some(:load(_, taker)) { taker } else { none }

var press: Press? = none

// A browser ends a drag with a click, which mustn't pick anything up again.
var has_dragged = false

pub fn toggle(pick: Pick, event: PointerEvent) {
  if replace(edit @has_dragged, false) and not is_by_keyboard(event) { return }
  was_chosen = @chosen == pick
  put_back()
  if not was_chosen { @chosen = pick }
}

pub fn grab(pick: Pick, anchor: Point, event: PointerEvent) {
  if event.button != 0 or @press is not none { return }
  @press = Press {
    pointer: event.id,
    pick,
    anchor,
    on_screen: point(event.client_x, event.client_y),
    on_pick: point(event.x, event.y),
  }

  @has_dragged = false
}

pub fn drag(event: PointerEvent, frame: Frame, bench: [Person]) {
  edit start = @press else return
  moved = point(event.client_x, event.client_y) - start.on_screen
  if event.id != start.pointer { return }
  if @carried_to is none and moved.x.hypot(moved.y) < drag_threshold { return }

  // The scene is measured each time, since the page can scroll during a drag.
  scene = page.rect("#scene") else panic("the scene is always on the page")
  scale = frame.width / scene.width
  pointer =
    point(frame.left, frame.top) + point(event.client_x - scene.x, event.client_y - scene.y) * scale
  grip =
    start.grip else (start.anchor + (point(event.x, event.y) - start.on_pick) * scale - pointer)
  start.grip = grip
  anchor = pointer + grip
  @has_dragged = true
  if @chosen != start.pick { @hint = none }
  @chosen = start.pick
  @carried_to = anchor
  @aim = aimed_at(start.pick, anchor, pointer, bench)
}

fn aimed_at(pick: Pick, anchor: Point, pointer: Point, bench: [Person]) -> Move? {
  match pick {
    :newcomer(person) => :board(person, try gap_aimed_at(anchor, pointer, bench.size))
    :freight(parcel) => :load(parcel, bench[try seat_aimed_at(anchor, pointer, bench.size)])
  }
}

// Returns the move to make, if this ends a drag over the bench.
pub fn release(event: PointerEvent) -> Move? {
  if @press?.pointer != event.id { return none }
  @press = none
  if @carried_to is none { return none }
  move = @aim
  put_back()
  move
}

pub fn cancel(event: PointerEvent) {
  if @press?.pointer == event.id { put_back() }
}

pub fn hold_over(move: Move?) { @aim = move }

// Picks up the right person or piece and shows where it goes, but leaves the move to the player.
pub fn suggest(wish: Wish) {
  put_back()
  @chosen = match wish.hint {
    :board(person, _) => :newcomer(person)
    :load(parcel, _) => :freight(parcel)
    :drive | :let_out => panic("only a boarding or a loading grants a wish")
  }

  @aim = wish.hint
  @hint = wish.hint
}

pub fn put_back() {
  @chosen = none
  @carried_to = none
  @aim = none
  @hint = none
  @press = none
}
