// Follows a mouse or a finger on the ramp, and tells a tap from a drag. What's taken hold of is up
// to the side that's open: play_drag.stet or workshop_drag.stet.
import ./game
import ./place { Place }
import ./play_drag
import ./vector { Vector }
import ./workshop_drag
import ./world

// `tap_at` is where on the screen the press began, for as long as it may be only a tap.
data Press { pointer: Int, place: Place, tap_at: Vector? }

var current: Press? = none
pub var can_grab = false

fn on_screen(event: PointerEvent) -> Vector { Vector { x: event.x, y: event.y } }
fn in_picture(event: PointerEvent) -> Vector { on_screen(event) * (world.width / event.width) }

fn is_over_something(event: PointerEvent) -> Bool {
  spot = in_picture(event)
  if game.is_editing { workshop_drag.can_begin(spot) } else { play_drag.can_begin(spot) }
}

// A drag is over if the player has since gone to another place.
fn is_dragging(event: PointerEvent) -> Bool {
  began = @current else return false
  if began.pointer != event.id or began.place != game.place { return false }
  if game.is_editing { workshop_drag.is_on() } else { play_drag.is_on() }
}

// A second finger is ignored until the first has let go.
pub fn press(event: PointerEvent) {
  if event.button != 0 or (@current is some(first) and first.pointer != event.id) { return }
  @current = none
  if not is_over_something(event) { return }
  spot = in_picture(event)
  if game.is_editing { workshop_drag.begin(spot) } else { play_drag.begin(spot) }

  may_be_tap = not play_drag.begins_at_once()
  tap_at = if may_be_tap { some(on_screen(event)) } else { none }
  @current = Press { pointer: event.id, place: game.place, tap_at }
  if not may_be_tap { move(event) }
}

// A tap only chooses a head or a piece, though it may slip by this many pixels.
fn is_only_a_tap(event: PointerEvent) -> Bool {
  slip = if event.touch or event.pen { 8.0 } else { 4.0 }
  @current?.tap_at is some(start) and start.distance_to(on_screen(event)) < slip
}

pub fn move(event: PointerEvent) {
  @can_grab = is_over_something(event)
  if not is_dragging(event) or is_only_a_tap(event) { return }
  if edit @current is some(began) { began.tap_at = none }
  spot = in_picture(event)
  if game.is_editing { workshop_drag.move_to(spot) } else { play_drag.move_to(spot) }
}

pub fn release(event: PointerEvent) {
  if @current?.pointer == event.id { @current = none }
}

pub fn cancel(event: PointerEvent) {
  if is_dragging(event) {
    if game.is_editing { workshop_drag.undo() } else { play_drag.undo() }
  }

  release(event)
}
