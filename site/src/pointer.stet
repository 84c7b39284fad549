// Dragging on the ramp, with a mouse or a finger.
import ./aim { Aim }
import ./game
import ./handle { Handle, handle_at }
import ./vector { Vector }
import ./world

// `before` is the aim to go back to if the browser cancels the drag.
data Drag { pointer: Int, handle: Handle, before: Aim }

var drag: Drag? = none
pub var can_grab = false

fn position(event: PointerEvent) -> Vector {
  Vector { x: event.x, y: event.y } * (world.width / event.width)
}

fn handle_under(event: PointerEvent) -> Handle? {
  if game.session.round is none { handle_at(game.session, position(event)) } else { none }
}

// A second finger is ignored until the first has let go.
pub fn press(event: PointerEvent) {
  if event.button != 0 or (@drag is some(drag) and drag.pointer != event.id) { return }
  @drag = none
  handle = handle_under(event) else return
  game.choose_head(handle.head)
  @drag = Drag { pointer: event.id, handle, before: game.session.aims[handle.head] }
}

// The drag that this event belongs to, unless the player has since chosen another head.
fn drag_of(event: PointerEvent) -> Drag? {
  current = try @drag
  if current.pointer == event.id and current.handle.head == game.session.chosen {
    current
  } else {
    none
  }
}

pub fn move(event: PointerEvent) {
  @can_grab = handle_under(event) is not none
  current = drag_of(event) else return
  head = game.session.puzzle.heads[current.handle.head]
  if current.handle.grip.aim_for(head, position(event)) is some(aim) { game.set_aim(aim) }
}

pub fn release(event: PointerEvent) {
  if @drag?.pointer == event.id { @drag = none }
}

pub fn cancel(event: PointerEvent) {
  if drag_of(event) is some(current) { game.set_aim(current.before) }
  release(event)
}
