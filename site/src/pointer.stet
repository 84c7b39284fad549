// Dragging on the ramp, with a mouse or a finger.
import ./aim { Aim }
import ./cannon { Swing }
import ./game
import ./head_handle { HeadHandle, arrow_aim, head_handle_at }
import ./piece_handle { PieceHandle, piece_handle_at }
import ./place { Place }
import ./play
import ./vector { Vector }
import ./workshop
import ./world

// `before` is what to go back to if the browser cancels the drag.
type Held =
  | head(handle: HeadHandle, before: Aim)
  | barrel(before: Swing)
  | piece(handle: PieceHandle, flips: Int)

// `tap_at` is where on the screen the press began, for as long as it may be only a tap.
data Drag { pointer: Int, place: Place, held: Held, tap_at: Vector? }

var drag: Drag? = none
pub var can_grab = false

fn on_screen(event: PointerEvent) -> Vector { Vector { x: event.x, y: event.y } }

fn position(event: PointerEvent) -> Vector {
  in_picture = on_screen(event) * (world.width / event.width)
  play.camera.to_world(play.session?.puzzle.door else return in_picture, in_picture)
}

fn thing_under(event: PointerEvent) -> Held? {
  session = play.session else return :piece(
    try piece_handle_at(workshop.pieces, workshop.chosen, position(event)),
    workshop.flips,
  )

  if session.is_jammed() { return :barrel(session.swing) }
  if session.round is not none { return none }
  handle = try head_handle_at(session, position(event))
  :head(handle, session.aims[handle.head])
}

// A drag is over if the player has since left, flipped the draft, or chosen another head or piece
// by some other means.
fn held_by(event: PointerEvent) -> Held? {
  current = try @drag
  if current.pointer != event.id or current.place != game.place { return none }
  if current.held is :piece(handle, flips) {
    if flips != workshop.flips or not workshop.is_chosen(handle.index, handle.piece.who) {
      return none
    }
  }

  if current.held is :head(handle, _) and handle.head != play.session?.chosen { return none }
  current.held
}

// A second finger is ignored until the first has let go.
pub fn press(event: PointerEvent) {
  if event.button != 0 or (@drag is some(drag) and drag.pointer != event.id) { return }
  @drag = none
  held = thing_under(event) else return
  @drag = Drag { pointer: event.id, place: game.place, held, tap_at: on_screen(event) }
  match held {
    :head(handle, _) => {
      play.change(it => it.choose_head(handle.head))
      if handle.grip is :outline(_) { play.change(it => it.hold_outline()) }
    }
    :barrel(_) => move(event)
    :piece(handle, _) => workshop.choose(handle.index)
  }
}

// A tap chooses a head and keeps its aim, though it may slip by this many pixels.
fn is_only_a_tap(event: PointerEvent) -> Bool {
  slip = if event.touch or event.pen { 8.0 } else { 4.0 }
  @drag?.tap_at is some(start) and start.distance_to(on_screen(event)) < slip
}

pub fn move(event: PointerEvent) {
  @can_grab = thing_under(event) is not none
  held = held_by(event) else return
  if held is not :barrel(_) and is_only_a_tap(event) { return }
  if edit @drag is some(drag) { drag.tap_at = none }
  spot = position(event)
  match held {
    :head(handle, _) => {
      head = play.session?.puzzle.heads[handle.head] else return
      match handle.grip {
        :arrow => if arrow_aim(head, spot) is some(aim) { play.change(it => it.set_aim(aim)) }
        :outline(offset) => play.change(it => it.drag_outline(spot + offset))
      }
    }
    :barrel(_) => play.change(it => it.swing_to(cannon.degrees_toward(it.puzzle.door, spot)))
    :piece(handle, _) => workshop.alter(handle.dragged_to(spot))
  }
}

pub fn release(event: PointerEvent) {
  if @drag?.pointer == event.id { @drag = none }
}

pub fn cancel(event: PointerEvent) {
  match held_by(event) {
    some(:head(_, before)) => play.change(it => it.set_aim(before))
    some(:barrel(before)) => play.change(it => it.swing_to(before))
    some(:piece(handle, _)) => workshop.alter(handle.piece)
    none => {}
  }

  release(event)
}
