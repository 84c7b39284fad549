// What a drag does in play: it aims a head, or points the cannon. A spot is in the picture.
import ./aim { Aim }
import ./cannon { Swing }
import ./head_handle { HeadHandle, arrow_aim, head_handle_at }
import ./play
import ./session { Session }
import ./vector { Vector }

// `before` is what to go back to if the browser cancels the drag.
type Held = head(handle: HeadHandle, before: Aim) | cannon(before: Swing)

// What the latest press took hold of.
var held: Held? = none

fn on_ramp(session: Session, spot: Vector) -> Vector {
  play.camera.to_world(session.puzzle.door, spot)
}

fn thing_at(spot: Vector) -> Held? {
  session = try play.session
  if session.is_jammed() { return :cannon(session.swing) }
  if session.round is not none { return none }
  handle = try head_handle_at(session, on_ramp(session, spot))
  :head(handle, session.aims[handle.head])
}

pub fn can_begin(spot: Vector) -> Bool { thing_at(spot) is not none }

// There's nothing to choose at a jam, so even a tap points the cannon.
pub fn begins_at_once() -> Bool { play.session?.phase() is some(:jammed(_)) }

pub fn begin(spot: Vector) {
  @held = thing_at(spot)
  if @held is some(:head(handle, _)) {
    play.change(it => it.choose_head(handle.head))
    if handle.grip is :outline(_) { play.change(it => it.hold_outline()) }
  }
}

// A drag stops if another head has been chosen by some other means.
pub fn is_on() -> Bool {
  match @held {
    some(:head(handle, _)) => handle.head == play.session?.chosen
    some(:cannon(_)) => true
    none => false
  }
}

pub fn move_to(spot: Vector) {
  thing = copy @held else return
  play.change(it => follow(edit it, thing, on_ramp(it, spot)))
}

fn follow(edit session: Session, thing: Held, point: Vector) {
  match thing {
    :head(handle, _) => match handle.grip {
      :arrow => {
        if arrow_aim(session.puzzle.heads[handle.head], point) is some(aim) { session.set_aim(aim) }
      }
      :outline(offset) => session.drag_outline(point + offset)
    }
    :cannon(_) => session.swing_to(cannon.degrees_toward(session.puzzle.door, point))
  }
}

pub fn undo() {
  match @held {
    some(:head(_, before)) => play.change(it => it.set_aim(before))
    some(:cannon(before)) => play.change(it => it.swing_to(before))
    none => {}
  }
}
