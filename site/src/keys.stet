// The keyboard. The same lists give both the keys that work and the ones that the help shows.
import widgets/shortcuts { Command }
import ./aim { Aim }
import ./design { Piece }
import ./game
import ./play
import ./session { Session }
import ./workshop

pub type PlayCommand = turn(degrees: Int) | push(percent: Int) | next_head | go_on | rebuild | hint

pub const play_commands: List<Command<PlayCommand>> = [
  Command { id: :turn(-1), label: "Turn the head or the cannon left", keys: "left" },
  Command { id: :turn(1), label: "Turn it right", keys: "right" },
  Command { id: :push(1), label: "Push harder", keys: "up" },
  Command { id: :push(-1), label: "Push more gently", keys: "down" },
  Command { id: :next_head, label: "Choose the next head", keys: "n" },
  Command { id: :go_on, label: "Roll, fire or go on", keys: "g" },
  Command { id: :rebuild, label: "Rebuild the arch", keys: "r" },
  Command { id: :hint, label: "Take a hint", keys: "h" },
]

pub type WorkshopCommand = move(x: Int, y: Int) | grow(units: Int) | next_piece | flip | try_it

pub const workshop_commands: List<Command<WorkshopCommand>> = [
  Command { id: :move(-1, 0), label: "Move the piece left", keys: "left" },
  Command { id: :move(1, 0), label: "Move it right", keys: "right" },
  Command { id: :move(0, -1), label: "Move it up", keys: "up" },
  Command { id: :move(0, 1), label: "Move it down", keys: "down" },
  Command { id: :grow(1), label: "Make it larger", keys: "l" },
  Command { id: :grow(-1), label: "Make it smaller", keys: "s" },
  Command { id: :next_piece, label: "Choose the next piece", keys: "n" },
  Command { id: :flip, label: "Flip the draft left to right", keys: "f" },
  Command { id: :try_it, label: "Try it", keys: "g" },
]

var listener = shortcuts.Listener()

pub fn press(event: KeyEvent) {
  if play.session is some(session) {
    press_in_play(event, session)
  } else {
    press_in_workshop(event)
  }
}

fn press_in_workshop(event: KeyEvent) {
  command = @listener.press(event, workshop_commands) else return
  if event.repeat and command is not :move(_, _) | :grow(_) { return }
  piece = workshop.pieces.get(workshop.chosen) else return
  match command {
    :move(x, y) => workshop.alter(Piece { ..piece, x: piece.x + x, y: piece.y + y })
    :grow(units) => workshop.alter(Piece { ..piece, radius: piece.radius + units })
    :next_piece => workshop.choose((workshop.chosen + 1) % workshop.pieces.size)
    :flip => workshop.flip()
    :try_it => game.try_draft()
  }
}

fn press_in_play(event: KeyEvent, session: Session) {
  command = @listener.press(event, play_commands) else return

  // Holding an arrow keeps nudging, but holding G mustn't go on from one step to the next.
  if event.repeat and command is not :turn(_) | :push(_) { return }
  aim = session.aims[session.chosen]
  match command {
    :turn(degrees) if session.is_jammed() => play.change(it => it.swing_to(session.swing + degrees))
    :turn(degrees) => play.change(it => it.set_aim(Aim.clamped(aim.lean + degrees, aim.power)))
    :push(percent) => play.change(it => it.set_aim(Aim.clamped(aim.lean, aim.power + percent)))
    :next_head => play.change(it => it.choose_head((session.chosen + 1) % session.aims.size))
    :go_on => game.go_on()
    :rebuild => play.change(it => it.aim_again())
    :hint => play.change(it => it.hint())
  }
}
