// The keyboard. One list gives both the keys that work and the ones that the help shows.
import widgets/shortcuts { Command }
import ./aim { Aim }
import ./game

pub type Order = turn(degrees: Int) | push(percent: Int) | next_head | go_on | rebuild | hint

pub const commands: List<Command<Order>> = [
  Command { id: :turn(-1), label: "Turn the head or the cannon left", keys: "left" },
  Command { id: :turn(1), label: "Turn it right", keys: "right" },
  Command { id: :push(1), label: "Push harder", keys: "up" },
  Command { id: :push(-1), label: "Push more gently", keys: "down" },
  Command { id: :next_head, label: "Choose the next head", keys: "n" },
  Command { id: :go_on, label: "Roll, fire or go on", keys: "g" },
  Command { id: :rebuild, label: "Rebuild the arch", keys: "r" },
  Command { id: :hint, label: "Take a hint", keys: "h" },
]

var listener = shortcuts.Listener()

pub fn press(event: KeyEvent) {
  if game.is_editing { return }
  order = @listener.press(event, commands) else return

  // Holding an arrow keeps nudging, but holding G mustn't go on from one step to the next.
  if event.repeat and order is not :turn(_) | :push(_) { return }
  aim = game.session.aims[game.session.chosen]
  match order {
    :turn(degrees) if game.session.is_jammed() => game.swing_to(game.session.swing + degrees)
    :turn(degrees) => game.set_aim(Aim.clamped(aim.lean + degrees, aim.power))
    :push(percent) => game.set_aim(Aim.clamped(aim.lean, aim.power + percent))
    :next_head => game.choose_head((game.session.chosen + 1) % game.session.aims.size)
    :go_on => game.go_on()
    :rebuild => game.aim_again()
    :hint => game.hint()
  }
}
