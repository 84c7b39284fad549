// Has a referee play a link's win out, over as many frames as that takes.
import ./referee { Fault, Referee, Winnable }

// As many as a hint's search plays, which leaves the rest of a frame for the game.
const ticks_per_frame = 12

pub fn check(fragment: Str) -> Winnable fails Fault {
  var referee = Referee(fragment)
  loop {
    _ = await Window.next_frame()
    for _ in 0..ticks_per_frame {
      if referee.work() is some(winnable) { return winnable }
    }
  }
}
