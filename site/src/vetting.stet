// Has a referee play a link's win out, over as many frames as that takes.
import ./referee { Fault, Referee, Winnable }
import ./world { unseen_ticks_per_frame }

pub fn check(fragment: Str) -> Winnable fails Fault {
  var referee = Referee(fragment)
  loop {
    _ = await Window.next_frame()
    for _ in 0..unseen_ticks_per_frame {
      if referee.work() is some(winnable) { return winnable }
    }
  }
}
