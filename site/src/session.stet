// A player's visit to one puzzle: their aims, and the round that those started.
import ./forecast { Forecast }
import ./aim { Aim }
import ./puzzle { Puzzle }
import ./round { Round }

pub type Session {
  pub readonly puzzle: Puzzle,
  pub readonly aims: List<Aim>,
  pub readonly forecast: Forecast,
  // The head that the sliders and the keys aim.
  pub readonly chosen: Int = 0,
  // It's none while the heads are being aimed.
  pub readonly round: Round? = none,
}
  claim @aims.size == @puzzle.heads.size

pub fn Session.new(take puzzle: Puzzle) -> Session {
  aims = puzzle.heads.map(_ => Aim {})
  Session { forecast: Forecast(puzzle, aims), puzzle, aims }
}

pub fn Session.choose_head(edit self, head: Int) {
  if 0 <= head < @aims.size { @chosen = head }
}

// Aims the chosen head, unless the heads have already gone.
pub fn Session.set_aim(edit self, aim: Aim) {
  if @round is not none or @aims[@chosen] == aim { return }
  @aims[@chosen] = aim
  @forecast = Forecast(@puzzle, @aims)
}

pub fn Session.roll(edit self) {
  if @round is none { @round = Round(@puzzle, @aims) }
}

pub fn Session.aim_again(edit self) { @round = none }

pub fn Session.tick(edit self) {
  if edit @round is some(round) { round.tick() }
}
