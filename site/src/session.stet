// A player's visit to one puzzle: their aims, and the round that those started.
import ./aim { Aim }
import ./puzzle { Puzzle }
import ./round { Round }

pub type Session {
  pub readonly puzzle: Puzzle,
  pub readonly aims: List<Aim>,
  // It's none while the heads are being aimed.
  pub readonly round: Round? = none,
}
  claim @aims.size == @puzzle.heads.size

pub fn Session.new(take puzzle: Puzzle) -> Session {
  aims = puzzle.heads.map(_ => Aim {})
  Session { puzzle, aims }
}

pub fn Session.roll(edit self) {
  if @round is none { @round = Round(@puzzle, @aims) }
}

pub fn Session.aim_again(edit self) { @round = none }

pub fn Session.tick(edit self) {
  if edit @round is some(round) { round.tick() }
}
