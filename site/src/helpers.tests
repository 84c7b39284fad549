import ./aim { Aim }
import ./puzzle { Puzzle }
import ./round { Round }
import ./world { ticks_per_second }

pub fn answer(puzzle: Puzzle) -> List<Aim> { puzzle.heads.map(head => head.answer) }

pub fn play_out(edit round: Round) {
  for _ in 0..30 * ticks_per_second {
    if not round.is_undecided() { return }
    round.tick()
  }

  panic("the round still has no outcome after half a minute")
}

// The round once its heads have been rolled with these aims, and there's an outcome.
pub fn rolled(puzzle: Puzzle, aims: [Aim]) -> Round {
  var round = Round(puzzle, aims)
  play_out(edit round)
  round
}
