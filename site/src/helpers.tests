import ./aim { Aim }
import ./puzzle { Puzzle }
import ./round { Round }
import ./world { ticks_per_second }

pub fn answer(puzzle: Puzzle) -> List<Aim> { puzzle.heads.map(head => head.answer) }

pub fn aims_of(pushes: [(Int, Int)]) -> List<Aim> {
  pushes.map(((lean, power)) => Aim.clamped(lean, power))
}

pub fn play_out(edit round: Round) {
  for _ in 0..30 * ticks_per_second {
    if not round.is_undecided() { return }
    round.tick()
  }

  panic("the round still has no outcome after half a minute")
}

// The round once its heads have been rolled with these aims, and there's an outcome.
pub fn rolled(puzzle: Puzzle, aims: [Aim]) -> Round {
  var round = Round(puzzle, aims)
  play_out(edit round)
  round
}

// Lets time run on in a copy of a paused round, to show that the pause holds nothing up.
pub fn expect_to_stay_put(round: Round, seconds: Int) {
  var later = copy round.world
  for _ in 0..seconds * ticks_per_second { later.tick() }
  for id, body in round.world.bodies {
    expect later.bodies[id].has_passed == body.has_passed
    if body.kind == :head and not body.has_passed {
      expect later.bodies[id].position.distance_to(body.position) < 0.5
    }
  }
}
