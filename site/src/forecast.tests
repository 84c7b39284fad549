import ./puzzles
import ./round { Round }

test "the outlines are just where the heads really go, even if they collide" (
  left: Aim,
  right: Aim,
) {
  puzzle = Puzzle { ..puzzles.all[0], beach_balls: 1 }
  var round = Round(puzzle, [left, right])
  for _ in 0..gate_ticks { round.tick() }
  expect Forecast(puzzle, [left, right]).outlines == round.world.bodies
  expect round.penned.size == 1
  round.tick()
  expect round.penned.is_empty()
}

test "a head that's aimed to reach a point gets within a few units of it" {
  puzzle = puzzles.all[0]
  goal = Vector { x: each(330.0, 400.0, 460.0), y: each(500.0, 560.0) }
  aims = [aim_to_reach(puzzle.heads[0].start(), goal), Aim { lean: 90, power: 100 }]
  expect Forecast(puzzle, aims).outlines[0].position.distance_to(goal) < 4.0
}
