import ./arch
import ./helpers { answer, rolled }
import ./pair { overlap, wall_overlap }
import ./world { ticks_per_second }

test "nothing overlaps at the start" {
  puzzle = all[each(0..all.size)]
  start = puzzle.launch(answer(puzzle))
  bodies = start.bodies + ramp.flood(puzzle.beach_balls)
  for i, body in bodies {
    expect bodies[..i].all(other => overlap(body, other) < 0.0)
    expect start.walls.all(wall => wall_overlap(body, wall) < 0.0)
  }
}

test "no puzzle solves itself" {
  puzzle = all[each(0..all.size)]
  expect rolled(puzzle, puzzle.heads.map(_ => Aim {})).phase == :spilled
}

test "each answer makes an arch, which would go on standing if time ran on" {
  set_time_limit(2m)
  puzzle = all[each(0..all.size)]
  round = rolled(puzzle, answer(puzzle))
  :jammed(chain) = round.phase else panic("{puzzle.title} doesn't jam")
  expect chain.size == puzzle.heads.size

  var later = copy round.world
  for _ in 0..5 * ticks_per_second { later.tick() }
  expect arch.find_arch(later.bodies, later.walls) == chain
  expect later.tally(:beach_ball) == 0
}
