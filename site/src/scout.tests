import random
import ./helpers { answer }
import ./puzzles

const band = puzzles.all[6]

fn spot_of(puzzle: Puzzle, take aims: List<Aim>, head: Int, aim: Aim) -> Vector {
  aims[head] = aim
  Forecast(puzzle, aims).outlines[head].position
}

// The aim after a drag in a straight line. So that it's smooth, no move may try over 25 aims.
fn dragged(puzzle: Puzzle, aims: [Aim], head: Int, goal: Vector, moves: Int) -> Aim {
  start = Forecast(puzzle, aims).outlines[head].position
  var scout = Scout(puzzle, aims, head), aim = aims[head]
  for move in 1..=moves {
    tried = scout.trials.size
    aim = scout.aim_for(start + (goal - start) * (F64(move) / F64(moves)), aim)
    expect scout.trials.size - tried <= 25
  }

  aim
}

test "the posts behind the drums are reached, however many moves the drag takes" {
  set_time_limit(3m)
  (aims, head, spot) = each(
    (band.heads.map(_ => Aim {}), 0, Vector { x: 260.0, y: 580.0 }),
    (answer(band), 0, Vector { x: 259.0, y: 588.0 }),
    (answer(band), 3, Vector { x: 530.0, y: 570.0 }),
  )

  // A pointer can be a pixel off.
  var rng = random.new(1)
  for moves in 1..=40 {
    aim = dragged(band, aims, head, spot + Vector.leaning(360.0 * rng.float()) * 2.0, moves)
    expect spot_of(band, aims, head, aim).distance_to(spot) <= 15.0
  }
}

test "of the spots that some aim reaches, a steady drag gets to at least nine in ten" {
  set_time_limit(3m)
  puzzle = puzzles.all[each(5, 6)]
  var rng = random.new(1), reached = 0
  for _ in 0..100 {
    aims = if rng.below(2) == 0 { answer(puzzle) } else { puzzle.heads.map(_ => Aim {}) }
    head = rng.below(aims.size)
    goal = spot_of(puzzle, aims, head, Aim.clamped(rng.between(-90, 90), rng.between(0, 100)))
    aim = dragged(puzzle, aims, head, goal, 20)
    if spot_of(puzzle, aims, head, aim).distance_to(goal) <= 15.0 { reached += 1 }
  }

  expect reached >= 90
}

test "a nudge keeps a head on its route" {
  goal = Vector { x: 259.0, y: 588.0 }
  aim = dragged(band, answer(band), 0, goal, each(1, 5))
  expect (aim.lean - 24).abs() <= 10 and (aim.power - 55).abs() <= 10
}

test "dragging an outline away and back again restores a hint's aim" {
  head = each(0..band.heads.size)
  hinted = answer(band)[head]
  var scout = Scout(band, answer(band), head)
  away = scout.aim_for(Vector { x: 390.0, y: 720.0 }, hinted)
  expect away != hinted
  expect scout.aim_for(spot_of(band, answer(band), head, hinted), away) == hinted
}
