import ./body { Kind }
import ./helpers { answer, play_out, rolled }
import ./puzzle { Puzzle }
import ./puzzles
import ./ramp { Door }

fn search(arch: Round) -> Finding {
  var spotter = Spotter(arch)
  while spotter.finding is :searching { spotter.work() }
  spotter.finding
}

test "every puzzle can be finished with the shot that the spotter finds" {
  set_time_limit(3m)
  puzzle = puzzles.all[each(0..puzzles.all.size)]
  var round = rolled(puzzle, answer(puzzle))
  :found(swing) = search(round) else panic("no shot frees {puzzle.title}")
  round.fire(swing)
  play_out(edit round)
  expect round.phase is :cleared
  expect Kind.all.map(kind => round.world.tally(kind)) == [puzzle.heads.size, puzzle.beach_balls, 1]
}

test "the search is hopeless for a head that's wider than the door, once every swing is tried" {
  first = puzzles.all[0]
  door = Door { x: 400.0, gap: 90.0 }
  puzzle = Puzzle { ..first, door, heads: [first.heads[0]], beach_balls: 1 }
  arch = rolled(puzzle, answer(puzzle))
  expect arch.phase == :jammed([0])

  var spotter = Spotter(arch), tried = Set<Int>()
  while spotter.finding is :searching {
    spotter.work()
    if spotter.trial is some(trial) { tried.add(trial.swing) }
  }

  expect spotter.finding is :hopeless
  for degrees in -90..=90 { expect tried.has(cannon.nearest_swing(door, degrees)) }
}
