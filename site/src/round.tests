import ./body { Kind }
import ./helpers { Doorkeeper, aims_of, answer, expect_to_stay_put, low_arch_aims, rolled, shot_at }
import ./puzzle { Head }
import ./puzzles
import ./ramp { Drum }

const first = puzzles.all[0]

test "two heads that arrive together jam, and hold back every beach ball" {
  round = rolled(first, answer(first))
  expect round.phase == :jammed([0, 1])
  expect round.world.count(:beach_ball) == 54 and round.world.tally(:beach_ball) == 0
}

test "heads that arrive one at a time spill, and the flood follows them" {
  var round = rolled(first, [Aim {}, Aim {}])
  expect round.phase == :spilled
  for _ in 0..10 * ticks_per_second { round.tick() }
  expect round.phase == :spilled
  expect round.world.tally(:head) == 2 and round.world.tally(:beach_ball) == 54
}

test "a roll is given up just when the heads that are left are too narrow for the door" {
  // The first puzzle's two heads are 228 wide between them.
  gap = each(227.9, 228.1)
  var round = Round(Puzzle { ..first, door: Door { ..first.door, gap } }, answer(first))
  round.tick()
  expect (round.phase is :spilled) == (gap > 228.0)
}

test "a roll can lose a head and still jam" {
  round = rolled(puzzles.all[6], aims_of([(38, 38), (41, 35), (-76, 24), (-44, 43)]))
  expect round.phase is :jammed(_) and round.world.tally(:head) == 1
}

test "it's a jam even if beach balls got through first, and they're counted" {
  // From the far corners, with no push, the heads are overtaken by the front of the flood.
  heads = [87.0, 713.0].map(x => Head { ..first.heads[0], x })
  round = rolled(Puzzle { ..first, heads }, aims_of([(0, 0), (0, 0)]))
  expect round.phase is :jammed(_)
  expect round.world.bodies.count(body => body.position.y > 745.0) == 7
  expect round.world.tally(:beach_ball) == 7
}

test "heads that stop on anything but the doorposts are stuck, and not jammed" {
  shelf = List.filled_by(20, i => Drum { x: 20.0 + 40.0 * F64(i), y: 400.0, radius: 20.0 })
  round = rolled(Puzzle { ..first, drums: shelf }, [Aim {}, Aim {}])
  expect round.phase == :stuck
  expect_to_stay_put(round, 5)
}

test "a shot at the right spot brings everything through" {
  round = shot_at(first, answer(first), -15)
  expect round.phase == :cleared
  expect Kind.all.map(kind => round.world.tally(kind)) == [2, 54, 1]
}

test "a shot straight into the joint leaves the arch standing" {
  round = shot_at(first, answer(first), 0)
  expect round.phase == :missed and round.world.tally(:head) == 0
  expect_to_stay_put(round, 5)
}

test "a small ball that a low arch turns back before the sill isn't counted, though it wins" {
  round = shot_at(first, low_arch_aims, 2)
  expect round.phase == :cleared
  expect Kind.all.map(kind => round.world.tally(kind)) == [2, 54, 0]
}

// After each of these shots, the heads slip at 1 to 20 units a second for over half a second.
test "a shot isn't a miss if the arch is slowly giving way" {
  (band, finale) = (puzzles.all[6], puzzles.all[7])
  shots = [
    shot_at(band, aims_of([(23, 55), (61, 15), (-67, 14), (-35, 46)]), 1),
    shot_at(finale, aims_of([(60, 34), (71, 24), (-90, 5), (-60, 20), (-61, 30)]), 33),
    shot_at(finale, aims_of([(66, 38), (74, 26), (-90, 0), (-62, 28), (-68, 32)]), -29),
  ]

  expect shots.map(round => round.phase) == [:cleared, :cleared, :cleared]
}

test "an arch that slips and catches again is a miss only once it has caught" {
  round = shot_at(puzzles.all[6], aims_of([(17, 49), (64, 7), (-67, 7), (-29, 52)]), 1)
  expect round.phase is :missed
  expect_to_stay_put(round, 5)
}

test "the cannon fires once, and only at a jam" {
  var early = Round(first, answer(first))
  early.fire(0)
  expect early.phase == :rolling and early.world.count(:small_ball) == 0

  var round = rolled(first, answer(first))
  round.fire(0)
  round.fire(5)
  expect round.world.count(:small_ball) == 1
}

test "with any aims, the tally is the number that have gone between the posts" (
  left: Aim,
  right: Aim,
  swing: Swing,
) {
  set_time_limit(2m)
  var round = Round(Puzzle { ..first, beach_balls: 6 }, [left, right])
  var doorkeeper = Doorkeeper { door: first.door }
  for _ in 0..30 * ticks_per_second {
    round.tick()
    round.fire(swing)
    doorkeeper.watch(round)
    if not round.is_undecided() { break }
  }

  expect not round.is_undecided()
}
