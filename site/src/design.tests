import random
import ./attempt { Attempt }
import ./body
import ./cannon
import ./helpers { Doorkeeper, answer, expect_to_stay_put, largest, largest_aims, shot_at }
import ./limits { broken_limit }
import ./pair { wall_overlap }
import ./puzzles
import ./round { Round }
import ./session { Session }
import ./world { ticks_per_second }

fn tallies(round: Round) -> (Int, Int) {
  (round.world.tally(:head), round.world.tally(:beach_ball))
}

test "a copy of one of the eight is that very puzzle, but brings no answer" {
  original = puzzles.all[each(0..puzzles.all.size)]
  made = Design.copy_of(original).puzzle(Map())
  heads = original.heads.map(head => Head { ..head, answer: none })
  expect made == Puzzle { ..original, heads, advice: made.advice }
  expect not Session(made, Attempt(made)).can_hint()
}

test "a layout is the same puzzle whatever order its pieces were added in" (seed: u32) {
  var shuffled = copy largest, rng = random.new(seed)
  rng.shuffle(edit shuffled.layout.pieces)
  expect shuffled.puzzle(Map()) == largest.puzzle(Map())
}

test "the largest puzzle jams, and a shot clears it" {
  round = shot_at(largest.puzzle(Map()), largest_aims, -15)
  expect broken_limit(largest) is none
  expect round.phase is :cleared and tallies(round) == (6, 135)
}

test "a beach ball that stays behind a drum makes a miss" {
  var design = Design.copy_of(puzzles.all[0])
  design.layout.pieces.push(Piece { x: 40, y: 360, radius: 20 })
  round = shot_at(design.puzzle(Map()), answer(puzzles.all[0]), -15)
  expect round.phase is :missed and tallies(round) == (2, 53)
}

test "no piece that's within the limits starts out touching a wall" {
  (door, gap, radius) = (each(280, 400, 520), each(150, 340), each(20, 35, 70))
  walls = ramp.walls(Door { x: F64(door), gap: F64(gap) }, [])
  for x in 20 + radius..=780 - radius {
    for y in [150 + radius, 380 - radius] {
      piece = body.Body(:head, F64(radius), Piece { x, y, radius }.place())
      expect walls.all(wall => wall_overlap(piece, wall) < 0.0)
    }
  }
}

// It has up to nine pieces, wherever they fit.
fn any_design(edit rng: random.Rng) -> Design {
  var design = Design.copy_of(puzzles.all[rng.below(puzzles.all.size)])
  for _ in 0..40 {
    var next = copy design
    next.layout.door = rng.between(280, 520)
    next.layout.gap = rng.between(150, 340)
    next.layout.beach_balls = rng.between(27, 135)
    if rng.below(2) == 0 {
      _ = next.layout.pieces.remove(rng.below(next.layout.pieces.size))
    }

    who = Character.all.get(rng.below(12))
    (x, y, radius) = (rng.between(40, 760), rng.between(170, 360), rng.between(20, 70))
    next.layout.pieces.push(Piece { who, x, y, radius })
    if broken_limit(next) is none { design = next }
  }

  design
}

test "a made puzzle settles, stays put, and lets nothing by except between the posts" {
  set_time_limit(5m)
  var rng = random.new(each(0..24))
  puzzle = any_design(edit rng).puzzle(Map())
  aims = puzzle.heads.map(_ => Aim.clamped(rng.between(-90, 90), rng.between(0, 100)))
  var round = Round(puzzle, aims), doorkeeper = Doorkeeper { door: puzzle.door }
  for _ in 0..30 * ticks_per_second {
    round.tick()
    if round.phase is :stuck | :jammed(_) { expect_to_stay_put(round, 5) }
    round.fire(cannon.nearest_swing(puzzle.door, rng.between(-30, 30)))
    doorkeeper.watch(round)
    if round.phase is :stuck | :missed | :cleared { break }
  }

  expect not round.is_undecided()
}
