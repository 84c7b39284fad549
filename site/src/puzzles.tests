import random
import ./arch
import ./body { sill_y }
import ./cannon
import ./helpers { Doorkeeper, answer, expect_to_stay_put, play_out, rolled }
import ./pair { overlap, wall_overlap }
import ./round { Round }
import ./world { World, ticks_per_second }

test "nothing overlaps at the start" {
  puzzle = all[each(0..all.size)]
  start = puzzle.launch(answer(puzzle))
  bodies = start.bodies + ramp.flood(puzzle.beach_balls)
  for i, body in bodies {
    expect bodies[..i].all(other => overlap(body, other) < 0.0)
    expect start.walls.all(wall => wall_overlap(body, wall) < 0.0)
  }
}

test "the doorposts are the two walls that end at the door, and are as far apart as it says" {
  puzzle = all[each(0..all.size)]
  door = puzzle.door
  walls = puzzle.launch(answer(puzzle)).walls
  [left, right] = walls.filter(wall => wall.part is :left_post | :right_post)
    else panic("{puzzle.title} doesn't have two posts")
  expect left.part == :left_post and right.part == :right_post
  expect left.to.x + left.radius == door.x - door.gap / 2.0
  expect right.to.x - right.radius == door.x + door.gap / 2.0
  expect walls.filter(wall => wall.to.y >= 700.0) == [left, right]
}

test "at any swing, the small ball is counted once, as it goes between the posts" {
  puzzle = all[each(0..all.size)]
  for degrees in -60..=60 {
    ball = cannon.small_ball(puzzle.door, cannon.nearest_swing(puzzle.door, degrees))
    var scene = World(puzzle.launch(answer(puzzle)).walls, [ball])
    while scene.bodies[0].position.y >= sill_y {
      expect scene.tally(:small_ball) == 0 and scene.bodies[0].velocity.y < 0.0
      scene.tick()
    }

    expect (scene.bodies[0].position.x - puzzle.door.x).abs() < puzzle.door.gap / 2.0
    for _ in 0..5 * ticks_per_second {
      expect scene.tally(:small_ball) == 1
      scene.tick()
    }
  }
}

test "no puzzle solves itself" {
  puzzle = all[each(0..all.size)]
  expect rolled(puzzle, puzzle.heads.map(_ => Aim {})).phase == :spilled
}

test "each answer makes an arch, which would go on standing if time ran on" {
  set_time_limit(2m)
  puzzle = all[each(0..all.size)]
  round = rolled(puzzle, answer(puzzle))
  :jammed(chain) = round.phase else panic("{puzzle.title} doesn't jam")
  expect chain.size == puzzle.heads.size

  var later = copy round.world
  for _ in 0..5 * ticks_per_second { later.tick() }
  expect arch.find_arch(later.bodies, later.walls) == chain
  expect later.tally(:beach_ball) == 0
}

test "each answer jams, and a straight shot ends, at the very tick that it always has" {
  number = each(0..all.size)
  var round = rolled(all[number], answer(all[number]))
  expect round.ticks == [380, 309, 298, 388, 344, 361, 329, 305][number]
  round.fire(0)
  play_out(edit round)
  expect round.ticks == [516, 594, 544, 731, 526, 676, 676, 599][number]
}

// The puzzle's answer, with each lean and each power off by as much as `spread`.
fn stray_aims(puzzle: Puzzle, spread: Int, edit rng: random.Rng) -> List<Aim> {
  var aims = answer(puzzle)
  for edit aim in aims {
    lean = aim.lean + rng.between(-spread, spread)
    aim = Aim.clamped(lean, aim.power + rng.between(-spread, spread))
  }

  aims
}

fn stray_arch(puzzle: Puzzle, spread: Int, edit rng: random.Rng) -> Round {
  for _ in 0..200 {
    round = rolled(puzzle, stray_aims(puzzle, spread, edit rng))
    if round.phase is :jammed(_) { return round }
  }

  panic("no stray aims jam {puzzle.title}")
}

test "an arch from other aims would go on standing too, before a shot and after a miss" {
  set_time_limit(5m)
  number = each(0..all.size)
  puzzle = all[number]
  widest = cannon.widest_swing(puzzle.door)
  var rng = random.new(u32(number)), misses = 0
  for spread in [2, 4, 6, 9, 12, 16] {
    jam = stray_arch(puzzle, spread, edit rng)
    expect_to_stay_put(jam, 5)
    for _ in 0..2 {
      var shot = copy jam
      shot.fire(cannon.nearest_swing(puzzle.door, rng.between(-widest, widest)))
      play_out(edit shot)
      if shot.phase is :cleared { continue }
      expect shot.phase is :missed
      expect_to_stay_put(shot, 5)
      misses += 1
    }
  }

  expect misses > 0
}

test "however a puzzle is played, nothing gets past the sill except between the posts" {
  set_time_limit(3m)
  puzzle = all[each(0..all.size)]
  var rng = random.new(each(0..5))
  var round = Round(puzzle, stray_aims(puzzle, 15, edit rng))
  swing = cannon.nearest_swing(puzzle.door, rng.between(-30, 30))
  var doorkeeper = Doorkeeper { door: puzzle.door }
  for _ in 0..25 * ticks_per_second {
    round.tick()
    round.fire(swing)
    doorkeeper.watch(round)
  }

  expect not round.is_undecided()
  if round.phase is :spilled { expect round.world.tally(:beach_ball) == puzzle.beach_balls }
}
