// Made puzzles in which a wedged head goes on trembling, too finely to see, under an arch that
// stands still.
import json
import random
import test_tabs { BrowserTab, becomes_true }
import ./cannon { Swing }
import ./design { Design, Layout, Piece }
import ./draft { Draft }
import ./helpers { aims_of, expect_to_stay_put, judged, link_to, rolled, shot_at }
import ./body { Kind }
import ./pages { comes_to_say, jam, shoot, tally, try_out }
import ./round { Round }
import ./world { is_stored, ticks_per_second }

const trembles_at_roll = Layout {
  door: 286,
  gap: 171,
  beach_balls: 112,
  pieces: [
    Piece { who: :queen, radius: 58, x: 194, y: 320 },
    Piece { who: :moon, radius: 37, x: 251, y: 218 },
    Piece { who: :sun, radius: 64, x: 394, y: 228 },
    Piece { who: :king, radius: 38, x: 502, y: 312 },
    Piece { who: :devil, radius: 66, x: 619, y: 222 },
    Piece { who: :jester, radius: 43, x: 681, y: 333 },
  ],
}

const roll_aims = aims_of([(-24, 12), (-18, 29), (-54, 34), (-89, 44), (-65, 68), (-80, 66)])

const trembles_at_shot = Layout {
  door: 461,
  gap: 163,
  beach_balls: 111,
  pieces: [
    Piece { who: :devil, radius: 52, x: 98, y: 233 },
    Piece { who: :sun, radius: 66, x: 212, y: 306 },
    Piece { who: :jester, radius: 65, x: 346, y: 256 },
    Piece { who: :king, radius: 57, x: 467, y: 231 },
    Piece { who: :queen, radius: 66, x: 612, y: 280 },
    Piece { who: :moon, radius: 40, x: 740, y: 292 },
    Piece { radius: 28, x: 213, y: 196 },
  ],
}

const shot_aims = aims_of([(60, 63), (82, 41), (56, 24), (12, 21), (-53, 23), (-64, 39)])

fn design_of(layout: Layout) -> Design { Design { title: "Trembling", layout } }

test "a roll that ends in a trembling arch is a jam, which can be shot at" with test_tabs {
  set_time_limit(3m)
  tab = try_out(design_of(trembles_at_roll))
  jam(tab, aims: roll_aims)
  expect comes_to_say(tab, "4 heads link the posts.")
  expect tally(tab) == ["1 / 6", "0 / 112", "0 / 1"]
  tab.click("Fire")
  expect tab.is_visible("Fired…")
}

test "a shot that leaves an arch trembling is a miss, and the arch comes back" with test_tabs {
  set_time_limit(3m)
  tab = try_out(design_of(trembles_at_shot))
  jam(tab, aims: shot_aims)
  shoot(tab, 17)
  expect becomes_true(30s, () => tab.is_visible("Shoot again"))
  expect tally(tab) == ["0 / 6", "0 / 111", "1 / 1"]
  tab.click("Shoot again")
  expect tab.is_visible("Fire") and tally(tab) == ["0 / 6", "0 / 111", "0 / 1"]
}

test "each shot that leaves that arch trembling is a miss, and holds nothing up" {
  set_time_limit(3m)
  swing: Swing = each(6, 7, 8, 15, 16, 17, 19, 20, 21, 22, 24)
  round = shot_at(design_of(trembles_at_shot).puzzle(Map()), shot_aims, swing)
  expect round.phase is :missed
  expect Kind.all.map(kind => round.world.tally(kind)) == [0, 0, 1]
  expect_to_stay_put(round, 10)
}

// Here a head not only trembles, but turns on the spot for ever, at 0.4 units a second.
const turns_on_the_spot = Layout {
  door: 451,
  gap: 168,
  beach_balls: 58,
  pieces: [
    Piece { who: :sun, radius: 43, x: 89, y: 302 },
    Piece { who: :moon, radius: 46, x: 194, y: 199 },
    Piece { who: :devil, radius: 45, x: 200, y: 316 },
    Piece { who: :queen, radius: 64, x: 337, y: 256 },
    Piece { who: :jester, radius: 63, x: 493, y: 253 },
    Piece { who: :king, radius: 70, x: 627, y: 295 },
    Piece { radius: 23, x: 95, y: 204 },
    Piece { radius: 27, x: 427, y: 315 },
    Piece { radius: 29, x: 729, y: 333 },
  ],
}

const turning_aims = aims_of([(-25, 19), (-42, 34), (82, 34), (-87, 26), (51, 68), (-47, 32)])

// Plays on to the outcome. It goes by what a player would see, and never by a speed.
fn watch(edit round: Round) {
  while round.is_undecided() {
    before = copy round.world.bodies
    for _ in 0..15 * ticks_per_second { round.tick() }
    var has_moved = false
    for id, body in before {
      moved = round.world.bodies[id].position.distance_to(body.position)
      if moved > 0.05 and not is_stored(body) { has_moved = true }
    }

    expect has_moved or not round.is_undecided()
    expect round.ticks < 120 * ticks_per_second
  }

  if round.phase is :stuck | :jammed(_) | :missed { expect_to_stay_put(round, 10) }
}

// Few puzzles tremble, so these are drawn from near ones that do.
test "whatever comes to a standstill gets its outcome, and would have stayed put" {
  set_time_limit(5m)
  (layout, aims) = each(
    (trembles_at_roll, roll_aims),
    (trembles_at_shot, shot_aims),
    (turns_on_the_spot, turning_aims),
  )

  var rng = random.new(each(0..6))
  puzzle = design_of(Layout { ..layout, beach_balls: rng.between(27, 135) }).puzzle(Map())
  var round = Round(puzzle, aims)
  watch(edit round)
  round.fire(cannon.nearest_swing(puzzle.door, rng.between(-25, 25)))
  watch(edit round)
}

test "a standstill is a jam only if there's an arch, even where a head trembles" {
  set_time_limit(2m)
  turning = rolled(design_of(turns_on_the_spot).puzzle(Map()), turning_aims)
  expect turning.phase is :jammed(_)

  // With this aim for the Queen, no chain links the posts.
  aims = aims_of([(-26, 13)]) + roll_aims[1..]
  expect rolled(design_of(trembles_at_roll).puzzle(Map()), aims).phase is :stuck
}

// This arch stands still from about five seconds on, but its trembling takes 20 more to die away.
// Each shot wins only if the jam waits for that.
test "a link whose arch stops trembling by itself still opens" {
  set_time_limit(2m)
  (beach_balls, shot) = each((94, -14), (51, -12))
  pieces: List<Piece> = [
    Piece { who: :king, radius: 55, x: 152, y: 321 },
    Piece { who: :jester, radius: 46, x: 169, y: 214 },
    Piece { who: :queen, radius: 68, x: 331, y: 242 },
    Piece { who: :moon, radius: 35, x: 460, y: 219 },
    Piece { who: :sun, radius: 49, x: 564, y: 251 },
    Piece { who: :devil, radius: 43, x: 659, y: 264 },
  ]

  design = design_of(Layout { door: 416, gap: 158, beach_balls, pieces })
  aims = aims_of([(24, 51), (-37, 38), (78, 59), (-64, 50), (-79, 62), (-5, 13)])
  expect judged(link_to(design, aims, shot).fragment()) succeeds
}
