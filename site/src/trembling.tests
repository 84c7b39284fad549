// Made puzzles in which a wedged head goes on trembling, too finely to see, under an arch that
// stands still.
import json
import test_tabs { BrowserTab, becomes_true }
import ./design { Design, Layout, Piece }
import ./draft { Draft }
import ./helpers { aims_of, expect_to_stay_put, play_out, rolled }
import ./body { Kind }
import ./pages { comes_to_say, jam, open_game, shoot, tally }

const trembles_at_roll = Layout {
  door: 286,
  gap: 171,
  beach_balls: 112,
  pieces: [
    Piece { who: :queen, radius: 58, x: 194, y: 320 },
    Piece { who: :moon, radius: 37, x: 251, y: 218 },
    Piece { who: :sun, radius: 64, x: 394, y: 228 },
    Piece { who: :king, radius: 38, x: 502, y: 312 },
    Piece { who: :devil, radius: 66, x: 619, y: 222 },
    Piece { who: :jester, radius: 43, x: 681, y: 333 },
  ],
}

const roll_pushes = [(-24, 12), (-18, 29), (-54, 34), (-89, 44), (-65, 68), (-80, 66)]

const trembles_at_shot = Layout {
  door: 461,
  gap: 163,
  beach_balls: 111,
  pieces: [
    Piece { who: :devil, radius: 52, x: 98, y: 233 },
    Piece { who: :sun, radius: 66, x: 212, y: 306 },
    Piece { who: :jester, radius: 65, x: 346, y: 256 },
    Piece { who: :king, radius: 57, x: 467, y: 231 },
    Piece { who: :queen, radius: 66, x: 612, y: 280 },
    Piece { who: :moon, radius: 40, x: 740, y: 292 },
    Piece { radius: 28, x: 213, y: 196 },
  ],
}

const shot_pushes = [(60, 63), (82, 41), (56, 24), (12, 21), (-53, 23), (-64, 39)]

fn design_of(layout: Layout) -> Design { Design { title: "Trembling", layout } }

fn try_out(layout: Layout) -> BrowserTab {
  tab = open_game()
  tab.store(:local, "draft", json.encode(Draft(design_of(layout))))
  tab.click("Make a puzzle")
  tab.click("Try it")
  tab
}

test "a roll that ends in a trembling arch is a jam, which can be shot at" with test_tabs {
  set_time_limit(3m)
  tab = try_out(trembles_at_roll)
  jam(tab, roll_pushes)
  expect comes_to_say(tab, "4 heads link the posts.")
  expect tally(tab) == ["1 / 6", "0 / 112", "0 / 1"]
  tab.click("Fire")
  expect tab.is_visible("Fired…")
}

test "a shot that leaves an arch trembling is a miss, and the arch comes back" with test_tabs {
  set_time_limit(3m)
  tab = try_out(trembles_at_shot)
  jam(tab, shot_pushes)
  shoot(tab, 17)
  expect becomes_true(30s, () => tab.is_visible("Shoot again"))
  expect tally(tab) == ["0 / 6", "0 / 111", "1 / 1"]
  tab.click("Shoot again")
  expect tab.is_visible("Fire") and tally(tab) == ["0 / 6", "0 / 111", "0 / 1"]
}

test "each shot that leaves that arch trembling is a miss, and holds nothing up" {
  set_time_limit(3m)
  arch = rolled(design_of(trembles_at_shot).puzzle(Map()), aims_of(shot_pushes))
  var round = copy arch
  round.fire(each(6, 7, 8, 15, 16, 17, 19, 20, 21, 22, 24))
  play_out(edit round)
  expect round.phase is :missed
  expect Kind.all.map(kind => round.world.tally(kind)) == [0, 0, 1]
  expect_to_stay_put(round, 10)
}
