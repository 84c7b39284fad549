import test_tabs { BrowserTab, TestColor, wait }
import ../cannon
import ../design { Design, Layout }
import ../helpers { largest, largest_aims }
import ../pages { canvas, comes_to_say, jam, open_game, scale, shoot, take_hints, try_out }
import ../puzzle { Puzzle }
import ../puzzles

with test_tabs

const finale = puzzles.all[7]

// Rows of the picture are read at this many units apart.
const spacing = 4

// A stretch of wood in a row of the picture, from left to right.
data Plank { from: F64, to: F64 }

// Wood is (107, 69, 36). It's darker in a head's shadow, and when the house lights are down.
fn is_wood(pixel: TestColor) -> Bool {
  59 <= pixel.r <= 107 and 36 <= pixel.g <= 69 and 29 <= pixel.b <= 36
}

// `y` is in the world, and the planks are in the picture.
fn planks(tab: BrowserTab, y: F64, zoom: F64) -> List<Plank> {
  unit = scale(tab)
  var found = List<Plank>()
  for column in 0..800 by spacing {
    x = F64(column)
    if not is_wood(tab.color_at(canvas(), x * unit, (900.0 + (y - 900.0) * zoom) * unit)) {
      continue
    }

    if edit found.last() is some(plank) and plank.to == x - F64(spacing) {
      plank.to = x
    } else {
      found.push(Plank { from: x, to: x })
    }
  }

  found
}

fn expect_whole(plank: Plank, length: F64, zoom: F64) {
  expect 0.0 < plank.from and plank.to < 800.0 - F64(spacing)
  expect (plank.to - plank.from).is_near(length * zoom - F64(spacing), 6.0)
}

// A shelf has 42 units for each of up to three heads, and the crate is 125 wide.
fn expect_whole_storeroom(tab: BrowserTab, puzzle: Puzzle, zoom: F64) {
  [shelf, crate] = planks(tab, 884.0, zoom) else panic("{puzzle.title} lacks a shelf or a crate")
  expect_whole(shelf, 42.0 * F64(min(puzzle.heads.size, 3)) + 6.0, zoom)
  expect_whole(crate, 125.0, zoom)
  if puzzle.heads.size > 3 {
    expect_whole(planks(tab, 834.0, zoom)[0], 42.0 * F64(puzzle.heads.size - 3) + 6.0, zoom)
  }
}

fn jam_by_hints(tab: BrowserTab, puzzle: Puzzle) {
  take_hints(tab, puzzle.heads.size)
  jam(tab)
  wait(1s)
}

test "The Grand Finale's shelves and crate are whole at the jam, and once they're full" {
  set_time_limit(5m)
  tab = open_game()
  tab.resize(each(1280, 390), 800)
  tab.click("The Grand Finale, 0 stars")
  jam_by_hints(tab, finale)
  expect_whole_storeroom(tab, finale, 1.4)

  shoot(tab, 0)
  expect comes_to_say(tab, "is in storage.")

  // This lets the confetti fall.
  wait(7s)
  expect_whole_storeroom(tab, finale, 1.0)
}

// Both stand between y = 790 and the floor. There the cannon reaches 65 units to each side, and its
// line of fire is farthest out at the top.
fn expect_clear_of_cannon(tab: BrowserTab, door: Door) {
  line_of_fire = (850.0 - 790.0) * F64(cannon.widest_swing(door)).to_radians().tan() + 15.0
  for plank in planks(tab, 884.0, 1.0) {
    expect max(plank.from - door.x, door.x - plank.to) > max(65.0, line_of_fire)
  }
}

test "in every puzzle and both views, the shelves and the crate are whole, and clear of the cannon" {
  set_time_limit(5m)
  puzzle = puzzles.all[each(0..puzzles.all.size)]
  tab = open_game(puzzle: puzzle.title)
  wait(200ms)
  expect_whole_storeroom(tab, puzzle, 1.0)
  expect_clear_of_cannon(tab, puzzle.door)
  jam_by_hints(tab, puzzle)
  expect_whole_storeroom(tab, puzzle, 1.4)
}

// How bright a color looks, from 0 to 1, as the guidelines on contrast reckon it.
fn luminance(pixel: TestColor) -> F64 {
  linear = [pixel.r, pixel.g, pixel.b].map(it => ((F64(it) / 255.0 + 0.055) / 1.055).pow(2.4))
  0.2126 * linear[0] + 0.7152 * linear[1] + 0.0722 * linear[2]
}

// Counts the rims that a row of the picture crosses, as far as `up_to`. A rim has to be three
// times as bright as the dark beside it.
fn rims(tab: BrowserTab, y: F64, zoom: F64, up_to: Size) -> Int {
  unit = scale(tab)
  row = List.filled_by(up_to, x => {
    luminance(tab.color_at(canvas(), F64(x) * unit, (900.0 + (y - 900.0) * zoom) * unit)) + 0.05
  })

  dark = row.min() else panic("the row is empty")
  var count = 0
  for x in 1..row.size {
    if row[x] >= 3.0 * dark and row[x - 1] < 3.0 * dark { count += 1 }
  }

  count
}

test "each empty place on the shelves stands out, wide and close up" {
  set_time_limit(5m)
  tab = open_game()
  tab.resize(each(1280, 390), 800, pixel_ratio: 2.0)
  tab.click("The Grand Finale, 0 stars")
  wait(200ms)
  expect rims(tab, 862.0, 1.0, 260) == 6 and rims(tab, 812.0, 1.0, 260) == 4
  jam_by_hints(tab, finale)
  expect rims(tab, 862.0, 1.4, 200) == 6 and rims(tab, 812.0, 1.4, 200) == 4
}

test "the largest puzzle has its crate and all six places in the close-up" {
  set_time_limit(5m)
  tab = try_out(largest)
  jam(tab, aims: largest_aims)
  wait(1s)
  expect_whole_storeroom(tab, largest.puzzle(Map()), 1.4)
  expect rims(tab, 862.0, 1.4, 200) == 6 and rims(tab, 812.0, 1.4, 200) == 6
}

test "at each extreme of the door, the shelves and the crate are whole, and clear of the cannon" {
  set_time_limit(5m)
  layout = Layout { ..largest.layout, door: each(280, 520), gap: each(150, 340) }
  design = Design { ..largest, layout }
  (tab, puzzle) = (try_out(design), design.puzzle(Map()))
  expect_whole_storeroom(tab, puzzle, 1.0)
  expect_clear_of_cannon(tab, puzzle.door)
  (left, right) = close_up_edges(puzzle.door)
  expect planks(tab, 884.0, 1.0).all(plank => left < plank.from and plank.to < right - F64(spacing))
}
