import test_tabs { BrowserTab, TestColor, css, wait }
import ./aim { Aim }
import ./cannon
import ./helpers { after_you_aims, aims_of, answer, little_and_large_aims, rolled }
import ./load_lines { LoadLine, load_lines }
import ./pages {
  banner, close_up, color, color_close_up, comes_to_say, drag, jam, jam_after_you, open_game,
  open_title, read_each, readings, set_aims, shoot, story, tally, win,
}
import ./puzzles
import ./world { World }

with test_tabs

fn first_arch() -> World { rolled(puzzles.all[0], answer(puzzles.all[0])).world }

// The crate holds 13 balls in a row. This looks at the middle of the first in each.
fn filled_rows(tab: BrowserTab) -> Int {
  List
    .filled_by(10, row => color(tab, 559.2 + 4.2 * F64(row % 2), 877.0 - 7.4 * F64(row)))
    .count(pixel => pixel.r + pixel.g + pixel.b > 250)
}

fn is_king_on_shelf(tab: BrowserTab) -> Bool { color(tab, 147.0, 865.0).r > 150 }

// Four pixels to a unit, across the middle of a glowing line, as far as `reach` on each side.
fn pixels_across(tab: BrowserTab, line: LoadLine, reach: Size) -> List<TestColor> {
  across = (line.to - line.from).turned() / line.to.distance_to(line.from)
  start = (line.from + line.to) / 2.0 - across * F64(reach)
  points = List.filled_by(8 * reach, i => start + across * (F64(i) / 4.0))
  points.map(point => color_close_up(tab, point.x, point.y))
}

// Measures the brightest part of a glowing line.
fn core_width(tab: BrowserTab, line: LoadLine) -> F64 {
  F64(pixels_across(tab, line, 6).count(pixel => pixel.g == 250 and pixel.b == 205)) / 4.0
}

test "the README's example works just as it's shown" {
  set_time_limit(3m)
  tab = open_game()
  expect open_title(tab) == ["After You"]
  set_aims(tab, after_you_aims)
  expect read_each(tab, name => "{name} {readings(tab).join(" ")}")
    == ["King 52° right 53%", "Queen 45° left 29%"]

  jam(tab)
  expect banner(tab) == ["Jammed!"]
  expect story(tab)
    == "2 heads link the posts. Now point the cannon, and knock one of them out of line."
  tab.type("Cannon", "-15")
  expect readings(tab) == ["15° left"]
  tab.click("Fire")
  expect comes_to_say(tab, "Every head and every beach ball is in storage.")
  expect banner(tab) == ["All through!"] and tally(tab) == ["2 / 2", "54 / 54", "1 / 1"]
  expect tab.is_visible("After You, 3 stars")
}

test "heads that aren't aimed spill, and each ball is counted on its way through" {
  tab = open_game()
  expect tally(tab) == ["0 / 2", "0 / 54", "0 / 1"]
  expect filled_rows(tab) == 0 and not is_king_on_shelf(tab)
  tab.click("Roll")
  wait(10s)
  expect tab.has_text(css(".story"), "Too many heads got through.")
  expect tally(tab) == ["2 / 2", "54 / 54", "0 / 1"]
  expect filled_rows(tab) == 5 and is_king_on_shelf(tab)
  expect banner(tab) == ["No arch"]

  tab.click("Aim again")
  expect tally(tab) == ["0 / 2", "0 / 54", "0 / 1"]
}

test "a glowing line joins the heads of an arch, and is as wide as its load" {
  set_time_limit(3m)
  tab = open_game()
  jam_after_you(tab)

  arch = first_arch().bodies
  joint = (arch[0].position + arch[1].position) / 2.0
  expect color_close_up(tab, joint.x, joint.y) == TestColor { r: 255, g: 250, b: 205, a: 255 }
  expect color_close_up(tab, joint.x, joint.y + 60.0).r < 160

  // The bright core is 7.5 units wide for five heads' weight, and narrower for less.
  lines = load_lines(first_arch()).filter(line => line.load > 0.01).sorted_by(line => line.load)
  heavy = lines.first_where(line => line.to == arch[1].position) else panic("the heads don't touch")
  expect core_width(tab, heavy).is_near(7.5 * (heavy.load / 5.0).pow(0.35), 1.2)
  expect core_width(tab, lines[0]) < 1.5
}

// Jams The Keystone, and returns the load between the Jester and the Moon with its stripe's width.
// That's measured through their joint, where the boards behind it are dark.
fn load_and_stripe(tab: BrowserTab, aims: [Aim]) -> (F64, F64) {
  jam(tab, aims: aims)
  expect comes_to_say(tab, "3 heads link the posts.")
  wait(1s)
  arch = rolled(puzzles.all[1], aims).world
  line = load_lines(arch).first_where(it => {
    it.from == arch.bodies[1].position and it.to == arch.bodies[2].position
  }) else panic("the Jester doesn't touch the Moon")

  (line.load, F64(pixels_across(tab, line, 20).count(pixel => pixel.r > 240)) / 4.0)
}

test "the stripe for fifty heads' weight is much wider than the one for seven" {
  set_time_limit(3m)
  tab = open_game(puzzle: "The Keystone")
  (light, narrow) = load_and_stripe(tab, aims_of([(62, 40), (17, 22), (-52, 50)]))
  tab.click("Rebuild")
  (heavy, wide) = load_and_stripe(tab, aims_of([(58, 40), (16, 23), (-49, 37)]))
  expect light.is_near(6.7, 0.1) and heavy.is_near(50.6, 0.1)
  expect 13.0 < narrow < 17.0
  expect 1.5 * narrow <= wide <= 32.0
}

test "a miss can be taken back, and the right spot then brings everything through" {
  set_time_limit(3m)
  tab = open_game()
  jam_after_you(tab)
  expect readings(tab) == ["29° left"] and banner(tab) == ["Jammed!"]
  shoot(tab, 0)
  expect comes_to_say(tab, "Not everything came through.")
  expect tally(tab) == ["0 / 2", "0 / 54", "1 / 1"] and banner(tab) == ["Not the spot"]

  tab.click("Shoot again")
  expect tally(tab) == ["0 / 2", "0 / 54", "0 / 1"]
  drag(tab, (700.0, 800.0), close_up(346.4, 650.0))
  expect readings(tab) == ["15° left"]
  wait(200ms)
  impact = cannon.point_of_impact(first_arch(), puzzles.all[0].door, -15)
  expect color_close_up(tab, impact.x, impact.y) == TestColor { r: 140, g: 240, b: 255, a: 255 }
  miss = cannon.point_of_impact(first_arch(), puzzles.all[0].door, 0)
  expect color_close_up(tab, miss.x, miss.y) == TestColor { r: 255, g: 107, b: 139, a: 255 }

  tab.click("Fire")
  expect comes_to_say(tab, "Every head and every beach ball is in storage.")
  expect tally(tab) == ["2 / 2", "54 / 54", "1 / 1"] and banner(tab) == ["All through!"]
}

test "a player's own arch and one good shot earn three stars" {
  set_time_limit(3m)
  tab = open_game(puzzle: "Little and Large")
  win(tab, -18, aims: little_and_large_aims)
  expect tally(tab) == ["3 / 3", "81 / 81", "1 / 1"]
  expect tab.is_visible("Little and Large, 3 stars")
}

test "a roll can be given up partway, and a double click doesn't take two steps" {
  tab = open_game()
  tab.click("Roll")
  wait(500ms)
  tab.click("Rebuild")
  tab.click("Roll")
  expect comes_to_say(tab, "Too many heads got through.")
  tab.double_click("Aim again")
  expect tab.is_visible("Roll")
}

test "hints alone finish a puzzle, and they cost a star" {
  set_time_limit(3m)
  tab = open_game()
  tab.click("Hint")
  expect readings(tab) == ["52° right", "53%"]
  tab.click("Hint")
  expect readings(tab) == ["45° left", "29%"]
  expect tab.attribute("Hint", "aria-disabled") == "true"
  tab.click("Roll")
  expect comes_to_say(tab, "2 heads link the posts.")

  tab.click("Hint")
  expect comes_to_say(tab, "That's the spot.")
  spot = readings(tab)
  tab.type("Cannon", "1")
  expect not tab.has_text(css(".story"), "That's the spot.")
  tab.click("Hint")
  expect readings(tab) == spot

  tab.click("Fire")
  expect comes_to_say(tab, "is in storage.")
  expect tab.texts(css(".earned")) == ["★ Cleared", "★ First shot"]
  expect tab.is_visible("After You, 2 stars")
}

test "the sound stays off after a reload" {
  tab = open_game()
  tab.click("Sound is on")
  tab.reload()
  expect tab.is_visible("Sound is off")
}
