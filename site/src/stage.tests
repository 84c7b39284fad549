import test_tabs { BrowserTab, TestColor, css, open_blank_tab, wait }
import ./pages { canvas, color, comes_to_say, new_tab, open_game, open_workshop, take_hints }
import ./puzzles

with test_tabs

test "each puzzle's hints make a jam in the browser too" {
  set_time_limit(5m)
  tab = open_game()
  for puzzle in puzzles.all[1..] {
    tab.click("{puzzle.title}, 0 stars")
    take_hints(tab, puzzle.heads.size)
    tab.click("Roll")
    expect comes_to_say(tab, "{puzzle.heads.size} heads link the posts.")
  }
}

test "on a phone, the whole ramp and the main button are on the first screen" {
  tab = open_game(puzzle: "The Grand Finale")
  tab.resize(360, 640)
  wait(200ms)
  expect not tab.overflows_horizontally(css("html"))
  expect tab.bounding_box(canvas()).width >= 340.0
  expect tab.bounding_box("Roll").y + tab.bounding_box("Roll").height <= 640.0
}

test "the workshop opens with the whole ramp and its main button in sight" {
  (width, height) = each((360, 640), (1280, 600))
  tab = open_game()
  tab.resize(width, height)
  tab.click("Make a puzzle")
  wait(200ms)
  for target in [canvas(), "Try it"] {
    box = tab.bounding_box(target)
    expect box.y >= -1.0 and box.y + box.height <= F64(height)
  }
}

// Whether the gold feet of the first puzzle's doorposts are where a pointer would find them.
fn shows_door(tab: BrowserTab) -> Bool {
  [288.0, 518.0].all(x => color(tab, x, 703.0) == TestColor { r: 255, g: 200, b: 69, a: 255 })
}

test "the door shows on a canvas that's 300 pixels wide, as a new one is already" {
  tab = open_blank_tab()
  tab.resize(316, 640)
  tab.visit("/")
  wait(100ms)
  expect tab.bounding_box(canvas()).width == 300.0
  expect shows_door(tab)
}

test "whatever window and screen the page opens in, the door is where it should be" {
  set_time_limit(5m)
  tab = new_tab()
  for width in [216, 280, 316, 360, 416, 768, 1280, 2560] {
    for pixel_ratio in [0.75, 1.0, 1.5, 3.0] {
      tab.resize(width, 800, pixel_ratio: pixel_ratio)
      tab.visit("/")
      wait(300ms)
      expect shows_door(tab)
    }
  }
}

test "the page survives someone who presses everything" {
  set_time_limit(5m)
  open_game().run_random_steps(60)
}

test "the workshop survives someone who presses everything" {
  set_time_limit(5m)
  open_workshop(puzzle: "The Marching Band").run_random_steps(60)
}
