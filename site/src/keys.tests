import test_tabs { css }
import ./pages {
  comes_to_say, jam_after_you, open_game, open_workshop, piece_shown, readings, shoot,
}

with test_tabs

test "the keys alone aim, roll and fire" {
  set_time_limit(3m)
  tab = open_game()
  for key in ["left", "left", "up"] { tab.press(key) }
  expect readings(tab) == ["2° left", "31%"]
  for key in ["n", "right", "down"] { tab.press(key) }
  expect readings(tab) == ["1° right", "29%"]

  for key in ["h", "h", "g"] { tab.press(key) }
  expect comes_to_say(tab, "2 heads link the posts.")
  for key in ["left", "right", "right"] { tab.press(key) }
  expect readings(tab) == ["27° left"]
  tab.press("g")
  expect tab.is_visible("Fired…")
  tab.press("r")
  expect readings(tab) == ["45° left", "29%"]
}

test "a slider that has the focus keeps the arrow keys to itself" {
  tab = open_game()
  tab.press_in("Push", "right")
  expect readings(tab) == ["straight", "31%"]
}

test "a key that's held down takes only one step" {
  tab = open_game()
  tab.key_down("g")
  expect comes_to_say(tab, "Too many heads got through.")
  tab.key_repeat("g")
  expect tab.is_visible("Aim again")
}

test "the help lists the keys, and they do nothing while it's open" {
  tab = open_game()
  tab.click("How to play")
  expect tab.has_text(css("dialog"), "Choose the next head")
  expect tab.has_text(css("dialog"), "Choose the next piece")
  expect tab.has_text(css("dialog"), "Flip the draft left to right")
  expect tab.has_text(css("dialog"), "Flip mirrors your draft")
  expect tab.bounding_box(css("dialog h2", text: "The parade is over")).y > 0.0
  tab.press("g")
  tab.press("escape")
  expect tab.count(css("dialog")) == 0 and tab.is_visible("Roll")
}

test "the key that rebuilds an arch doesn't take back a win" {
  set_time_limit(3m)
  tab = open_game()
  jam_after_you(tab)
  shoot(tab, -15)
  expect comes_to_say(tab, "is in storage.")
  tab.press("r")
  expect tab.texts(css(".earned")) == ["★ Cleared", "★ First shot", "★ No hints"]
}

test "in the workshop, the keys move and resize a piece by one unit, and aim nothing" {
  tab = open_workshop()
  for key in ["left", "left", "down", "l"] { tab.press(key) }
  expect piece_shown(tab) == ["148", "231", "58"]
  for key in ["n", "right", "up", "s", "h"] { tab.press(key) }
  expect piece_shown(tab) == ["561", "289", "56"]

  tab.press_in("Radius slider", "right")
  tab.press_in("Title", "left")
  tab.press_in("Down", "n")
  tab.press("enter")
  expect piece_shown(tab) == ["561", "289", "57"]
  tab.click("After You, 0 stars")
  expect readings(tab) == ["straight", "30%"]
}
