import test_tabs { css }
import ./pages { aims_on_show, comes_to_say, jam, open_workshop, set, shoot, tally, win }

with test_tabs

test "a draft has no hint until the jam, earns no stars, and leaves its original alone" {
  set_time_limit(3m)
  tab = open_workshop("Little and Large")
  tab.click("Try it")
  tab.press("h")
  expect not tab.is_visible("Hint")
  expect aims_on_show(tab) == ["Cat 0, 30", "King 0, 30", "Frog 0, 30"]

  jam(tab, [(48, 60), (25, 19), (-59, 42)])
  tab.click("Hint")
  expect comes_to_say(tab, "That's the spot.")
  shoot(tab, -18)
  expect comes_to_say(tab, "is in storage.")
  expect tally(tab)[..2] == ["3 / 3", "81 / 81"] and tab.count(css(".earned")) == 0
  expect tab.stored_keys(:local) == ["draft"]
  tab.click("Little and Large, 0 stars")
  expect aims_on_show(tab) == ["Cat 0, 30", "King 0, 30", "Frog 0, 30"]
}

test "a ball behind a drum makes a miss, and without the drum the same roll and shot win" {
  set_time_limit(3m)
  tab = open_workshop("After You")
  tab.click("Add a drum")
  set(tab, "Across", "40")
  set(tab, "Down", "360")
  tab.click("Try it")
  jam(tab, [(52, 53), (-45, 29)])
  shoot(tab, -15)
  expect comes_to_say(tab, "Not everything came through.")
  expect tally(tab)[..2] == ["2 / 2", "53 / 54"] and not tab.is_visible("Share")

  tab.click("Edit")
  tab.click("Remove this piece")
  tab.click("Try it")
  expect aims_on_show(tab) == ["King 52, 53", "Queen -45, 29"]
  tab.click("Roll")
  expect comes_to_say(tab, "heads link the posts.")
  shoot(tab, -15)
  expect comes_to_say(tab, "is in storage.") and tab.is_visible("Share")
}

test "a head keeps its aim when it changes place or character, and after a reload" {
  tab = open_workshop("After You")
  tab.press("g")
  tab.type("Direction", "40")
  tab.click("Roll")
  tab.click("Edit")
  set(tab, "Across", "700")
  tab.type("Character", "Frog")
  tab.click("Add a head")
  tab.reload()
  tab.click("Make a puzzle")
  tab.click("Try it")
  expect aims_on_show(tab) == ["King 0, 30", "Queen 0, 30", "Frog 40, 30"]
}

test "the winning aims are there for the next edit, and Replay starts afresh" {
  set_time_limit(3m)
  tab = open_workshop("After You")
  tab.click("Try it")
  win(tab, [(52, 53), (-45, 29)], -15)
  tab.click("Back to the workshop")
  tab.click("Try it")
  expect aims_on_show(tab) == ["King 52, 53", "Queen -45, 29"]
  win(tab, [(52, 53), (-45, 29)], -15)
  tab.click("Replay")
  expect aims_on_show(tab) == ["King 0, 30", "Queen 0, 30"]
}

test "heads that could never span the door aren't said to have got through it" {
  tab = open_workshop("After You")
  set(tab, "Door's gap", "229")
  tab.click("Try it")
  tab.click("Roll")
  expect comes_to_say(tab, "these heads are too narrow for this door.")
}
