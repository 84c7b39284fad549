import test_tabs { BrowserTab, TestColor, becomes_true, css, wait }
import ./helpers { after_you_aims, aims_of, little_and_large_aims }
import ./pages {
  aims_shown, banner, color, color_close_up, comes_to_say, jam, open_workshop, pieces_shown, set,
  shoot, story, tally, win,
}

with test_tabs

test "a draft has no hint until the jam, earns no stars, and leaves its original alone" {
  set_time_limit(3m)
  tab = open_workshop(puzzle: "Little and Large")
  tab.click("Try it")
  tab.press("h")
  expect not tab.is_visible("Hint")
  expect aims_shown(tab) == ["Cat 0, 30", "King 0, 30", "Frog 0, 30"]

  jam(tab, aims: little_and_large_aims)
  tab.click("Hint")
  expect comes_to_say(tab, "That's the spot.")
  shoot(tab, -18)
  expect comes_to_say(tab, "is in storage.")
  expect tally(tab)[..2] == ["3 / 3", "81 / 81"] and tab.count(css(".earned")) == 0
  expect tab.stored_keys(:local) == ["draft"]
  tab.click("Little and Large, 0 stars")
  expect aims_shown(tab) == ["Cat 0, 30", "King 0, 30", "Frog 0, 30"]
}

fn put_drum(tab: BrowserTab, x: Int, y: Int) {
  tab.click("Add a drum")
  set(tab, "Down", "{y}")
  set(tab, "Across", "{x}")
}

test "a ball behind a drum makes a miss, and without the drum the same roll and shot win" {
  set_time_limit(3m)
  tab = open_workshop()
  put_drum(tab, 40, 360)
  tab.click("Try it")
  jam(tab, aims: after_you_aims)
  shoot(tab, -15)
  expect comes_to_say(tab, "1 beach ball is still on the ramp.")
  expect tally(tab)[..2] == ["2 / 2", "53 / 54"] and not tab.is_visible("Share")

  tab.click("Edit")
  tab.click("Remove this piece")
  tab.click("Try it")
  expect aims_shown(tab) == ["King 52, 53", "Queen -45, 29"]
  jam(tab)
  shoot(tab, -15)
  expect comes_to_say(tab, "is in storage.") and tab.is_visible("Share")
}

// Tells the two views apart by where the gold foot of After You's left doorpost comes to rest.
fn view_shown(tab: BrowserTab) -> Text {
  wait(1s)
  gold = TestColor { r: 255, g: 200, b: 69, a: 255 }
  if color(tab, 288.0, 703.0) == gold { return "wide" }
  if color_close_up(tab, 288.0, 703.0) == gold { "close-up" } else { "neither" }
}

const usual_words = "Not everything came through. Try another spot on the same arch."

test "a miss with every head through shows the whole ramp, and one with none keeps the close-up" {
  set_time_limit(3m)
  tab = open_workshop()
  put_drum(tab, 40, 360)
  tab.click("Try it")
  jam(tab, aims: after_you_aims)
  shoot(tab, -15)
  expect comes_to_say(tab, "on the ramp.") and tally(tab)[..2] == ["2 / 2", "53 / 54"]
  expect story(tab) == "Every head is through, but 1 beach ball is still on the ramp."
  expect view_shown(tab) == "wide"

  // The ball's hub is bright and undimmed, and the same spot on the other side is bare boards.
  expect color(tab, 24.0, 332.0).r == 255 and color(tab, 776.0, 332.0).r < 100

  tab.click("Shoot again")
  expect view_shown(tab) == "close-up" and tally(tab)[..2] == ["0 / 2", "0 / 54"]
  shoot(tab, 0)
  expect comes_to_say(tab, usual_words) and tally(tab)[0] == "0 / 2"
  expect view_shown(tab) == "close-up" and story(tab) == usual_words
}

test "each beach ball that a drum holds back is counted in the words" {
  set_time_limit(3m)
  tab = open_workshop()
  put_drum(tab, 50, 350)
  set(tab, "Beach balls", "81")
  tab.click("Try it")
  jam(tab, aims: after_you_aims)
  shoot(tab, -15)
  expect comes_to_say(tab, "on the ramp.") and tally(tab)[..2] == ["2 / 2", "79 / 81"]
  expect story(tab) == "Every head is through, but 2 beach balls are still on the ramp."
}

test "a miss that leaves one head behind a drum keeps the close-up and the usual words" {
  set_time_limit(3m)
  tab = open_workshop()
  tab.click("Add a head")
  for (field, typed) in [("Down", "345"), ("Across", "55"), ("Down", "185")] {
    set(tab, field, typed)
  }

  put_drum(tab, 70, 360)
  tab.click("Try it")
  jam(tab, aims: aims_of([(0, 0), (52, 53), (-45, 29)]))
  shoot(tab, -15)
  expect comes_to_say(tab, usual_words) and tally(tab)[0] == "2 / 3"
  expect view_shown(tab) == "close-up"
}

test "a head keeps its aim when it changes place or character, and after a reload" {
  tab = open_workshop()
  tab.press("g")
  tab.type("Direction", "40")
  tab.click("Roll")
  tab.click("Edit")
  set(tab, "Across", "700")
  tab.type("Character", "Frog")
  tab.click("Add a head")
  tab.reload()
  tab.click("Make a puzzle")
  tab.click("Try it")
  expect aims_shown(tab) == ["King 0, 30", "Queen 0, 30", "Frog 40, 30"]
}

test "the winning aims are there for the next edit, and Replay starts afresh" {
  set_time_limit(3m)
  tab = open_workshop()
  tab.click("Try it")
  win(tab, -15, aims: after_you_aims)
  tab.click("Back to the workshop")
  tab.click("Try it")
  expect aims_shown(tab) == ["King 52, 53", "Queen -45, 29"]
  win(tab, -15, aims: after_you_aims)
  tab.click("Replay")
  expect aims_shown(tab) == ["King 0, 30", "Queen 0, 30"]
}

test "heads that could never span the door aren't said to have got through it" {
  tab = open_workshop()
  set(tab, "Door's gap", "229")
  tab.click("Try it")
  tab.click("Roll")
  expect comes_to_say(tab, "these heads are too narrow for this door.")
}

test "heads that drums hold up are stuck, though most of the beach balls get through" {
  set_time_limit(3m)
  tab = open_workshop()
  set(tab, "Across", "77")
  tab.click("Queen")
  set(tab, "Across", "723")
  put_drum(tab, 120, 360)
  put_drum(tab, 660, 360)
  expect pieces_shown(tab)
    == ["King 77 230 57", "Queen 723 290 57", "Drum 1 120 360 20", "Drum 2 660 360 20"]

  tab.click("Try it")
  tab.click("Roll")
  expect comes_to_say(tab, "They've stopped") and banner(tab) == ["Stuck, but no arch"]
  expect story(tab)
    == "They've stopped, but no chain of touching heads links the two striped posts."
  expect tally(tab)[..2] == ["0 / 2", "50 / 54"]
  tab.click("Aim again")
  expect tab.is_visible("Roll") and tally(tab)[1] == "0 / 54"
}

test "where no shot wins, a hint says so in the end, and leaves the cannon to the player" {
  set_time_limit(5m)
  tab = open_workshop()
  put_drum(tab, 40, 360)
  tab.click("Try it")
  jam(tab, aims: after_you_aims)
  tab.click("Hint")
  expect story(tab) == "2 heads link the posts. The stagehand is sizing up your arch…"
  expect becomes_true(5m, () => not story(tab).contains("sizing up"))
  expect story(tab)
    == "2 heads link the posts. The stagehand tried every shot, and none frees them. Rebuild the arch."
  expect tab.attribute("Hint", "aria-disabled") == "true"
  expect tab.value("Cannon") == "-29" and tab.attribute("Fire", "aria-disabled") != "true"
}

test "a double click on Try it or on Edit takes only the one step" {
  tab = open_workshop()
  tab.double_click("Try it")
  expect tab.is_visible("Edit") and tab.is_visible("Roll")
  tab.double_click("Edit")
  expect pieces_shown(tab) == ["King 150 230 57", "Queen 560 290 57"]
}
