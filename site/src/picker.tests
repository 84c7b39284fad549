import random
import test_tabs { BrowserTab, css, wait }
import ./helpers { after_you_aims, first_link, retitled }
import ./pages {
  aims_shown, comes_to_say, drag, follow, jam_after_you, listed, open_game, open_title, readings,
  shoot, take_hints, tally, win,
}
import ./puzzles

with test_tabs

test "stars are earned, kept after a reload, and not lost by a worse replay" {
  set_time_limit(3m)
  tab = open_game()
  jam_after_you(tab)
  expect not tab.is_visible("Replay") and tab.is_visible("After You, 0 stars")
  shoot(tab, -15)
  expect comes_to_say(tab, "is in storage.")
  expect tab.texts(css(".earned")) == ["★ Cleared", "★ First shot", "★ No hints"]

  expect tab.is_visible("After You, 3 stars")

  tab.click("Replay")
  jam_after_you(tab)
  shoot(tab, 0)
  expect comes_to_say(tab, "Not everything came through.")
  tab.click("Shoot again")
  shoot(tab, -15)
  expect comes_to_say(tab, "is in storage.")
  expect tab.texts(css(".earned")) == ["★ Cleared", "★ No hints"]
  tab.click("Next puzzle")
  expect open_title(tab) == ["The Keystone"]

  tab.reload()
  expect open_title(tab) == ["The Keystone"]
  expect tab.is_visible("After You, 3 stars") and tab.is_visible("The Keystone, 0 stars")
  expect tab.texts(css(".picker button:first-child b")) == ["★★★"]
}

test "another puzzle can be picked in the middle of a roll, and it starts afresh" {
  tab = open_game()
  tab.click("Roll")
  wait(3s)
  tab.click("The Grand Finale, 0 stars")
  wait(1s)
  expect open_title(tab) == ["The Grand Finale"] and tab.is_visible("Roll")
  expect tally(tab) == ["0 / 5", "0 / 135", "0 / 1"]
}

test "saved progress that makes no sense is ignored" {
  tab = open_game()
  tab.store(:local, "progress", `{"best":[[0,7]]}`)
  tab.reload()
  expect open_title(tab) == ["After You"] and tab.is_visible("After You, 0 stars")

  tab.store(:local, "progress", `{"best":[[0,2]]}`)
  tab.reload()
  expect open_title(tab) == ["The Keystone"] and tab.is_visible("After You, 2 stars")
}

test "a puzzle's aims are still there after a look at another puzzle, and after a reload" {
  tab = open_game()
  tab.type("Direction", "40")
  tab.click("The Keystone, 0 stars")
  expect readings(tab) == ["straight", "30%"]
  tab.click("After You, 0 stars")
  expect readings(tab) == ["40° right", "30%"]

  tab.type("Push", "55")
  tab.reload()
  expect readings(tab) == ["40° right", "55%"]
}

fn change_an_aim(tab: BrowserTab, number: Int, edit rng: random.Rng) {
  heads = puzzles.all[number].heads
  head = heads[rng.below(heads.size)]
  tab.click(head.who.title)
  match rng.below(4) {
    0 => tab.type("Direction", "{rng.between(-90, 90)}")
    1 => tab.press("up")
    2 => tab.press("h")
    else => drag(tab, (head.x, head.y), (F64(rng.between(100, 700)), 450.0))
  }
}

test "however its aims were set, and however it was left, an unfinished puzzle is as it was" {
  set_time_limit(5m)
  tab = open_game()
  var rng = random.new(each(0..2)), number = 0
  var left = List.filled_by(3, i => puzzles.all[i].heads.map(head => "{head.who.title} 0, 30"))
  for _ in 0..12 {
    change_an_aim(tab, number, edit rng)
    left[number] = aims_shown(tab)
    if rng.below(3) == 0 { tab.click("Roll") }
    if rng.below(2) == 0 {
      tab.reload()
      number = 0
    } else {
      number = (number + 1 + rng.below(2)) % 3
      tab.click("{puzzles.all[number].title}, 0 stars")
    }

    expect aims_shown(tab) == left[number]
  }
}

test "a reload doesn't forgive a hint or a miss, and a win wipes the slate" {
  set_time_limit(3m)
  tab = open_game()
  for key in ["h", "h", "g"] { tab.press(key) }
  expect comes_to_say(tab, "2 heads link the posts.")
  shoot(tab, 0)
  tab.reload()
  tab.click("Roll")
  expect comes_to_say(tab, "2 heads link the posts.")
  shoot(tab, -15)
  expect comes_to_say(tab, "is in storage.")
  expect tab.texts(css(".earned")) == ["★ Cleared"]

  tab.click("Replay")
  expect readings(tab) == ["straight", "30%"]
  jam_after_you(tab)
  shoot(tab, -15)
  expect comes_to_say(tab, "is in storage.")
  expect tab.is_visible("After You, 3 stars")
}

test "saved aims that don't fit the puzzle are ignored" {
  tab = open_game()
  aim = `{"lean":-5,"power":9}`
  for (aims, reading) in [
    ("{aim},{aim}", "5° left"),
    ("{aim}", "straight"),
    ("{aim},{aim},{aim}", "straight"),
    (aim + `,{"lean":120,"power":9}`, "straight"),
  ] {
    tab.store(:local, "attempts", `[[0,{"aims":[` + aims + `]}]]`)
    tab.reload()
    expect readings(tab)[0] == reading
  }
}

test "two tabs that are on different puzzles keep each other's aims" {
  (first, second) = (open_game(), open_game())
  second.click("The Keystone, 0 stars")
  for push in ["41", "42"] {
    first.type("Push", push)
    second.type("Direction", push)
  }

  second.click("After You, 0 stars")
  first.click("The Keystone, 0 stars")
  expect readings(second) == ["straight", "42%"] and readings(first) == ["42° right", "30%"]
}

test "a tab that's left open doesn't overwrite the aims that another tab sets" {
  (idle, busy) = (open_game(), open_game())
  idle.click("Roll")
  busy.type("Push", "77")
  wait(5s)
  idle.click("Aim again")
  idle.click("The Keystone, 0 stars")
  busy.reload()
  expect readings(busy) == ["straight", "77%"]
}

// The place whose button is lit, and what the panel shows.
fn whereabouts(tab: BrowserTab) -> Text {
  lit = tab.name_of(css(".places [aria-current=true]"))
  if tab.is_visible("Try it") { "{lit}: editing" } else { "{lit}: {readings(tab)[1]}" }
}

test "each kind of place leads to each other, and keeps its own aims" {
  set_time_limit(5m)
  tab = open_game()
  tab.type("Push", "41")
  for (title, push) in [("Ann", "42"), ("Bob", "43")] {
    tab.visit("/#{retitled(first_link, title).fragment()}")
    expect comes_to_say(tab, title)
    tab.type("Push", push)
  }

  expect tab.address() != "/"
  tab.click("Make a puzzle")
  expect tab.address() == "/"
  tab.click("Try it")
  tab.type("Push", "44")
  places: List<(List<Text>, Text)> = [
    (["After You, 0 stars"], "After You, 0 stars: 41%"),
    (["Ann, shared, 0 stars"], "Ann, shared, 0 stars: 42%"),
    (["Bob, shared, 0 stars"], "Bob, shared, 0 stars: 43%"),
    (["Make a puzzle"], "Make a puzzle: editing"),
    (["Make a puzzle", "Try it"], "Make a puzzle: 44%"),
  ]

  for from in places {
    for to in places {
      for (buttons, shown) in [from, to] {
        for button in buttons { tab.click(button) }
        expect whereabouts(tab) == shown
      }
    }
  }
}

test "a double click removes only the open shared puzzle, and the first with no stars opens" {
  set_time_limit(3m)
  tab = open_game()
  win(tab, -15, aims: after_you_aims)
  for title in ["Ann", "Bob"] { follow(tab, "/#{retitled(first_link, title).fragment()}") }
  tab.click("Ann, shared, 0 stars")
  tab.double_click("Remove Ann")
  expect listed(tab) == ["Bob"] and open_title(tab) == ["The Keystone"]
}

test "the last puzzle leads back to the first" {
  set_time_limit(3m)
  tab = open_game(puzzle: "The Grand Finale")
  take_hints(tab, 5)
  win(tab, 0)
  expect tab.is_visible("The Grand Finale, 2 stars")
  expect tally(tab) == ["5 / 5", "135 / 135", "1 / 1"]
  tab.click("Back to the first")
  expect open_title(tab) == ["After You"]
}
