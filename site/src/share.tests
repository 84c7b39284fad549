import json
import test_tabs { BrowserTab, css, wait }
import ./draft { Draft, Win }
import ./helpers { after_you_aims, first_link, little_and_large_aims }
import ./referee { Referee }
import ./pages { comes_to_say, jam, open_game, open_workshop, set, shared_address, shoot, win }

with test_tabs

fn shared_link(tab: BrowserTab) -> Link {
  link.read(shared_address(tab)[2..]) else panic("Share's link is unreadable")
}

test "Share comes with a win, outlasts a reload and a new title, and goes with any other edit" {
  set_time_limit(3m)
  tab = open_workshop(puzzle: "Little and Large")
  expect not tab.is_visible("Share")
  tab.click("Try it")
  expect not tab.is_visible("Share")
  win(tab, -18, aims: little_and_large_aims)
  expect tab.is_visible("Share")
  tab.reload()
  tab.click("Make a puzzle")
  expect tab.is_visible("Share") and tab.is_visible("Little and Large, 0 stars")

  title = `Grr, <b>"né"</b> & 50% #1?`
  tab.type("Title", title)
  expect tab.is_visible("Try it") and shared_link(tab).design.title == title
  set(tab, "Beach balls", "82")
  expect not tab.is_visible("Share")
  set(tab, "Beach balls", "81")
  expect shared_link(tab).design.layout.beach_balls == 81
}

test "the link holds the roll and the shot that won, and not a miss before or an aim since" {
  set_time_limit(3m)
  tab = open_workshop()
  tab.click("Try it")
  jam(tab, aims: after_you_aims)
  shoot(tab, 0)
  expect comes_to_say(tab, "Not everything came through.")
  tab.click("Shoot again")
  shoot(tab, -15)
  expect comes_to_say(tab, "is in storage.")
  tab.click("Replay")
  tab.type("Push", "99")
  expect shared_link(tab) == first_link

  tab.click("Share")
  tab.click("Copy link")
  expect tab.copied() == tab.value("Link") and tab.is_visible("Copied.")
}

test "time spent over the cannon, or on the applause, isn't part of a win's two minutes" {
  set_time_limit(5m)
  tab = open_workshop()
  tab.click("Try it")
  jam(tab, aims: after_you_aims)
  wait(10s)
  shoot(tab, -15)
  expect comes_to_say(tab, "is in storage.")
  wait(2s)

  var referee = Referee(first_link.fragment()), ticks = 0
  while referee.work() is none { ticks += 1 }
  expect (tab.stored(:local, "draft") else "").contains(`"ticks":` + "{ticks}}")
}

// No win that takes two minutes is known, so the draft is saved as if it had had one.
test "a win of over two minutes can't be shared, and the page says so" {
  ticks = each(7200, 7201)
  var draft = Draft(first_link.design)
  draft.record(Win { layout: first_link.design.layout, aims: first_link.aims, shot: -15, ticks })
  tab = open_game()
  tab.store(:local, "draft", json.encode(draft))
  for button in ["Make a puzzle", "Try it"] {
    tab.click(button)
    said = if ticks == 7200 {
      "Share"
    } else {
      "That win took over two minutes, so it can't be shared"
    }

    expect tab.texts(css(".share")) == [said]
  }
}
