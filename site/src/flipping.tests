// Flip, as a maker and their friend see it.
import test_tabs { BrowserTab, becomes_true, css, wait }
import ./helpers { after_you_aims, aims_of, largest, largest_aims, largest_flipped }
import ./link
import ./pages {
  aims_shown, build, chosen, color, comes_to_say, follow, jam, listed, new_tab, open_game,
  open_workshop, piece_shown, pieces_shown, refusal, set, set_aims, settings, shared_address, shoot,
  take_hints, tally, win,
}

with test_tabs

test "a flip mirrors the door, the pieces and the aims, and keeps the chosen piece" {
  set_time_limit(3m)
  tab = open_workshop(puzzle: "The Side Door")
  tab.click("Add a drum")
  for (field, typed) in [("Down", "350"), ("Across", "750"), ("Radius", "30")] {
    set(tab, field, typed)
  }

  tab.click("Try it")
  set_aims(tab, aims_of([(66, 88), (-90, 0)]))
  tab.click("Edit")
  tab.click(css(".cast button", text: "Queen"))
  tab.click("Flip")
  expect settings(tab) == ["The Side Door", "280", "235", "108"] and not tab.is_visible("Share")
  expect chosen(tab) == "Queen"
  expect pieces_shown(tab)
    == ["Devil 690 230 52", "Queen 530 230 52", "Frog 370 230 52", "Drum 1 50 350 30"]
  wait(200ms)
  expect color(tab, 50.0, 360.0).g > 200 and color(tab, 750.0, 360.0).g < 100

  tab.click("Try it")
  expect aims_shown(tab) == ["Frog 0, 30", "Queen 90, 0", "Devil -66, 88"]
}

test "F flips the draft once, but not in a field, in a dialog, or while it's being tried" {
  tab = open_workshop(puzzle: "The Side Door")
  tab.key_down("f")
  tab.key_repeat("f")
  tab.key_up("f")
  flipped = tab.stored(:local, "draft")
  expect settings(tab)[1] == "280"

  tab.type("Title", "")
  for key in ["shift+f", "l", "u", "f", "f"] {
    tab.press_in("Title", key)
    expect settings(tab)[1] == "280"
  }

  expect settings(tab)[0] == "Fluff"
  set(tab, "Title", "The Side Door")
  for (opener, closer) in [("How to play", "Back to the ramp"), ("Try it", "Edit")] {
    tab.click(opener)
    tab.press("f")
    tab.click(closer)
    expect tab.stored(:local, "draft") == flipped
  }

  tab.press_in("Character", "f")
  expect settings(tab)[1] == "280"
}

test "a flip takes a number that's still being typed, and clears a refusal" {
  tab = open_workshop()
  tab.type("Across", "160")
  tab.click("Flip")
  expect piece_shown(tab) == ["640", "230", "57"]
  set(tab, "Across", "999")
  tab.click("Flip")
  expect piece_shown(tab) == ["160", "230", "57"] and refusal(tab) == ""
}

test "two tabs that are in the workshop keep each other's flips and changes" {
  (first, second) = (open_workshop(puzzle: "The Side Door"), open_workshop(puzzle: "The Side Door"))
  first.click("Flip")
  set(second, "Across", "700")
  first.click("Flip")
  for tab in [first, second] {
    expect settings(tab)[1] == "520" and piece_shown(tab) == ["100", "230", "52"]
  }
}

const checking = "Checking the flipped win…"
const lost = "Your win doesn't work flipped. Win again, or flip back"

// What's said in Share's place, once any check is over.
fn verdict(tab: BrowserTab) -> Text {
  expect becomes_true(30s, () => not tab.is_visible(checking))
  tab.texts(css(".share")).join("")
}

fn after_you_won(shot: Int) -> BrowserTab {
  tab = open_workshop()
  tab.click("Try it")
  win(tab, shot, aims: after_you_aims)
  tab.click("Edit")
  tab
}

test "a win flips with its draft, so a friend can clear that, and it flips back to the same link" {
  set_time_limit(5m)
  maker = after_you_won(-15)
  noted = shared_address(maker)
  maker.click("Flip")
  expect pieces_shown(maker) == ["King 650 230 57", "Queen 240 290 57"]
  expect verdict(maker) == "Share"
  maker.reload()
  maker.click("Make a puzzle")
  flipped = shared_address(maker)

  tab = new_tab(browser: "friend")
  follow(tab, flipped)
  take_hints(tab, 2)
  expect aims_shown(tab) == ["Queen 45, 29", "King -52, 53"]
  win(tab, 15)
  expect tally(tab)[..2] == ["2 / 2", "54 / 54"]

  maker.press("f")
  expect piece_shown(maker) == ["150", "230", "57"] and shared_address(maker) == noted
  maker.click("Try it")
  expect aims_shown(maker) == ["King 52, 53", "Queen -45, 29"]
  maker.click("Edit")
  follow(tab, noted)
  expect listed(tab) == ["After You", "After You"]
  expect tab.texts(css(".shared li:first-child b")) == ["★★"]
  expect tab.count("After You, shared, 0 stars") == 1

  set(maker, "Beach balls", "55")
  expect verdict(maker) == "Win it, and you can share it"
  maker.click("Flip")
  expect verdict(maker) == "Win it, and you can share it"
  set(maker, "Beach balls", "54")
  expect shared_address(maker) == flipped
}

test "the largest puzzle is flipped and shared on a phone, and a friend clears it" {
  set_time_limit(5m)
  maker = open_workshop()
  build(maker, largest)
  maker.click("Try it")
  win(maker, -15, aims: largest_aims)
  maker.click("Edit")
  maker.resize(390, 800)
  maker.click("Flip")
  expect settings(maker)[1] == "520" and verdict(maker) == "Share"
  expect not maker.overflows_horizontally(css("html, .tools button"))
  address = shared_address(maker)
  maker.close()
  sent = link.read(address[2..]) else panic("Share's link is unreadable")
  expect sent.design.layout == largest_flipped.design.layout.in_order() and sent.shot == 15

  tab = new_tab(browser: "friend")
  follow(tab, address)
  take_hints(tab, 6)
  expect aims_shown(tab) == [
    "King -20, 30", "Jester 27, 19", "Frog 40, 12", "Cat -37, 5", "Queen -43, 12", "Devil -38, 20",
  ]
  win(tab, 15)
  expect tally(tab)[..2] == ["6 / 6", "135 / 135"]
}

test "a win that's lost in a flip gives no link, until it's flipped back or won again" {
  set_time_limit(5m)
  tab = after_you_won(7)
  noted = shared_address(tab)
  tab.press("f")
  expect not tab.is_visible("Share") and verdict(tab) == lost
  tab.resize(320, 700)
  expect tab.bounding_box(css(".share small")).height <= tab.bounding_box(css(".share")).height
  tab.press("f")
  expect shared_address(tab) == noted

  tab.press("f")
  tab.click("Try it")
  expect verdict(tab) == lost
  jam(tab)
  shoot(tab, -7)
  expect comes_to_say(tab, "Not everything came through.")
  tab.click("Rebuild")
  win(tab, 15)
  expect tab.is_visible("Share")
}

test "a flipped win's check outlasts a reload, and another tab's flips and new title" {
  set_time_limit(5m)
  (shot, expected) = each((-15, "Share"), (7, lost))
  first = after_you_won(shot)
  first.click("Flip")
  wait(1s)
  first.reload()
  first.click("Make a puzzle")
  second = open_workshop()
  for _ in 0..2 {
    expect first.is_visible(checking) and second.is_visible(checking)
    second.click("Flip")
    expect first.is_visible("Share")
    second.click("Flip")
    second.type("Title", "You After")
    wait(1s)
  }

  expect verdict(first) == expected and verdict(second) == expected
}

// The page saved this before it had Flip.
const old_draft = `{"design":{"title":"After You","layout":{"door":400,"gap":190,"beach_balls":54,`
  + `"pieces":[{"who":"king","x":150,"y":230,"radius":57},`
  + `{"who":"queen","x":560,"y":290,"radius":57}]}},`
  + `"aims":[["king",{"lean":52,"power":53}],["queen",{"lean":-45,"power":29}]],`
  + `"last_win":{"layout":{"door":400,"gap":190,"beach_balls":54,`
  + `"pieces":[{"who":"king","x":150,"y":230,"radius":57},`
  + `{"who":"queen","x":560,"y":290,"radius":57}]},`
  + `"aims":[["king",{"lean":52,"power":53}],["queen",{"lean":-45,"power":29}]],`
  + `"shot":-15,"ticks":500}}`

const old_address =
  "/#puzzle=eyJkZXNpZ24iOnsidGl0bGUiOiJBZnRlciBZb3UiLCJsYXlvdXQiOnsiZG9vciI6NDAwLCJn"
    + "YXAiOjE5MCwiYmVhY2hfYmFsbHMiOjU0LCJwaWVjZXMiOlt7IndobyI6ImtpbmciLCJ4IjoxNTAsInkiOjIzMCwicmFk"
    + "aXVzIjo1N30seyJ3aG8iOiJxdWVlbiIsIngiOjU2MCwieSI6MjkwLCJyYWRpdXMiOjU3fV19fSwiYWltcyI6W1sia2lu"
    + "ZyIseyJsZWFuIjo1MiwicG93ZXIiOjUzfV0sWyJxdWVlbiIseyJsZWFuIjotNDUsInBvd2VyIjoyOX1dXSwic2hvdCI6"
    + "LTE1fQ"

test "a draft that was saved before Flip gives the link that it gave then, and can be flipped" {
  set_time_limit(3m)
  tab = open_game()
  tab.store(:local, "draft", old_draft)
  tab.click("Make a puzzle")
  expect shared_address(tab) == old_address
  tab.click("Flip")
  expect verdict(tab) == "Share"
}
