import test_tabs { BrowserTab, becomes_true, css, open_blank_tab, wait }
import ./aim { Aim }
import ./helpers {
  after_you_aims, first_link, largest, largest_aims, link_to, little_and_large_aims, low_arch_aims,
  retitled, with_corner_drum,
}
import ./link { Link }
import ./pages {
  aims_shown, build, checking, comes_to_say, follow, jam, listed, new_tab, open_title,
  open_workshop, set, settings, shared_address, shoot, take_hints, tally, win,
}

with test_tabs

fn address_of(link: Link) -> Text { "/#{link.fragment()}" }

fn is_on_shared(tab: BrowserTab) -> Bool { tab.count(css(".shared [aria-current=true]")) == 1 }

test "a friend gets the maker's puzzle, title and hints, and stars for that puzzle alone" {
  set_time_limit(5m)
  maker = open_workshop(puzzle: "Little and Large")
  maker.click("Try it")
  win(maker, -18, aims: little_and_large_aims)
  maker.click("Edit")
  title = `Grr, <b>"né"</b> & 50% #1?`
  maker.type("Title", title)
  address = shared_address(maker)
  maker.close()

  tab = new_tab(browser: "friend")
  follow(tab, address)
  expect listed(tab) == [title] and open_title(tab) == [title]
  expect aims_shown(tab) == ["Cat 0, 30", "King 0, 30", "Frog 0, 30"]
  take_hints(tab, 3)
  expect aims_shown(tab) == ["Cat 48, 60", "King 25, 19", "Frog -59, 42"]
  win(tab, -18)
  expect tab.is_visible("{title}, shared, 2 stars") and tab.stored_keys(:local) == ["shared"]
  tab.click("Back to the first")
  expect open_title(tab) == ["After You"]
}

test "the largest puzzle is won and shared, and opens on a desktop and on a phone" {
  set_time_limit(5m)
  maker = open_workshop()
  build(maker, largest)
  maker.click("Try it")
  win(maker, -15, aims: largest_aims)
  expect tally(maker)[..2] == ["6 / 6", "135 / 135"]
  address = shared_address(maker)
  maker.close()

  for width in [1280, 390] {
    tab = new_tab(browser: "{width}", width: width)
    follow(tab, address)
    expect is_on_shared(tab) and tally(tab) == ["0 / 6", "0 / 135", "0 / 1"]
    expect not tab.overflows_horizontally(css("html, .cast button"))
    tab.close()
  }
}

test "a link that's cut off, breaks a limit or doesn't win is refused, and nothing of it is kept" {
  set_time_limit(5m)
  whole = address_of(first_link)
  tab = new_tab(browser: "friend")
  for (address, said) in [
    (Text(whole.first_bytes(whole.size / 2)), "can't be read"),
    (address_of(Link { ..first_link, shot: 0 }), "don't win"),
    (address_of(retitled(first_link, "x".repeat(31))), "A title has 1 to 30 characters"),
    (address_of(with_corner_drum(first_link)), "don't win"),
    (Text("/#puzzle=%E0%A4%A"), "can't be read"),
  ] {
    follow(tab, address)
    expect tab.count(css(".toast")) == 1 and tab.has_text(css(".toast"), said)
    expect listed(tab).is_empty() and tab.stored_keys(:local).is_empty() and tab.address() == "/"
    expect tab.attribute("After You, 0 stars", "aria-current") == "true"
  }

  follow(tab, whole)
  expect tab.count(css(".toast")) == 0 and is_on_shared(tab)
}

test "the game goes on while a link is checked, shows nothing of its win, and can cancel it" {
  set_time_limit(3m)
  tab = new_tab(browser: "friend")
  tab.visit(address_of(first_link))
  wait(2s)
  tab.type("Push", "77")
  expect tab.is_visible(checking) and tally(tab) == ["0 / 2", "0 / 54", "0 / 1"]
  expect becomes_true(30s, () => is_on_shared(tab))
  expect aims_shown(tab) == ["King 0, 30", "Queen 0, 30"]
  tab.click("After You, 0 stars")
  expect aims_shown(tab) == ["King 0, 77", "Queen 0, 30"]

  tab.visit(address_of(retitled(first_link, "Another")))
  tab.click("Cancel")
  wait(10s)
  expect listed(tab) == ["After You"] and not tab.is_visible(checking)
}

test "a removed puzzle comes back as it was, and a second win's link is the same puzzle" {
  set_time_limit(5m)
  tab = new_tab(browser: "friend")
  follow(tab, address_of(first_link))
  jam(tab, aims: after_you_aims)
  shoot(tab, 0)
  expect comes_to_say(tab, "Not everything came through.")
  tab.click("Remove After You")
  tab.reload()
  expect listed(tab).is_empty() and not tab.is_visible(checking)

  follow(tab, address_of(first_link))
  expect listed(tab) == ["After You"] and aims_shown(tab) == ["King 52, 53", "Queen -45, 29"]
  win(tab, -15, aims: after_you_aims)
  expect tab.texts(css(".earned")) == ["★ Cleared", "★ No hints"]
  tab.click("After You, 0 stars")
  expect aims_shown(tab) == ["King 0, 30", "Queen 0, 30"]

  tab.click("Make a puzzle")
  set(tab, "Beach balls", "99")
  draft = tab.stored(:local, "draft")
  follow(tab, address_of(link_to(first_link.design, low_arch_aims, 2)))
  expect listed(tab) == ["After You"] and tab.is_visible("After You, shared, 2 stars")
  take_hints(tab, 2)
  expect aims_shown(tab) == ["King 52, 53", "Queen -45, 29"]
  tab.click("Make a puzzle")
  expect settings(tab) == ["After You", "400", "190", "99"] and tab.stored(:local, "draft") == draft
}

test "two tabs that check links at the same time keep both puzzles, and each other's aims" {
  set_time_limit(3m)
  (first, second) = (new_tab(), new_tab())
  first.visit(address_of(retitled(first_link, "One")))
  wait(100ms)
  second.visit(address_of(retitled(first_link, "Two")))
  expect becomes_true(30s, () => is_on_shared(first) and is_on_shared(second))
  first.type("Push", "41")
  second.type("Push", "42")
  second.reload()
  expect becomes_true(30s, () => is_on_shared(second))
  expect listed(second) == ["One", "Two"] and aims_shown(second)[0] == "King 0, 42"
  second.click("One, shared, 0 stars")
  expect aims_shown(second)[0] == "King 0, 41"
  win(second, -15, aims: after_you_aims)
  second.click("Next puzzle")
  expect open_title(second) == ["Two"]
}

test "a link opens, and the workshop works, in a browser that can't keep anything" {
  set_time_limit(3m)
  tab = new_tab(browser: "friend")
  tab.set_storage_full(true)
  follow(tab, address_of(retitled(first_link, "Kept or not")))
  expect open_title(tab) == ["Kept or not"]
  tab.click("Make a puzzle")
  set(tab, "Beach balls", "99")
  expect settings(tab) == ["Kept or not", "400", "190", "99"]
}

test "a link that's refused is refused aloud again, once its notice has been put away" {
  tab = new_tab(browser: "friend")
  for _ in 0..2 {
    follow(tab, "/#puzzle=eyJ")
    expect tab.has_text(css(".toast"), "can't be read")
    tab.click("OK")
    wait(1s)
  }
}

// These were made before a trembling arch could settle. A jam that came a tick sooner or later
// could spoil their wins.
const old_after_you =
  "/#puzzle=eyJkZXNpZ24iOnsidGl0bGUiOiJBZnRlciBZb3UiLCJsYXlvdXQiOnsiZG9vciI6NDAwLCJnYXAiOjE5M"
    + "CwiYmVhY2hfYmFsbHMiOjU0LCJwaWVjZXMiOlt7IndobyI6ImtpbmciLCJ4IjoxNTAsInkiOjIzMCwicmFkaXVzIjo"
    + "1N30seyJ3aG8iOiJxdWVlbiIsIngiOjU2MCwieSI6MjkwLCJyYWRpdXMiOjU3fV19fSwiYWltcyI6W1sia2luZyIse"
    + "yJsZWFuIjo1MiwicG93ZXIiOjUzfV0sWyJxdWVlbiIseyJsZWFuIjotNDUsInBvd2VyIjoyOX1dXSwic2hvdCI6N30"

const old_little_and_large =
  "/#puzzle=eyJkZXNpZ24iOnsidGl0bGUiOiJMaXR0bGUgYW5kIExhcmdlIiwibGF5b3V0Ijp7ImRvb3IiOjQwMCwiZ"
    + "2FwIjoyNDAsImJlYWNoX2JhbGxzIjo4MSwicGllY2VzIjpbeyJ3aG8iOiJjYXQiLCJ4IjoxMjAsInkiOjIyMCwicmF"
    + "kaXVzIjozOH0seyJ3aG8iOiJraW5nIiwieCI6MzMwLCJ5IjoyNDAsInJhZGl1cyI6Njh9LHsid2hvIjoiZnJvZyIsI"
    + "ngiOjY2MCwieSI6MjYwLCJyYWRpdXMiOjUwfV19fSwiYWltcyI6W1siY2F0Iix7ImxlYW4iOjQ4LCJwb3dlciI6NjB"
    + "9XSxbImtpbmciLHsibGVhbiI6MjUsInBvd2VyIjoxOX1dLFsiZnJvZyIseyJsZWFuIjotNTksInBvd2VyIjo0Mn1dX"
    + "Swic2hvdCI6LTE4fQ"

test "a link that was sent long ago still opens, and its maker's win still clears it" {
  set_time_limit(3m)
  (address, aims, shot) = each<(Str, List<Aim>, Int)>(
    (old_after_you, after_you_aims, 7),
    (old_little_and_large, little_and_large_aims, -18),
  )

  tab = new_tab(browser: "friend")
  follow(tab, address)
  expect is_on_shared(tab)
  win(tab, shot, aims: aims)
}
