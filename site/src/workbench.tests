import test_tabs { BrowserTab, css, wait }
import ./helpers { after_you_aims, first_link, largest, retitled }
import ./pages {
  aims_shown, build, color, comes_to_say, open_workshop, piece_shown, refusal, set, settings, win,
}

with test_tabs

test "the draft begins as a copy of the open puzzle, and the browser keeps it" {
  tab = open_workshop(puzzle: "Mind the Drum")
  expect settings(tab) == ["Mind the Drum", "400", "225", "108"]
  expect tab.texts(css(".cast button")) == ["Moon", "Devil", "Cat", "Drum 1"]
  tab.click("Drum 1")
  expect piece_shown(tab) == ["400", "345", "30"]

  set(tab, "Door's gap", "300")
  tab.type("Beach balls slider", "27")
  tab.reload()
  tab.click("Make a puzzle")
  expect settings(tab) == ["Mind the Drum", "400", "300", "27"]
}

test "the King goes up to each limit, and the page says which one stops him" {
  tab = open_workshop()
  across = "A piece has to lie wholly within 20 to 780 across."
  down = "A piece has to lie wholly within 150 to 380 down."
  overlap = "Two pieces may touch, but not overlap."
  for (field, typed, said, left) in [
    ("Across", "77", "", "77 230 57"),
    ("Down", "207", "", "77 207 57"),
    ("Across", "76", across, "77 207 57"),
    ("Down", "206", down, "77 207 57"),
    ("Across", "150", "", "150 207 57"),
    ("Down", "323", "", "150 323 57"),
    ("Down", "324", down, "150 323 57"),
    ("Down", "290", "", "150 290 57"),
    ("Across", "446", "", "446 290 57"),
    ("Across", "447", overlap, "446 290 57"),
    ("Radius", "58", overlap, "446 290 57"),
    ("Radius", "34", "A head's radius has to be 35 to 70.", "446 290 57"),
    ("Radius", "40.5", "The numbers have to be whole.", "446 290 57"),
    ("Across", "9007199254740991", across, "446 290 57"),
  ] {
    set(tab, field, typed)
    expect refusal(tab) == said and piece_shown(tab).join(" ") == left
  }
}

test "neither of two heads can be removed, and the Queen can't become a second King" {
  tab = open_workshop()
  for name in ["King", "Queen"] {
    tab.click(css(".cast button", text: name))
    tab.click("Remove this piece")
    expect refusal(tab) == "There have to be 2 to 6 heads."
  }

  tab.type("Character", "King")
  expect refusal(tab) == "Each head has to be a different character."
  expect tab.value("Character") == "queen"
  tab.type("Character", "Frog")
  expect tab.texts(css(".cast button")) == ["King", "Frog"] and refusal(tab) == ""
}

test "a title that's too long or blank isn't taken, and the one before stays" {
  tab = open_workshop()
  for title in ["x".repeat(31), "   "] {
    set(tab, "Title", title)
    expect refusal(tab) == "A title has 1 to 30 characters, and can't be blank."
    expect tab.value("Title") == "After You"
  }

  tab.type("Title", "🎪".repeat(30))
  tab.reload()
  tab.click("Make a puzzle")
  expect tab.value("Title") == "🎪".repeat(30)
}

test "the largest puzzle can be made, and takes no seventh head or fourth drum" {
  set_time_limit(3m)
  tab = open_workshop()
  tab.resize(each(1280, 320), 800)
  build(tab, largest)
  tab.click("Add a head")
  expect refusal(tab) == "There have to be 2 to 6 heads."
  tab.click("Add a drum")
  expect refusal(tab) == "There can be only 3 drums."
  expect tab.count(css(".cast button")) == 9
  expect not tab.overflows_horizontally(css("html, .cast button, .tools button"))
}

fn shows_drum_at(tab: BrowserTab, x: F64, y: F64) -> Bool {
  wait(200ms)
  color(tab, x, y + 10.0).g > 200
}

test "a drum shows on the ramp where it's put, until it's removed" {
  tab = open_workshop()
  tab.click("Add a drum")
  set(tab, "Across", "40")
  set(tab, "Down", "360")
  expect shows_drum_at(tab, 40.0, 360.0)
  tab.click("Remove this piece")
  expect not shows_drum_at(tab, 40.0, 360.0)
}

test "two tabs that are in the workshop keep each other's changes" {
  (first, second) = (open_workshop(puzzle: "Mind the Drum"), open_workshop())
  first.click("Drum 1")
  second.click("Drum 1")
  set(first, "Door's gap", "300")
  second.click("Remove this piece")
  set(first, "Radius", "40")
  for tab in [first, second] {
    expect settings(tab) == ["Mind the Drum", "400", "300", "108"]
    expect tab.texts(css(".cast button")) == ["Moon", "Devil", "Cat"]
  }
}

fn copy_into_draft(tab: BrowserTab, original: Str, answer: Str) {
  tab.type("Puzzle to copy", original)
  tab.click("Copy")
  tab.click(answer)
}

test "the draft is replaced only after a yes, and the copy brings no aims and no win" {
  set_time_limit(3m)
  tab = open_workshop()
  tab.click("Try it")
  win(tab, -15, aims: after_you_aims)
  tab.click("Edit")
  copy_into_draft(tab, "Four Abreast", "Cancel")
  expect settings(tab) == ["After You", "400", "190", "54"] and tab.is_visible("Share")

  copy_into_draft(tab, "After You", "Replace")
  expect not tab.is_visible("Share")
  tab.click("Try it")
  expect aims_shown(tab) == ["King 0, 30", "Queen 0, 30"]
}

test "a shared puzzle can be copied, without its maker's answer" {
  set_time_limit(3m)
  tab = open_workshop(puzzle: "Four Abreast")
  tab.visit("/#{retitled(first_link, "A gift").fragment()}")
  expect comes_to_say(tab, "A gift")
  tab.click("Hint")
  tab.click("Make a puzzle")
  copy_into_draft(tab, "A gift (shared)", "Replace")
  expect settings(tab) == ["A gift", "400", "190", "54"] and not tab.is_visible("Share")
  tab.click("Try it")
  tab.press("h")
  expect aims_shown(tab) == ["King 0, 30", "Queen 0, 30"]
}
