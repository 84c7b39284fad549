// Flip, as a maker and their friend see it.
import test_tabs { BrowserTab, TestColor, css, wait }
import ./pages { aims_on_show, color, open_workshop, piece_shown, refusal, set, settings }

with test_tabs

// Each piece's place and radius. This leaves the last one chosen.
fn pieces_on_show(tab: BrowserTab) -> List<Text> {
  tab.texts(css(".cast button")).map(name => {
    tab.click(css(".cast button", text: name))
    "{name} {piece_shown(tab).join(" ")}"
  })
}

fn aim(tab: BrowserTab, name: Str, lean: Int, power: Int) {
  tab.click(name)
  tab.type("Direction", "{lean}")
  tab.type("Push", "{power}")
}

test "a flip mirrors the door, the pieces and the aims, and keeps the chosen piece" {
  set_time_limit(3m)
  tab = open_workshop("The Side Door")
  tab.click("Add a drum")
  for (field, typed) in [("Down", "350"), ("Across", "750"), ("Radius", "30")] {
    set(tab, field, typed)
  }

  tab.click("Try it")
  aim(tab, "Devil", 66, 88)
  aim(tab, "Queen", -90, 0)
  tab.click("Edit")
  tab.click(css(".cast button", text: "Queen"))
  tab.click("Flip")
  expect settings(tab) == ["The Side Door", "280", "235", "108"] and not tab.is_visible("Share")
  expect tab.texts(css(".cast [aria-pressed=true]")) == ["Queen"]
  expect pieces_on_show(tab)
    == ["Devil 690 230 52", "Queen 530 230 52", "Frog 370 230 52", "Drum 1 50 350 30"]
  wait(200ms)
  expect color(tab, 50.0, 360.0).g > 200 and color(tab, 750.0, 360.0).g < 100

  tab.click("Try it")
  expect aims_on_show(tab) == ["Frog 0, 30", "Queen 90, 0", "Devil -66, 88"]
}

test "F flips the draft once, but not in a field, in a dialog, or while it's being tried" {
  tab = open_workshop("The Side Door")
  tab.key_down("f")
  tab.key_repeat("f")
  tab.key_up("f")
  flipped = tab.stored(:local, "draft")
  expect settings(tab)[1] == "280"

  tab.type("Title", "")
  for key in ["shift+f", "l", "u", "f", "f"] {
    tab.press_in("Title", key)
    expect settings(tab)[1] == "280"
  }

  expect settings(tab)[0] == "Fluff"
  set(tab, "Title", "The Side Door")
  for (opener, closer) in [("How to play", "Back to the ramp"), ("Try it", "Edit")] {
    tab.click(opener)
    tab.press("f")
    tab.click(closer)
    expect tab.stored(:local, "draft") == flipped
  }

  tab.press_in("Character", "f")
  expect settings(tab)[1] == "280"
}

test "a flip takes a number that's still being typed, and clears a refusal" {
  tab = open_workshop("After You")
  tab.type("Across", "160")
  tab.click("Flip")
  expect piece_shown(tab) == ["640", "230", "57"]
  set(tab, "Across", "999")
  tab.click("Flip")
  expect piece_shown(tab) == ["160", "230", "57"] and refusal(tab) == ""
}

test "two tabs that are in the workshop keep each other's flips and changes" {
  (first, second) = (open_workshop("The Side Door"), open_workshop("The Side Door"))
  first.click("Flip")
  set(second, "Across", "700")
  first.click("Flip")
  for tab in [first, second] {
    expect settings(tab)[1] == "520" and piece_shown(tab) == ["100", "230", "52"]
  }
}
