// Numbers that are typed in the workshop, and left with no Enter. The draft is a copy of After You.
import test_tabs { BrowserTab, css, wait }
import ./pages {
  Hand, chosen, drag, open_title, open_workshop, piece_shown, pieces_shown, refusal, set,
}

with test_tabs

const queen = (560.0, 290.0)

test "a number goes to the piece that it was typed for, when another is tapped on the ramp" {
  hand = each(Hand.mouse, Hand.finger)
  tab = open_workshop(hand: hand)
  tab.type("Radius", "45")
  hand.tap_at(tab, queen)
  expect chosen(tab) == "Queen" and tab.value("Radius") == "57"
  hand.tap(tab, "King")
  expect tab.value("Radius") == "45"

  tab.type("Across", "200")
  hand.tap_at(tab, queen)
  expect pieces_shown(tab) == ["King 200 230 45", "Queen 560 290 57"]
  tab.reload()
  hand.tap(tab, "Make a puzzle")
  expect pieces_shown(tab) == ["King 200 230 45", "Queen 560 290 57"]
}

// Whatever a maker may go straight on to.
type Step = tap_on(F64, F64) | drag_by(from: (F64, F64), to: (F64, F64)) | button(Str) | slider(Str)

const steps: List<Step> = [
  :tap_on(560.0, 290.0),
  :tap_on(400.0, 550.0),
  :drag_by((560.0, 290.0), (640.0, 260.0)),
  :drag_by((160.0, 240.0), (260.0, 270.0)),
  :button("Queen"),
  :button("Flip"),
  :button("Add a drum"),
  :button("Add a head"),
  :slider("Across slider"),
  :slider("Radius slider"),
]

fn take_step(tab: BrowserTab, hand: Hand, step: Step) {
  match step {
    :tap_on(x, y) => hand.tap_at(tab, (x, y))
    :drag_by(from, to) => hand.drag(tab, from, to)
    :button(label) => hand.tap(tab, label)
    :slider(label) if hand == :mouse => tab.click(label)
    :slider(label) => {
      tab.finger_down(label, 30.0, 8.0)
      tab.finger_move(label, 70.0, 8.0)
      tab.finger_up()
    }
  }
}

// The piece that's on show, and the draft that's kept once the focus has moved on.
fn outcome(tab: BrowserTab) -> List<Text> {
  shown = [chosen(tab)] + piece_shown(tab)
  tab.focus("Title")
  shown + [tab.stored(:local, "draft") else panic("no draft is kept")]
}

fn start_over(tab: BrowserTab) {
  tab.click("Copy")
  tab.click("Replace")
}

test "whatever is done next, a typed number comes to just what it would after Enter" {
  set_time_limit(5m)
  hand = each(Hand.mouse, Hand.finger)
  (field, typed) = each(("Across", "170"), ("Radius", "45"), ("Door's gap", "200"))
  tab = open_workshop(hand: hand)
  for step in steps {
    [entered, left] = [true, false].map(has_enter => {
      start_over(tab)
      tab.type(field, typed)
      if has_enter { tab.press("enter") }
      take_step(tab, hand, step)
      outcome(tab)
    }) else panic("there are two ways")

    expect left == entered
  }
}

test "a number isn't given to the piece that takes its own piece's place, by another tab's change" {
  (first, second) = (open_workshop(), open_workshop())
  second.click("Add a head")
  second.click("King")
  first.type("Radius", "45")
  second.click("Remove this piece")
  first.press("enter")
  expect pieces_shown(first)[0] == "Queen 560 290 57"
}

const bad_gap = "The door's gap has to be 150 to 340."

test "a refused number is explained even in the try that follows it, until the next tap or key" {
  hand = each(Hand.mouse, Hand.finger)
  tab = open_workshop(hand: hand)
  tab.type("Door's gap", "140")
  hand.tap(tab, "Try it")
  wait(5s)
  expect tab.is_visible("Roll") and refusal(tab) == bad_gap

  if each(true, false) { tab.press("n") } else { hand.tap(tab, "Queen") }
  expect refusal(tab) == ""
  hand.tap(tab, "Edit")
  expect tab.value("Door's gap") == "190" and refusal(tab) == ""
}

test "a tap that follows a refused number does its usual job, and the number is explained" {
  hand = each(Hand.mouse, Hand.finger)
  (button, name, across) = each(("Queen", "Queen", "560"), ("Flip", "King", "650"))
  tab = open_workshop(hand: hand)
  tab.type("Door's gap", "140")
  hand.tap(tab, button)
  expect chosen(tab) == name and tab.value("Across") == across and refusal(tab) == bad_gap

  tab.type("Door's gap", "140")
  hand.tap(tab, "Add a drum")
  expect chosen(tab) == "Drum 1" and tab.value("Door's gap") == "190" and refusal(tab) == bad_gap
}

test "a number that would make an overlap is explained after a tap on the ramp" {
  hand = each(Hand.mouse, Hand.finger)
  tab = open_workshop(hand: hand)
  tab.type("Across", "500")
  hand.tap_at(tab, queen)
  expect chosen(tab) == "Queen" and refusal(tab) == "Two pieces may touch, but not overlap."
  set(tab, "Beach balls", "55")
  expect refusal(tab) == "" and pieces_shown(tab) == ["King 150 230 57", "Queen 560 290 57"]
}

test "whichever button or step follows a refused number, the page says why until the next tap" {
  set_time_limit(5m)
  hand = each(Hand.mouse, Hand.finger)
  (field, typed, words) =
    each(("Door's gap", "140", bad_gap), ("Radius", "4.5", "The numbers have to be whole."))

  tab = open_workshop(hand: hand)
  others = [Step.button("Remove this piece"), :button("Make a puzzle"), :button("Sound is on")]
  for step in steps + others {
    start_over(tab)
    tab.type(field, typed)
    take_step(tab, hand, step)
    wait(1s)
    expect tab.has_text(css(".refusal"), words)
    hand.tap(tab, "King")
    expect refusal(tab) == ""
  }
}

test "if the tap is refused as well as the number, the page gives both reasons" {
  tab = open_workshop(hand: each(Hand.mouse, Hand.finger))
  tab.type("Door's gap", "140")
  tab.click("Remove this piece")
  expect refusal(tab) == "{bad_gap} There have to be 2 to 6 heads."
}

test "a finger that only scrolls neither ends the typing nor takes the words away" {
  tab = open_workshop(hand: :finger)
  tab.type("Door's gap", "140")
  for next in ["Try it", "Roll"] {
    tab.finger_down(next, 20.0, 40.0)
    tab.finger_move(next, 20.0, 0.0)
    tab.finger_up()
    if next == "Try it" { tab.tap(next) }
  }

  expect tab.is_visible("Roll") and refusal(tab) == bad_gap
}

test "a dialog that the tap opens leaves the words in sight" {
  tab = open_workshop(hand: each(Hand.mouse, Hand.finger))
  tab.type("Door's gap", "140")
  tab.click("Copy")
  wait(1s)
  expect tab.is_visible("Replace") and refusal(tab) == bad_gap
  expect tab.count(css("dialog .refusal:popover-open")) == 1
}

test "spaces around a number don't matter, and a refusal outlasts only the tap that ended it" {
  tab = open_workshop()
  set(tab, "Radius", " 45 ")
  expect piece_shown(tab) == ["150", "230", "45"] and refusal(tab) == ""
  set(tab, "Radius", "")
  expect tab.value("Radius") == "45" and refusal(tab) == "The numbers have to be whole."
  tab.click("The Keystone, 0 stars")
  expect refusal(tab) == ""

  tab.click("Make a puzzle")
  tab.type("Door's gap", "140")
  tab.click("The Keystone, 0 stars")
  expect open_title(tab) == ["The Keystone"] and refusal(tab) == bad_gap
  tab.click("Make a puzzle")
  expect refusal(tab) == "" and tab.value("Door's gap") == "190"
}

test "in the workshop, a refused number is explained until something else is done there" {
  tab = open_workshop()
  set(tab, "Door's gap", "140")
  tab.click("Sound is on")
  tab.press("x")
  expect refusal(tab) == bad_gap
  tab.click("Remove this piece")
  expect refusal(tab) == "There have to be 2 to 6 heads."
  tab.click("Queen")
  expect refusal(tab) == ""
}

test "if a drag is refused for the same reason as the number before it, that's said once" {
  tab = open_workshop()
  tab.type("Across", "500")
  drag(tab, queen, (160.0, 240.0))
  expect chosen(tab) == "Queen" and refusal(tab) == "Two pieces may touch, but not overlap."
}
