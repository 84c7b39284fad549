// Numbers that are typed in the workshop, and left with no Enter. The draft is a copy of After You.
import test_tabs { BrowserTab, css, wait }
import ./pages { Hand, chosen, open_for, piece_shown, refusal, set, settings }

with test_tabs

const queen = (560.0, 290.0)

fn workshop_for(hand: Hand) -> BrowserTab {
  tab = open_for(hand)
  hand.tap(tab, "Make a puzzle")
  tab
}

fn pieces_shown(tab: BrowserTab) -> List<Text> {
  tab.texts(css(".cast button")).map(name => {
    tab.click(name)
    "{name} {piece_shown(tab).join(" ")}"
  })
}

test "a number goes to the piece that it was typed for, when another is tapped on the ramp" {
  hand = each(Hand.mouse, Hand.finger)
  tab = workshop_for(hand)
  tab.type("Radius", "45")
  hand.tap_at(tab, queen)
  expect chosen(tab) == "Queen" and tab.value("Radius") == "57"
  hand.tap(tab, "King")
  expect tab.value("Radius") == "45"

  tab.type("Across", "200")
  hand.tap_at(tab, queen)
  expect pieces_shown(tab) == ["King 200 230 45", "Queen 560 290 57"]
  tab.reload()
  hand.tap(tab, "Make a puzzle")
  expect pieces_shown(tab) == ["King 200 230 45", "Queen 560 290 57"]
}
