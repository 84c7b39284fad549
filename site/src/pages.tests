// Steps and questions that the page tests share. Points are in a picture that's 800 wide.
import json
import test_tabs { BrowserTab, TestColor, becomes_true, css, open_blank_tab, wait }
import ./aim { Aim }
import ./design { Design }
import ./draft { Draft }
import ./helpers { after_you_aims }

pub type Hand = mouse | finger

// A tab with no page yet, on a phone if it's for a finger. Tabs of one browser share what it keeps.
pub fn new_tab(hand: Hand = :mouse, browser: Str = "tab", width: Int? = none) -> BrowserTab {
  tab = open_blank_tab(browser: browser)
  if hand == :finger {
    tab.add_touch_screen()
    tab.resize(390, 800)
  }

  if width is some(pixels) { tab.resize(pixels, 800) }
  tab.set_frame_rate(10)
  tab
}

// `puzzle` is the title of one of the eight that has no stars.
pub fn open_game(puzzle: Str? = none, hand: Hand = :mouse) -> BrowserTab {
  tab = new_tab(hand: hand)
  tab.visit("/")
  wait(200ms)
  if puzzle is some(title) { hand.tap(tab, "{title}, 0 stars") }
  tab
}

pub fn open_workshop(puzzle: Str? = none, hand: Hand = :mouse) -> BrowserTab {
  tab = open_game(puzzle: puzzle, hand: hand)
  hand.tap(tab, "Make a puzzle")
  tab
}

// Begins a try of a draft that's put straight into the browser's storage.
pub fn try_out(design: Design) -> BrowserTab {
  tab = open_game()
  tab.store(:local, "draft", json.encode(Draft(design)))
  tab.click("Make a puzzle")
  tab.click("Try it")
  wait(200ms)
  tab
}

pub fn canvas() -> Text { css("canvas") }
pub fn scale(tab: BrowserTab) -> F64 { tab.bounding_box(canvas()).width / 800.0 }

pub fn point(tab: BrowserTab, x: F64, y: F64) {
  tab.point_at(canvas(), x * scale(tab), y * scale(tab))
}

pub fn drag(tab: BrowserTab, from: (F64, F64), to: (F64, F64)) {
  point(tab, from.0, from.1)
  tab.pointer_down()
  point(tab, to.0, to.1)
  tab.pointer_up()
}

pub fn Hand.tap(self, tab: BrowserTab, target: Str) {
  if self == :finger { tab.tap(target) } else { tab.click(target) }
}

pub fn Hand.tap_at(self, tab: BrowserTab, spot: (F64, F64)) { @drag(tab, spot, spot) }

pub fn Hand.drag(self, tab: BrowserTab, from: (F64, F64), to: (F64, F64)) {
  if self == :mouse { return drag(tab, from, to) }
  tab.finger_down(canvas(), from.0 * scale(tab), from.1 * scale(tab))
  if to != from {
    tab.finger_move(canvas(), to.0 * scale(tab), to.1 * scale(tab))
  }

  tab.finger_up()
}

pub fn chosen(tab: BrowserTab) -> Text { tab.texts(css(".cast [aria-pressed=true]")).join("") }

pub fn color(tab: BrowserTab, x: F64, y: F64) -> TestColor {
  tab.color_at(canvas(), x * scale(tab), y * scale(tab))
}

// Where a point of the first puzzle shows once the camera has moved in.
pub fn close_up(x: F64, y: F64) -> (F64, F64) {
  (400.0 + (x - 400.0) * 1.4, 900.0 + (y - 900.0) * 1.4)
}

pub fn color_close_up(tab: BrowserTab, x: F64, y: F64) -> TestColor {
  color(tab, close_up(x, y).0, close_up(x, y).1)
}

pub fn readings(tab: BrowserTab) -> List<Text> { tab.texts(css(".reading")) }
pub fn tally(tab: BrowserTab) -> List<Text> { tab.texts(css(".tally dd")) }
pub fn banner(tab: BrowserTab) -> List<Text> { tab.texts(css(".banner strong")) }
pub fn open_title(tab: BrowserTab) -> List<Text> { tab.texts(css(".story h2")) }
pub fn story(tab: BrowserTab) -> Text { tab.texts(css(".story p")).join("") }

pub fn comes_to_say(tab: BrowserTab, words: Str) -> Bool {
  becomes_true(20s, () => tab.has_text(css(".story"), words))
}

// Aims as many heads as there are aims, from left to right.
pub fn set_aims(tab: BrowserTab, aims: [Aim]) {
  names = tab.texts(css(".cast button"))
  for i, aim in aims {
    tab.click(names[i])
    tab.type("Direction", "{aim.lean}")
    tab.type("Push", "{aim.power}")
  }
}

pub fn take_hints(tab: BrowserTab, count: Int) {
  for _ in 0..count { tab.click("Hint") }
}

// Rolls the heads and waits for the jam. Any head that's given no aim keeps its own.
pub fn jam(tab: BrowserTab, aims: [Aim] = []) {
  set_aims(tab, aims)
  tab.click("Roll")
  expect comes_to_say(tab, "heads link the posts.")
}

// This waits for the close-up too.
pub fn jam_after_you(tab: BrowserTab) {
  jam(tab, aims: after_you_aims)
  expect comes_to_say(tab, "2 heads link the posts.")
  wait(1s)
}

pub fn shoot(tab: BrowserTab, swing: Int) {
  tab.type("Cannon", "{swing}")
  tab.click("Fire")
}

pub fn win(tab: BrowserTab, swing: Int, aims: [Aim] = []) {
  jam(tab, aims: aims)
  shoot(tab, swing)
  expect comes_to_say(tab, "is in storage.")
}

pub fn set(tab: BrowserTab, field: Str, typed: Str) {
  tab.type(field, typed)
  tab.press("enter")
}

pub fn refusal(tab: BrowserTab) -> Text { tab.texts(css(".refusal")).join("") }

pub fn settings(tab: BrowserTab) -> List<Text> {
  ["Title", "Door's middle", "Door's gap", "Beach balls"].map(field => tab.value(field))
}

pub fn piece_shown(tab: BrowserTab) -> List<Text> {
  ["Across", "Down", "Radius"].map(field => tab.value(field))
}

// The chosen head's aim, on which the sliders and the words beside them have to agree.
pub fn aim_shown(tab: BrowserTab) -> Aim {
  [lean, power] = ["Direction", "Push"].filter_map(slider => tab.value(slider).to_int())
    else panic("a slider isn't set to a number")
  side = if lean < 0 { "left" } else { "right" }
  expect readings(tab) == [if lean == 0 { "straight" } else { "{lean.abs()}° {side}" }, "{power}%"]
  Aim { lean, power }
}

// Chooses each head or piece in turn, and reads something of it. This leaves the last one chosen.
pub fn read_each<T: Owned>(tab: BrowserTab, read_one: fn(Str) -> T) -> List<T> {
  tab.texts(css(".cast button")).map(name => {
    tab.click(css(".cast button", text: name))
    read_one(name)
  })
}

// As in "King 150 230 57", in the order that the pieces were added.
pub fn pieces_shown(tab: BrowserTab) -> List<Text> {
  read_each(tab, name => "{name} {piece_shown(tab).join(" ")}")
}

// As in "King 52, 53", from left to right.
pub fn aims_shown(tab: BrowserTab) -> List<Text> {
  read_each(tab, name => {
    Aim { lean, power } = aim_shown(tab)
    "{name} {lean}, {power}"
  })
}

// Turns a draft of two heads into `design`, whose heads come first. Each piece travels along the
// bottom of the ramp while it's small, and the first two wait there.
pub fn build(tab: BrowserTab, design: Design) {
  tab.type("Title", design.title)
  set(tab, "Door's middle", "{design.layout.door}")
  set(tab, "Door's gap", "{design.layout.gap}")
  set(tab, "Beach balls", "{design.layout.beach_balls}")
  for i, piece in design.layout.pieces {
    if i < 2 {
      tab.click(css(".cast button:nth-child({i + 1})"))
    } else {
      tab.click(if piece.is_head() { "Add a head" } else { "Add a drum" })
    }

    if piece.who is some(who) { tab.type("Character", who.title) }
    set(tab, "Radius", if piece.is_head() { "35" } else { "20" })
    for _ in 0..2 {
      set(tab, "Down", if piece.is_head() { "345" } else { "360" })
      set(tab, "Across", "{piece.x}")
    }

    set(tab, "Down", "{piece.y}")
    set(tab, "Radius", "{piece.radius}")
    expect piece_shown(tab) == ["{piece.x}", "{piece.y}", "{piece.radius}"]
  }
}

// The link that Share shows, without the site's name, which is how a tab is told to visit it.
pub fn shared_address(tab: BrowserTab) -> Text {
  tab.click("Share")
  (site, fragment) = tab.value("Link").cut('#')
  tab.click("Close")
  expect site.starts_with("http") and site.ends_with("/")
  "/#{fragment else panic("the link has no #")}"
}

pub const checking = "Checking that this link's puzzle can be won…"

pub fn follow(tab: BrowserTab, address: Str) {
  tab.visit(address)
  expect becomes_true(30s, () => not tab.is_visible(checking))
}

pub fn listed(tab: BrowserTab) -> List<Text> { tab.texts(css(".shared .title")) }
