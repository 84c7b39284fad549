// In the first puzzle the King starts at (150, 230) and the Queen at (560, 290). Their radius
// is 57.
import random
import test_tabs { BrowserTab, TestColor, wait }
import ./forecast { Forecast }
import ./head_handle { arrow_tip }
import ./helpers { answer }
import ./pages {
  Hand, aim_shown, aims_shown, canvas, chosen, color, comes_to_say, drag, jam, jam_after_you,
  open_game, open_workshop, piece_shown, pieces_shown, point, read_each, readings, refusal, scale,
  take_hints, tally,
}
import ./puzzle { Puzzle }
import ./puzzles

with test_tabs

const drum = puzzles.all[5]
const band = puzzles.all[6]

test "dragging from a head chooses it, and draws its arrow to the pointer" {
  tab = open_game()
  expect readings(tab) == ["straight", "30%"]

  // This is 162 units away, of which 85 count as power.
  drag(tab, (560.0, 290.0), (445.5, 404.5))
  expect readings(tab) == ["45° left", "50%"]
  wait(200ms)
  expect color(tab, 489.3, 360.7) == TestColor { r: 217, g: 162, b: 255, a: 255 }

  tab.click("King")
  expect readings(tab) == ["straight", "30%"]
}

test "a tap on a head, or a drag from bare boards, changes no aim" {
  tab = open_game()
  drag(tab, (560.0, 290.0), (570.0, 280.0))
  drag(tab, (380.0, 200.0), (300.0, 400.0))
  expect tab.attribute("Queen", "aria-pressed") == "true"
  expect readings(tab) == ["straight", "30%"]
}

test "a tap on an outline changes no aim, even if the finger slips by a pixel" {
  tab = open_game()
  (x, y) = (208.0 * scale(tab), 477.0 * scale(tab))
  tab.click("Queen")
  tab.finger_down(canvas(), x, y)
  tab.finger_move(canvas(), x + 1.0, y)
  tab.finger_up()
  expect tab.attribute("King", "aria-pressed") == "true"
  expect readings(tab) == ["straight", "30%"]
}

// Taps and then clicks on a point of the picture, and slips by a few pixels each time.
fn tap_shakily(tab: BrowserTab, point: Vector, slip: Vector) {
  from = point * scale(tab)
  tab.finger_down(canvas(), from.x, from.y)
  tab.finger_move(canvas(), from.x + 6.0 * slip.x, from.y + 6.0 * slip.y)
  tab.finger_up()

  tab.point_at(canvas(), from.x, from.y)
  tab.pointer_down()
  tab.point_at(canvas(), from.x + 2.0 * slip.x, from.y + 2.0 * slip.y)
  tab.pointer_up()
}

test "no shaky tap or click changes an aim, whatever it lands on" {
  set_time_limit(5m)
  tab = open_game()
  var rng = random.new(1)
  for puzzle in [puzzles.all[0], puzzles.all[6]] {
    tab.click("{puzzle.title}, 0 stars")
    take_hints(tab, puzzle.heads.size)
    outlines = Forecast(puzzle, answer(puzzle)).outlines
    for i, head in puzzle.heads {
      slip = Vector.leaning(360.0 * rng.float())
      rim = head.start() + slip * (head.radius - 1.0)
      for point in [rim, arrow_tip(head, answer(puzzle)[i]) + slip * 15.0, outlines[i].position] {
        tap_shakily(tab, point, slip)

        // There's no hint to give for as long as every head has its known aim.
        expect tab.attribute("Hint", "aria-disabled") == "true"
      }
    }
  }
}

test "once a drag is under way, it follows the pointer right back to where it began" {
  tab = open_game()
  point(tab, 150.0, 358.0)
  tab.pointer_down()
  point(tab, 150.0, 392.0)
  expect readings(tab) == ["straight", "50%"]
  point(tab, 150.0, 359.7)
  expect readings(tab) == ["straight", "31%"]
}

test "dragging the outlines side by side over the door makes a jam" {
  tab = open_game()

  // A head that is pushed sideways rolls 256 units down before the gate opens.
  bare = [color(tab, 308.0, 486.0), color(tab, 425.0, 546.0)]
  tab.type("Direction", "90")
  tab.type("Push", "35")
  wait(200ms)
  expect color(tab, 308.0, 486.0) != bare[0] and color(tab, 425.0, 546.0) == bare[1]
  drag(tab, (308.0, 486.0), (338.0, 590.0))
  tab.click("Queen")
  tab.type("Direction", "-90")
  tab.type("Push", "22")
  wait(200ms)
  expect color(tab, 425.0, 546.0) != bare[1]
  drag(tab, (461.0, 546.0), (462.0, 590.0))
  tab.click("Roll")
  expect comes_to_say(tab, "2 heads link the posts.")
  expect tally(tab) == ["0 / 2", "0 / 54", "0 / 1"]
}

// Drags a head's outline, expects the other heads to keep their aims, and returns how far from
// `to` it ends.
fn miss_after_drag(
  tab: BrowserTab,
  puzzle: Puzzle,
  head: Int,
  from: (F64, F64),
  to: (F64, F64),
  moves: Int = 1,
) -> F64 {
  (start, goal) = (Vector { x: from.0, y: from.1 }, Vector { x: to.0, y: to.1 })
  before = read_each(tab, _ => aim_shown(tab))
  expect Forecast(puzzle, before).outlines[head].position.distance_to(start) < 1.0

  point(tab, start.x, start.y)
  tab.pointer_down()
  for move in 1..=moves {
    spot = start + (goal - start) * (F64(move) / F64(moves))
    point(tab, spot.x, spot.y)
  }

  tab.pointer_up()
  after = read_each(tab, _ => aim_shown(tab))
  expect after[..head] == before[..head] and after[head + 1..] == before[head + 1..]
  Forecast(puzzle, after).outlines[head].position.distance_to(goal)
}

test "an outline can be dragged to a spot that's behind a drum" {
  tab = open_game(puzzle: band.title)
  expect miss_after_drag(tab, band, 0, (160.0, 483.0), (260.0, 580.0), moves: each(1, 12)) <= 15.0
}

test "an outline that a hint has sent past a drum can be nudged" {
  (head, from, to) = each((0, (259.0, 578.0), (259.0, 588.0)), (3, (537.0, 545.0), (530.0, 570.0)))
  tab = open_game(puzzle: band.title)
  take_hints(tab, 4)
  expect miss_after_drag(tab, band, head, from, to, moves: each(1, 5)) <= 15.0
}

test "an outline that's dragged below a drum doesn't go back up the ramp" {
  tab = open_game(puzzle: drum.title)
  take_hints(tab, 3)
  expect miss_after_drag(tab, drum, 1, (510.0, 430.0), (400.0, 480.0)) <= 122.0
}

test "an outline that's dragged to a spot that no aim reaches doesn't run away" {
  tab = open_game(puzzle: band.title)
  take_hints(tab, 4)
  expect miss_after_drag(tab, band, 0, (259.0, 578.0), (239.0, 578.0)) <= 21.0
}

test "an outline's drag past a drum is undone if it's interrupted" {
  tab = open_game(puzzle: band.title)
  tab.finger_down(canvas(), 160.0 * scale(tab), 483.0 * scale(tab))
  tab.finger_move(canvas(), 260.0 * scale(tab), 580.0 * scale(tab))
  expect readings(tab) != ["straight", "30%"]
  tab.cancel_touch()
  expect readings(tab) == ["straight", "30%"]
}

test "where there's no drum, an outline is aimed as if the ramp were clear" {
  tab = open_game()
  tab.type("Direction", "90")
  tab.type("Push", "35")
  drag(tab, (308.0, 486.0), (338.0, 633.0))
  expect readings(tab) == ["52° right", "53%"]
}

test "a drag that's interrupted is undone, and a second finger is ignored" {
  tab = open_game()
  unit = scale(tab)
  tab.finger_down(canvas(), 150.0 * unit, 230.0 * unit)
  tab.finger_down(canvas(), 560.0 * unit, 290.0 * unit, finger: 2)
  tab.finger_move(canvas(), 312.0 * unit, 230.0 * unit)
  tab.finger_move(canvas(), 560.0 * unit, 500.0 * unit, finger: 2)
  expect readings(tab) == ["90° right", "50%"]
  tab.cancel_touch()
  expect readings(tab) == ["straight", "30%"]
}

test "a drag can't change an aim once the heads have gone, and the aims are kept for next time" {
  tab = open_game()
  point(tab, 150.0, 230.0)
  tab.pointer_down()
  point(tab, 312.0, 230.0)
  tab.press_in("Roll", "enter")
  point(tab, 150.0, 500.0)
  tab.pointer_up()
  tab.click("Rebuild")
  expect readings(tab) == ["90° right", "50%"]
}

test "of two arrow tips that are close together, the nearer one is taken" {
  tab = open_game()
  drag(tab, (150.0, 230.0), (360.0, 290.0))
  drag(tab, (560.0, 290.0), (385.0, 290.0))
  tab.click("King")
  drag(tab, (380.0, 290.0), (560.0, 452.0))
  expect tab.attribute("Queen", "aria-pressed") == "true"
  expect readings(tab) == ["straight", "50%"]
}

test "a face is taken, though another head's arrow ends behind it" {
  hand = each(Hand.mouse, Hand.finger)
  tab = open_game(puzzle: "The Side Door", hand: hand)
  tab.type("Direction", "90")
  tab.type("Push", "52")
  hand.tap(tab, "Frog")
  hand.tap_at(tab, (270.0, 230.0))
  expect chosen(tab) == "Queen"
  expect aims_shown(tab) == ["Devil 90, 52", "Queen 0, 30", "Frog 0, 30"]

  hand.drag(tab, (270.0, 230.0), (380.0, 340.0))
  expect aims_shown(tab) == ["Devil 90, 52", "Queen 45, 49", "Frog 0, 30"]
  tab.reload()
  hand.tap(tab, "The Side Door, 0 stars")
  expect aims_shown(tab) == ["Devil 90, 52", "Queen 45, 49", "Frog 0, 30"]

  // His arrow shows between the two heads.
  hand.tap_at(tab, (190.0, 230.0))
  expect chosen(tab) == "Devil" and readings(tab) == ["90° right", "52%"]
}

test "the middle of an arrow chooses its head and keeps its aim, and a drag from there aims it" {
  hand = each(Hand.mouse, Hand.finger)
  tab = open_game(puzzle: "The Side Door", hand: hand)
  take_hints(tab, 3)
  hand.tap_at(tab, (220.0, 279.0))
  tab.press("up")
  expect aims_shown(tab) == ["Devil 66, 89", "Queen 59, 61", "Frog 44, 51"]

  hand.drag(tab, (220.0, 279.0), (250.0, 370.0))
  hand.tap_at(tab, (700.0, 300.0))
  expect chosen(tab) == "Devil"
  expect aims_shown(tab) == ["Devil 45, 74", "Queen 59, 61", "Frog 44, 51"]
}

test "no arrow is painted over a face, from either side" {
  (name, lean) = each(("Devil", "90"), ("Frog", "-90"))
  tab = open_game(puzzle: "The Side Door")
  wait(200ms)
  face = [258.0, 270.0, 282.0].map(x => color(tab, x, 238.0))
  tab.click(name)
  tab.type("Direction", lean)
  tab.type("Push", "52")
  wait(200ms)
  expect [258.0, 270.0, 282.0].map(x => color(tab, x, 238.0)) == face
}

test "a touch points the cannon, which swings back if the touch is interrupted" {
  set_time_limit(3m)
  tab = open_game()
  jam_after_you(tab)
  tab.finger_down(canvas(), 400.0 * scale(tab), 500.0 * scale(tab))
  expect readings(tab) == ["straight"]
  tab.cancel_touch()
  expect readings(tab) == ["29° left"]
}

test "in the workshop, a piece follows the pointer from where it's held, as far as the limits" {
  tab = open_workshop()
  drag(tab, (540.0, 300.0), (600.0, 250.0))
  expect piece_shown(tab) == ["620", "240", "57"]

  point(tab, 150.0, 230.0)
  tab.pointer_down()
  point(tab, 400.0, 240.0)
  point(tab, 560.0, 240.0)
  expect piece_shown(tab) == ["400", "240", "57"]
  expect refusal(tab) == "Two pieces may touch, but not overlap."
  point(tab, 300.0, 300.0)
  tab.pointer_up()
  expect piece_shown(tab) == ["300", "300", "57"] and refusal(tab) == ""
}

test "the knob on a piece's rim resizes it" {
  tab = open_workshop()
  wait(200ms)
  expect color(tab, 194.0, 286.0) == TestColor { r: 255, g: 244, b: 220, a: 255 }
  drag(tab, (200.0, 280.0), (186.0, 266.0))
  expect piece_shown(tab) == ["150", "230", "37"]
}

test "on a phone, a shaky tap chooses a drum, a finger drags it, and a canceled drag puts it back" {
  tab = open_workshop(puzzle: "Mind the Drum")
  tab.resize(390, 800)
  tab.scroll_by(canvas(), 0.0, -1000.0)
  tap_shakily(tab, Vector { x: 400.0, y: 345.0 }, Vector { x: -1.0 })
  expect piece_shown(tab) == ["400", "345", "30"]

  tab.finger_down(canvas(), 400.0 * scale(tab), 345.0 * scale(tab))
  tab.finger_move(canvas(), 300.0 * scale(tab), 320.0 * scale(tab))
  expect piece_shown(tab) == ["300", "320", "30"]
  tab.cancel_touch()
  expect piece_shown(tab) == ["400", "345", "30"]
}

test "a drag ends when its piece is removed, and doesn't take the next one's place" {
  tab = open_workshop(puzzle: "The Keystone")
  point(tab, 130.0, 230.0)
  tab.pointer_down()
  tab.press_in("Remove this piece", "enter")
  point(tab, 200.0, 230.0)
  tab.pointer_up()
  expect tab.value("Character") == "jester" and piece_shown(tab) == ["360", "260", "54"]
}

test "a drag ends at a flip, and doesn't take its piece back to the other side" {
  is_canceled = each(false, true)
  tab = open_workshop()
  tab.finger_down(canvas(), 150.0 * scale(tab), 230.0 * scale(tab))
  tab.finger_move(canvas(), 100.0 * scale(tab), 230.0 * scale(tab))
  tab.press("f")
  if is_canceled {
    tab.cancel_touch()
  } else {
    tab.finger_move(canvas(), 90.0 * scale(tab), 230.0 * scale(tab))
  }

  expect piece_shown(tab) == ["700", "230", "57"]
}

test "a canceled drag of the knob gives the piece its size back, and takes the refusal away" {
  tab = open_workshop(hand: :finger)
  unit = scale(tab)
  tab.finger_down(canvas(), 200.0 * unit, 280.0 * unit)
  tab.finger_move(canvas(), 186.0 * unit, 266.0 * unit)
  expect tab.value("Radius") == "37"
  tab.finger_move(canvas(), 230.0 * unit, 310.0 * unit)
  expect refusal(tab) == "A head's radius has to be 35 to 70."
  tab.cancel_touch()
  expect piece_shown(tab) == ["150", "230", "57"] and refusal(tab) == ""
}

test "a drag in the workshop owes nothing to the close-up that was left, and changes no aim" {
  set_time_limit(3m)
  tab = open_game()
  take_hints(tab, 2)
  jam(tab)
  wait(1s)
  tab.click("Make a puzzle")
  drag(tab, (560.0, 290.0), (600.0, 250.0))
  expect chosen(tab) == "Queen" and piece_shown(tab) == ["600", "250", "57"]
  tab.click("After You, 0 stars")
  expect tab.is_visible("Roll") and aims_shown(tab) == ["King 52, 53", "Queen -45, 29"]
}

test "a drag does nothing once a key has chosen another head, or has begun a try" {
  tab = open_workshop()
  point(tab, 150.0, 230.0)
  tab.pointer_down()
  tab.press("g")
  point(tab, 312.0, 230.0)
  tab.pointer_up()

  point(tab, 150.0, 230.0)
  tab.pointer_down()
  tab.press("n")
  point(tab, 312.0, 230.0)
  tab.pointer_up()
  expect aims_shown(tab) == ["King 0, 30", "Queen 0, 30"]
  tab.click("Edit")
  expect pieces_shown(tab) == ["King 150 230 57", "Queen 560 290 57"]
}
