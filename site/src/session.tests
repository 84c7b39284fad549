import ./body { Kind }
import ./puzzles

const short_puzzle = Puzzle { ..puzzles.all[0], beach_balls: 2 }

type Move =
  | choose(i8)
  | aim(Aim)
  | roll
  | rebuild
  | swing(i8)
  | fire
  | rewind
  | hint
  | settle
  | wait

fn make(edit session: Session, move: Move) {
  match move {
    :choose(head) => session.choose_head(head)
    :aim(aim) => session.set_aim(aim)
    :roll => session.roll()
    :rebuild => session.aim_again()
    :swing(degrees) => session.swing_to(degrees)
    :fire => session.fire()
    :rewind => session.rewind()
    :hint => session.hint()
    :settle => while session.phase() is some(:rolling | :shooting) { session.tick() }
    :wait => for _ in 0..5 {
      session.work_on_hint()
      session.tick()
    }
  }
}

fn jammed() -> Session {
  var session = Session(short_puzzle, Attempt(short_puzzle))
  for move in [Move.hint, :hint, :roll, :settle] { make(edit session, move) }
  expect session.is_jammed()
  session
}

test "taking back a miss restores the very same arch" {
  var session = jammed()
  arch = copy session.round
  for move in [Move.swing(0), :fire, :settle, :rewind, :rewind] { make(edit session, move) }
  expect session.round == arch and session.misses == [0] and session.shots == 1
}

test "taking back a miss takes back whatever it counted, time after time" {
  var session = jammed()
  arch = copy session.round
  for _ in 0..3 {
    for move in [Move.swing(0), :fire, :settle] { make(edit session, move) }
    expect session.phase() is some(:missed) and session.round?.world.tally(:small_ball) == 1
    session.rewind()
    expect session.round == arch and session.round?.world.tally(:small_ball) == 0
  }

  for move in [Move.swing(-15), :fire, :settle, :rewind] { make(edit session, move) }
  expect session.phase() is some(:cleared) and session.shots == 4
  expect Kind.all.map(kind => session.round?.world.tally(kind) else 0) == [2, 2, 1]
}

test "a search doesn't move the cannon once the player has fired or rebuilt" {
  var session = jammed()
  session.hint()
  make(edit session, each(Move.fire, Move.rebuild))
  for _ in 0..2000 { session.work_on_hint() }
  expect session.swing == -29 and session.finding() is none
}

test "whatever is done after a jam, the session stays consistent" (moves: [Move; 12]) {
  set_time_limit(2m)
  var session = jammed()
  for move in moves {
    make(edit session, move)
    expect session.swing.abs() <= 29
    if session.finding() is not none { expect session.is_jammed() }
    if session.round is some(round) {
      expect round.world.count(:small_ball) <= 1
      expect (session.stars() > 0) == (round.phase is :cleared)
    } else {
      expect session.forecast == Forecast(short_puzzle, session.aims) and session.misses.is_empty()
    }
  }
}

// A spot in the picture, or a little way outside it.
data Spot { x: Int where -100 <= it <= 900, y: Int where -100 <= it <= 1000 }

// A pointer leaps to a spot, or moves on by a few units.
type Pull = leap(Spot) | nudge(i8, i8)

test "with a drum, however the heads are aimed, no move of a drag sends the outline away" (
  aims: [Aim; 4],
  pick: u8,
  pulls: [Pull; 6],
) {
  set_time_limit(2m)
  puzzle = each(puzzles.all[5], puzzles.all[6])
  head = Int(pick) % puzzle.heads.size
  var session = Session(puzzle, Attempt { aims: aims[..puzzle.heads.size] })
  session.choose_head(head)
  start = session.forecast.outlines[head].position
  var goal = start, last = start
  for pull in pulls {
    goal = match pull {
      :leap(spot) => Vector { x: F64(spot.x), y: F64(spot.y) }
      :nudge(x, y) => goal + Vector { x: F64(x), y: F64(y) } / 4.0
    }

    session.drag_outline(goal)
    now = Forecast(puzzle, session.aims).outlines[head].position

    // The aim could have been left alone since the last move, or since the drag began.
    expect now.distance_to(goal) <= 15.0
      or [last, start].all(alone => now.distance_to(goal) <= alone.distance_to(goal))
    last = now
  }
}

test "with no drum, a dragged outline is aimed as if the ramp were clear" (pick: u8, spot: Spot) {
  puzzle = puzzles.all[each(0, 1, 2, 3, 4, 7)]
  head = Int(pick) % puzzle.heads.size
  goal = Vector { x: F64(spot.x), y: F64(spot.y) }
  var session = Session(puzzle, Attempt(puzzle))
  session.choose_head(head)
  session.hold_outline()
  session.drag_outline(goal)
  expect session.aims[head] == aim_to_reach(puzzle.heads[head].start(), goal)
}

test "a drag goes on afresh after a key or a hint, and stops once the heads have gone" {
  band = puzzles.all[6]
  goal = Vector { x: 260.0, y: 580.0 }
  var session = Session(band, Attempt(band))
  session.hold_outline()
  make(edit session, each(Move.aim(Aim { lean: 80, power: 90 }), Move.hint, Move.choose(1)))
  var fresh = Session(band, session.attempt())
  fresh.choose_head(session.chosen)
  session.drag_outline(goal)
  fresh.drag_outline(goal)
  expect session.aims == fresh.aims

  session.roll()
  session.drag_outline(Vector { x: 400.0, y: 700.0 })
  expect session.aims == fresh.aims
}
