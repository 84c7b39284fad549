// Paints a whole frame, from the back to the front.
import browser
import ../body { Body }
import ../camera { Camera }
import ../cannon { point_of_impact }
import ../design { Design }
import ../load_lines { load_lines }
import ../puzzle { Puzzle }
import ../ramp
import ../round { Round }
import ../session { Session }
import ../vector { Vector }
import ../wall { Wall }
import ../world { height, is_stored, width }
import ./aiming { paint_aiming }
import ./arranging { paint_bounds, paint_pieces }
import ./bodies { Mood, paint_beach_ball, paint_head, paint_small_ball }
import ./brush { Pen }
import ./glow { paint_load_lines }
import ./gunnery { paint_cannon, paint_miss, paint_sight }
import ./scenery { paint_floor, paint_walls }
import ./storeroom { paint_crate, paint_shelves }

// A head that's faster than this looks alarmed, and watches where it's going.
const alarming_speed = 40.0

pub fn paint(pen: Pen, session: Session, camera: Camera) {
  pen.save()
  pen.line_cap = :round
  pen.line_join = :round
  corner = camera.corner(session.puzzle.door)
  pen.scale(camera.zoom(), camera.zoom())
  pen.translate(-corner.x, -corner.y)
  if session.round is some(round) {
    paint_round(pen, session, round, camera.closeness())
  } else {
    paint_start(pen, session.puzzle)
    paint_aiming(pen, session)
  }

  pen.restore()
}

// `chosen` is one of the design's pieces.
pub fn paint_workshop(pen: Pen, design: Design, chosen: Int) {
  pen.save()
  pen.line_cap = :round
  pen.line_join = :round
  paint_start(pen, design.puzzle(Map()))
  paint_bounds(pen)
  paint_pieces(pen, design.layout.pieces, design.layout.pieces[chosen])
  pen.restore()
}

fn paint_start(pen: Pen, puzzle: Puzzle) {
  walls = ramp.walls(puzzle.door, puzzle.drums)
  paint_set(pen, puzzle, none, walls)
  paint_walls(pen, walls)
  paint_penned(pen, puzzle, ramp.flood(puzzle.beach_balls))
}

fn paint_set(pen: Pen, puzzle: Puzzle, round: Round?, walls: [Wall]) {
  (door, heads) = (puzzle.door, puzzle.heads)
  paint_floor(pen, door, walls)
  is_away = List.filled_by(heads.size, i => round is some(it) and is_stored(it.world.bodies[i]))
  paint_shelves(pen, door, heads, is_away)
  paint_crate(pen, door, round?.world.tally(:beach_ball) else 0)
}

// Each ball gets the number that it will have in the world, and so it keeps its colors.
fn paint_penned(pen: Pen, puzzle: Puzzle, balls: [Body]) {
  for i, ball in balls { paint_beach_ball(pen, ball, puzzle.heads.size + i) }
}

fn paint_round(pen: Pen, session: Session, round: Round, closeness: F64) {
  paint_set(pen, session.puzzle, session.round, round.world.walls)
  paint_penned(pen, session.puzzle, round.penned)
  for id, body in round.world.bodies {
    if body.kind == :beach_ball and not is_stored(body) { paint_beach_ball(pen, body, id) }
  }

  // The house lights go down as the camera moves in, so that the arch and its lines stand out.
  if closeness > 0.0 {
    pen.fill_style = "rgb(16 6 28 / {0.5 * closeness})"
    pen.fill_rect(0, 0, width, height)
  }

  paint_walls(pen, round.world.walls)

  // After its shot the cannon fades, since what comes through the door rolls right over its place.
  if round.phase is :shooting | :missed {
    pen.global_alpha = 0.25
    paint_cannon(pen, round.door, session.swing)
    pen.global_alpha = 1
  }

  for id, head in session.puzzle.heads {
    body = round.world.bodies[id]
    if not is_stored(body) {
      paint_head(pen, body, head.who, mood(body), gaze(round, body))
    }
  }

  paint_load_lines(pen, load_lines(round.world))
  if round.world.bodies.last_where(body => body.kind == :small_ball) is some(ball) {
    paint_small_ball(pen, ball)
  }

  if session.is_jammed() { paint_gunnery(pen, session, round) }
}

fn paint_gunnery(pen: Pen, session: Session, round: Round) {
  for miss in session.misses {
    paint_miss(pen, point_of_impact(round.world, round.door, miss))
  }

  paint_sight(pen, round.door, point_of_impact(round.world, round.door, session.swing))
  paint_cannon(pen, round.door, session.swing)
}

fn mood(head: Body) -> Mood {
  if head.velocity.length() > alarming_speed { :startled } else { :straining }
}

// A head that has stopped keeps an eye on the cannon.
fn gaze(round: Round, head: Body) -> Vector {
  if mood(head) == :startled { head.position + head.velocity } else { cannon.pivot(round.door) }
}
