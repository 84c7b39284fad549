// Paints a whole frame, from the back to the front.
import browser
import ./gunnery { paint_cannon, paint_miss, paint_sight }
import ../cannon { point_of_impact }
import ./glow { paint_load_lines }
import ../load_lines { load_lines }
import ./aiming { paint_aiming }
import ../ramp
import ../body { Body }
import ../round { Round }
import ../session { Session }
import ../vector { Vector }
import ../world { is_stored }
import ./bodies { Mood, paint_beach_ball, paint_head, paint_small_ball }
import ./brush { Pen }
import ./scenery { paint_floor, paint_walls }

pub fn paint(pen: Pen, session: Session) {
  pen.line_cap = :round
  pen.line_join = :round
  if session.round is some(round) {
    paint_round(pen, session, round)
  } else {
    paint_start(pen, session)
  }
}

fn paint_start(pen: Pen, session: Session) {
  puzzle = session.puzzle
  walls = ramp.walls(puzzle.door, puzzle.bollards)
  paint_floor(pen, puzzle.door, walls)
  paint_walls(pen, walls)
  for i, ball in ramp.flood(puzzle.beach_balls) {
    paint_beach_ball(pen, ball, puzzle.heads.size + i)
  }

  paint_aiming(pen, session)
}

fn paint_round(pen: Pen, session: Session, round: Round) {
  paint_floor(pen, round.door, round.world.walls)
  paint_walls(pen, round.world.walls)

  // After its shot the cannon fades, since what comes through the door rolls right over its place.
  if round.phase is :shooting | :missed {
    pen.global_alpha = 0.25
    paint_cannon(pen, round.door, session.swing)
    pen.global_alpha = 1
  }

  heads = session.puzzle.heads
  for i, ball in round.penned { paint_beach_ball(pen, ball, heads.size + i) }
  for id, body in round.world.bodies {
    if is_stored(body) { continue }
    match body.kind {
      :head => paint_head(pen, body, heads[id].who, mood(body), gaze(round, body))
      :beach_ball => paint_beach_ball(pen, body, id)
      :small_ball => paint_small_ball(pen, body)
    }
  }

  paint_load_lines(pen, load_lines(round.world))
  if session.is_jammed() {
    for miss in session.misses {
      paint_miss(pen, point_of_impact(round.world, round.door, miss))
    }

    paint_sight(pen, round.door, point_of_impact(round.world, round.door, session.swing))
    paint_cannon(pen, round.door, session.swing)
  }
}

fn mood(head: Body) -> Mood {
  if head.velocity.length() > 40.0 { :startled } else { :straining }
}

// A head looks where it's going, and once it has stopped, it keeps an eye on the cannon.
fn gaze(round: Round, head: Body) -> Vector {
  if head.velocity.length() > 40.0 {
    head.position + head.velocity
  } else {
    cannon.pivot(round.door)
  }
}
