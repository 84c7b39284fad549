// Paints a whole frame, from the back to the front.
import browser
import ../body { Body }
import ../round { Round }
import ../session { Session }
import ../vector { Vector }
import ../world { is_stored }
import ./bodies { Mood, paint_beach_ball, paint_head, paint_small_ball }
import ./brush { Pen }
import ./scenery { paint_floor, paint_walls }

pub fn paint(pen: Pen, session: Session) {
  pen.line_cap = :round
  pen.line_join = :round
  if session.round is some(round) {
    paint_round(pen, session, round)
  } else {
    paint_round(pen, session, Round(session.puzzle, session.aims))
  }
}

fn paint_round(pen: Pen, session: Session, round: Round) {
  paint_floor(pen, round.door, round.world.walls)
  paint_walls(pen, round.world.walls)
  heads = session.puzzle.heads
  for i, ball in round.penned { paint_beach_ball(pen, ball, heads.size + i) }
  for id, body in round.world.bodies {
    if is_stored(body) { continue }
    match body.kind {
      :head => paint_head(pen, body, heads[id].who, mood(round, body), gaze(round, body))
      :beach_ball => paint_beach_ball(pen, body, id)
      :small_ball => paint_small_ball(pen, body)
    }
  }
}

fn mood(round: Round, head: Body) -> Mood {
  if round.ticks == 0 { return :cheerful }
  if head.velocity.length() > 40.0 { :startled } else { :straining }
}

// A head looks where it's going, and once it has stopped, it keeps an eye on the cannon.
fn gaze(now: Round, head: Body) -> Vector {
  if head.velocity.length() > 40.0 { head.position + head.velocity } else { round.cannon(now.door) }
}
