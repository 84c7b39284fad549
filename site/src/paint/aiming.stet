// The arrows, paths and outlines that show how the heads are aimed.
import browser
import ../body { Body }
import ../head_handle { arrow_tip, shaft_width, tip_radius }
import ../session { Session }
import ../vector { Vector }
import ./bodies { paint_head }
import ./brush { Pen, cream, disc, ink, line, placed, polygon, ring }
import ./costumes { color_of }

pub fn paint_aiming(pen: Pen, session: Session) {
  for i, head in session.puzzle.heads {
    outline = session.forecast.outlines[i]
    pen.global_alpha = 0.6
    for dot in session.forecast.paths[i] { disc(pen, dot.x, dot.y, 3, color_of(head.who)) }
    pen.global_alpha = 0.28
    paint_head(pen, outline, head.who, :startled, outline.position + outline.velocity)
    pen.global_alpha = 1
    pen.set_line_dash([9.0, 9.0])
    ring(pen, outline.position, outline.radius - 1.5, 3, color_of(head.who))
    pen.set_line_dash(List<F64>())
  }

  // What a press would take is on top, so no arrow covers a face, and no shaft a tip.
  heads = session.puzzle.heads
  tips = List.filled_by(heads.size, i => arrow_tip(heads[i], session.aims[i]))
  ring(pen, heads[session.chosen].start(), heads[session.chosen].radius + 6.0, 3, cream)
  for i, head in heads { paint_shaft(pen, head.start(), tips[i], color_of(head.who)) }
  for i, head in heads { paint_tip(pen, head.start(), tips[i], color_of(head.who)) }
  for i, head in heads {
    paint_head(pen, Body(:head, head.radius, head.start()), head.who, :cheerful, tips[i])
  }
}

fn paint_shaft(pen: Pen, from: Vector, tip: Vector, color: Str) {
  line(pen, from, tip, shaft_width, ink)
  line(pen, from, tip, shaft_width - 5.0, color)
}

fn paint_tip(pen: Pen, from: Vector, tip: Vector, color: Str) {
  placed(pen, tip, -(tip - from).lean().to_radians(), () => {
    disc(pen, 0, 0, tip_radius, ink)
    disc(pen, 0, 0, tip_radius - 2.5, color)
    polygon(pen, [(-9, -7), (0, -3), (9, -7), (0, 11)], ink)
  })
}
