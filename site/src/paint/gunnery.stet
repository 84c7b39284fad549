// The cannon, its sight, and the crosses for the shots that missed.
import browser
import ../cannon { Swing }
import ../ramp { Door }
import ../vector { Vector }
import ./brush { Pen, both_sides, cream, disc, gold, ink, line, placed, polygon, red, ring }

const sight_color = "#8cf0ff"

pub fn paint_cannon(pen: Pen, door: Door, swing: Swing) {
  placed(pen, cannon.pivot(door), F64(swing).to_radians(), () => {
    polygon(pen, [(-21, 0), (-14, -58), (14, -58), (21, 0)], "#1b8a94")
    polygon(pen, [(-14, 0), (-9, -58), (-4, -58), (-6, 0)], "#4fc0c4")
    line(pen, Vector { x: -14.0, y: -58.0 }, Vector { x: 14.0, y: -58.0 }, 8, gold)
    line(pen, Vector { x: -17.0, y: -32.0 }, Vector { x: 17.0, y: -32.0 }, 4, gold)
  })

  placed(pen, cannon.pivot(door), 0.0, () => {
    polygon(pen, [(-40, 36), (-18, 0), (18, 0), (40, 36)], "#8a5a2b")
    disc(pen, 0, 0, 24, gold)
    disc(pen, 0, 0, 19, red)
    disc(pen, 0, 0, 7, cream)
  })
}

pub fn paint_sight(pen: Pen, door: Door, impact: Vector) {
  pen.set_line_dash([1.0, 11.0])
  line(pen, impact, cannon.pivot(door), 4.5, sight_color)
  pen.set_line_dash(List<F64>())
  ring(pen, impact, 11, 7, ink)
  ring(pen, impact, 11, 3.5, sight_color)
  disc(pen, impact.x, impact.y, 4, sight_color)
}

pub fn paint_miss(pen: Pen, impact: Vector) {
  (from, to) = (Vector { x: -5.0, y: -5.0 }, Vector { x: 5.0, y: 5.0 })
  placed(pen, impact, 0.0, () => {
    both_sides(pen, () => line(pen, from, to, 8, ink))
    both_sides(pen, () => line(pen, from, to, 4, "#ff6b8b"))
  })
}
