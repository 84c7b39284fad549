// What the workshop shows on the ramp: where pieces may go, the heads, and which piece is chosen.
import browser
import ../body { Body }
import ../design { Piece }
import ../limits { across, down }
import ../piece_handle { knob, knob_radius }
import ../vector { Vector }
import ./bodies { paint_head }
import ./brush { Pen, both_sides, cream, disc, ink, placed, polygon, ring }

pub fn paint_bounds(pen: Pen) {
  pen.begin_path()
  pen.rect(across.low, down.low, across.high - across.low, down.high - down.low)
  pen.fill_style = "rgb(255 244 220 / 0.06)"
  pen.fill()
  pen.set_line_dash([9.0, 9.0])
  brush.stroke(pen, 2, "rgb(255 244 220 / 0.5)")
  pen.set_line_dash(List<F64>())
}

// The drums are walls, so they're there already. Every head watches the piece that's chosen.
pub fn paint_pieces(pen: Pen, pieces: [Piece], chosen: Piece) {
  for piece in pieces {
    who = piece.who else continue
    gaze = if piece == chosen { piece.place() + Vector { y: 1.0 } } else { chosen.place() }
    paint_head(pen, Body(:head, F64(piece.radius), piece.place()), who, :cheerful, gaze)
  }

  ring(pen, chosen.place(), F64(chosen.radius) + 6.0, 3, cream)
  placed(pen, knob(chosen), 45.0.to_radians(), () => {
    disc(pen, 0, 0, knob_radius + 2.5, ink)
    disc(pen, 0, 0, knob_radius, cream)
    both_sides(pen, () => polygon(pen, [(2, -7), (11, 0), (2, 7)], ink))
  })
}
