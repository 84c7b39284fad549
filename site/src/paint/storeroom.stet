// What has been put away: a shelf for the heads, and a crate for the beach balls.
import browser
import ../body { Body }
import ../camera { close_up_edges }
import ../puzzle { Head }
import ../ramp { Door }
import ../vector { Vector }
import ./bodies { paint_head }
import ./brush { Pen, disc, line, party_colors, ring }

const floor_y = 884.0
const wood = "#6b4524"

// This is pale enough to stand out when the close-up has halved its brightness.
const empty_place = "#e6d8f5"
const head_radius = 19.0
const heads_in_a_row = 3
const ball_radius = 4.2
const balls_in_a_row = 13

// The shelves and the crate stand beside the door, but their insides keep this far within the
// close-up. That leaves room for the wood, and for the picture's rounded corners.
const shelf_margin = 10.0
const crate_margin = 14.0

// `is_away` has an item for each head.
pub fn paint_shelves(pen: Pen, door: Door, heads: [Head], is_away: [Bool]) {
  left = max(door.x - door.gap / 2.0 - 180.0, close_up_edges(door).0 + shelf_margin)
  for i, head in heads {
    shelf_y = floor_y - 50.0 * F64(i / heads_in_a_row)
    place = Vector { x: left + 22.0 + 42.0 * F64(i % heads_in_a_row), y: shelf_y - 22.0 }
    line(
      pen,
      Vector { x: place.x - 21.0, y: shelf_y },
      Vector { x: place.x + 21.0, y: shelf_y },
      6,
      wood,
    )
    if is_away[i] {
      paint_head(pen, Body(:head, head_radius, place), head.who, :cheerful, Vector { x: door.x })
    } else {
      disc(pen, place.x, place.y, head_radius - 2.0, "#3a2850")
      ring(pen, place, head_radius - 2.0, 3, empty_place)
    }
  }
}

pub fn paint_crate(pen: Pen, door: Door, count: Int) {
  inside = 2.0 * ball_radius * (F64(balls_in_a_row) + 0.5)
  left = min(door.x + door.gap / 2.0 + 60.0, close_up_edges(door).1 - crate_margin - inside)
  for i in 0..count {
    (row, column) = (i / balls_in_a_row, i % balls_in_a_row)
    x = left + ball_radius * F64(1 + 2 * column + row % 2)
    y = floor_y - 7.0 - 7.4 * F64(row)
    disc(pen, x, y, ball_radius, party_colors[i * 7 % 11 % party_colors.size])
  }

  pen.begin_path()
  pen.move_to(left - 3.0, floor_y - 84.0)
  pen.line_to(left - 3.0, floor_y)
  pen.line_to(left + inside + 3.0, floor_y)
  pen.line_to(left + inside + 3.0, floor_y - 84.0)
  brush.stroke(pen, 6, wood)
}
