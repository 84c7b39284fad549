// The ramp's shape: a pen of beach balls at the top, and a funnel that ends in two doorposts.
import ./body { Body }
import ./vector { Vector }
import ./wall { Part, Wall }
import ./world { width }

pub const gate_y = 140.0
pub const narrows_y = 700.0
const post_radius = 20.0
const fence_radius = 12.0
const beach_ball_radius = 12.0
const balls_in_a_row = 27

// `x` is the door's middle, and `gap` is the clear width between its posts.
pub data Door { x: F64, gap: F64 }

pub data Drum { x: F64, y: F64, radius: F64 }

// Every wall of the ramp, ending with the gate.
pub fn walls(door: Door, drums: [Drum]) -> List<Wall> {
  var all = side(door, :left_post, -1.0) + side(door, :right_post, 1.0)
  for drum in drums {
    center = Vector { x: drum.x, y: drum.y }
    all.push(Wall { part: :drum, from: center, to: center, radius: drum.radius })
  }

  all.push(across(:fence, -60.0))
  all.push(across(:gate, gate_y))
  all
}

fn across(part: Part, y: F64) -> Wall {
  Wall { part, from: Vector { y }, to: Vector { x: width, y }, radius: 7.0 }
}

// A doorpost, and the fences that lead to it. `outward` is -1 on the left and 1 on the right.
fn side(door: Door, post: Part, outward: F64) -> List<Wall> {
  foot = Vector { x: door.x + outward * (door.gap / 2.0 + post_radius), y: narrows_y }
  top = foot + Vector { x: outward * 70.0, y: -135.0 }
  edge = width / 2.0 + outward * width / 2.0
  corner = Vector { x: edge, y: top.y - 0.5 * (edge - top.x).abs() }

  // The fence meets the top of the post flush, so there's no ledge for a ball to lodge on.
  joint = top + Vector { x: -outward * 0.447, y: -0.894 } * (post_radius - fence_radius)
  [
    Wall { part: :fence, from: Vector { x: edge, y: -60.0 }, to: corner, radius: fence_radius },
    Wall { part: :fence, from: corner, to: joint, radius: fence_radius },
    Wall { part: post, from: top, to: foot, radius: post_radius },
  ]
}

// The beach balls, stacked in rows behind the gate.
pub fn flood(count: Size) -> List<Body> {
  List.filled_by(count, i => {
    (row, column) = (i / balls_in_a_row, i % balls_in_a_row)
    x = 42.0 + 27.0 * F64(column) + 13.5 * F64(row % 2)
    Body(:beach_ball, beach_ball_radius, Vector { x, y: gate_y - 20.0 - 23.0 * F64(row) })
  })
}
