// The ramp, the storeroom, and the walls between them.
import browser
import math { tau }
import ../body { sill_y }
import ../ramp { Door, gate_y }
import ../vector { Vector }
import ../wall { Wall }
import ../world { height, width }
import ./brush { Pen, cream, disc, gold, ink, line, placed, polygon, red, ring }

const plank_colors = ["#3d2550", "#422957", "#3a234c", "#452b59", "#3f2753"]
const bulb_colors = ["255 200 69", "255 120 150", "110 225 220"]
const plank_height = 47.0

// All that lies under the bodies.
pub fn paint_floor(pen: Pen, door: Door, walls: [Wall]) {
  paint_planks(pen)
  paint_lamplight(pen, door)
  paint_banks(pen, walls)
  paint_storeroom(pen, door)
}

fn paint_planks(pen: Pen) {
  for row in 0..16 {
    y = F64(row) * plank_height
    pen.fill_style = plank_colors[row % plank_colors.size]
    pen.fill_rect(0, y, width, plank_height + 1.0)
    pen.fill_style = "#2c1a3b"
    pen.fill_rect(0, y, width, 2)
    for x in row * 113 % 270..800 by 270 { pen.fill_rect(x, y, 2, plank_height) }
  }

  pen.fill_style = "rgb(16 6 28 / 0.45)"
  pen.fill_rect(0, 0, width, gate_y)
}

fn paint_lamplight(pen: Pen, door: Door) {
  light = pen.create_radial_gradient(door.x, 660, 30, door.x, 620, 430)
  light.add_color_stop(0, "rgb(255 170 110 / 0.2)")
  light.add_color_stop(1, "rgb(255 170 110 / 0)")
  pen.fill_style = light
  pen.fill_rect(0, gate_y, width, sill_y - gate_y)
}

// Striped canvas covers the ground outside the funnel.
fn paint_banks(pen: Pen, walls: [Wall]) {
  pen.save()
  pen.begin_path()
  for wall in walls {
    if wall.part is :drum | :gate or wall.from.y < 0.0 { continue }
    (left, right) = if wall.from.x < wall.to.x {
      (wall.from, wall.to)
    } else {
      (wall.to, wall.from)
    }

    pen.move_to(left.x - 4.0, left.y)
    pen.line_to(right.x + 4.0, right.y)
    pen.line_to(right.x + 4.0, sill_y)
    pen.line_to(left.x - 4.0, sill_y)
  }

  pen.clip()
  for stripe in 0..20 {
    pen.fill_style = if stripe % 2 == 0 { "#4d1632" } else { "#2b1029" }
    pen.fill_rect(stripe * 40, 0, 41, sill_y)
  }

  pen.restore()
}

fn paint_storeroom(pen: Pen, door: Door) {
  pen.fill_style = "#140a20"
  pen.fill_rect(0, sill_y, width, height - sill_y)
  (left, right) = (door.x - door.gap / 2.0, door.x + door.gap / 2.0)
  beam = pen.create_linear_gradient(0, sill_y, 0, height)
  beam.add_color_stop(0, "rgb(255 180 120 / 0.26)")
  beam.add_color_stop(1, "rgb(255 180 120 / 0.03)")
  pen.fill_style = beam
  pen.begin_path()
  for (x, y) in [(left, sill_y), (right, sill_y), (right + 70.0, height), (left - 70.0, height)] {
    pen.line_to(x, y)
  }

  pen.fill()
  line(pen, Vector { x: left, y: sill_y }, Vector { x: right, y: sill_y }, 3, "#b98a4a")
  paint_storeroom_wall(pen, 0.0, left)
  paint_storeroom_wall(pen, right, width)
}

fn paint_storeroom_wall(pen: Pen, from: F64, to: F64) {
  pen.fill_style = "#1b5e6b"
  pen.fill_rect(from, sill_y - 40.0, to - from, 42)
  pen.fill_style = "#d9a441"
  pen.fill_rect(from, sill_y - 42.0, to - from, 3)
  pen.fill_rect(from, sill_y, to - from, 3)
  flags = ((to - from) / 34.0).to_int_clamped(1, 40)
  span = (to - from) / F64(flags)
  for flag in 0..flags {
    (x, y) = (from + F64(flag) * span, sill_y - 39.0)
    color = [red, cream, gold][flag % 3]
    polygon(pen, [(x + 3.0, y), (x + span - 3.0, y), (x + span / 2.0, y + 26.0)], color)
  }
}

pub fn paint_walls(pen: Pen, walls: [Wall]) {
  for wall in walls {
    match wall.part {
      :fence => paint_fence(pen, wall)
      :gate => paint_striped(pen, wall, "#1b8a94", cream)
      :drum => paint_drum(pen, wall)
      :left_post | :right_post => paint_post(pen, wall)
    }
  }
}

fn paint_fence(pen: Pen, wall: Wall) {
  line(pen, wall.from, wall.to, 2.0 * wall.radius, "#8a5a2b")
  line(pen, wall.from, wall.to, 2.0 * wall.radius - 5.0, "#20132b")
  bulbs = (wall.from.distance_to(wall.to) / 36.0).to_int_clamped(1, 40)
  for bulb in 0..bulbs {
    at = wall.from + (wall.to - wall.from) * ((F64(bulb) + 0.4) / F64(bulbs))
    color = bulb_colors[bulb % bulb_colors.size]

    // Only half of a side fence is in the picture, so its bulbs are moved onto that half.
    x = at.x.clamp(5.0, width - 5.0)
    disc(pen, x, at.y, 10, "rgb({color} / 0.2)")
    disc(pen, x, at.y, 4, "rgb({color})")
  }
}

fn paint_striped(pen: Pen, wall: Wall, color: Str, stripe_color: Str) {
  line(pen, wall.from, wall.to, 2.0 * wall.radius, ink)
  line(pen, wall.from, wall.to, 2.0 * wall.radius - 3.0, color)
  pen.save()
  pen.line_cap = :butt
  pen.set_line_dash([19.0, 19.0])
  pen.line_dash_offset = 10
  line(pen, wall.from, wall.to, 2.0 * wall.radius - 3.0, stripe_color)
  pen.restore()
}

fn paint_post(pen: Pen, wall: Wall) {
  paint_striped(pen, wall, red, cream)
  for end in [wall.from, wall.to] {
    disc(pen, end.x, end.y, wall.radius, "#b9822a")
    disc(pen, end.x - 1.0, end.y - 1.5, wall.radius - 3.5, gold)
    disc(pen, end.x - 6.0, end.y - 7.0, 4.5, cream)
  }
}

fn paint_drum(pen: Pen, wall: Wall) {
  disc(pen, wall.from.x + 3.0, wall.from.y + 6.0, wall.radius, "rgb(10 0 20 / 0.35)")
  placed(pen, wall.from, 0.0, () => {
    disc(pen, 0, 0, wall.radius, red)
    disc(pen, 0, 0, wall.radius - 7.0, "#f0dfbd")
    ring(pen, Vector {}, wall.radius - 7.0, 2, "#b9822a")
    for _ in 0..10 {
      disc(pen, 0, wall.radius - 3.5, 2.2, gold)
      pen.rotate(tau / 10.0)
    }

    brush.both_sides(pen, () => {
      line(pen, Vector { x: -10.0, y: 11.0 }, Vector { x: 8.0, y: -8.0 }, 3, "#8a5a2b")
      disc(pen, 8, -8, 4, red)
    })
  })
}
