// Heads and balls.
import browser
import math { tau }
import ../body { Body }
import ../puzzle { Character }
import ../vector { Vector }
import ./brush { Pen, both_sides, cream, curve, disc, ink, oval, party_colors, placed, ring }
import ./costumes { paint_costume }

pub type Mood = cheerful | startled | straining

pub fn paint_head(pen: Pen, head: Body, who: Character, mood: Mood, looking_at: Vector) {
  disc(pen, head.position.x + 4.0, head.position.y + 8.0, head.radius, "rgb(10 0 20 / 0.35)")
  placed(pen, head.position, 0.0, () => {
    pen.scale(head.radius / 100.0, head.radius / 100.0)
    pen.begin_path()
    pen.arc(0, 0, 100, 0, tau)
    pen.clip()
    placed(pen, Vector {}, head.angle, () => {
      paint_costume(pen, who)
      paint_eyes(pen, mood, (looking_at - head.position).lean() + head.angle.to_degrees())
      paint_mouth(pen, mood)
    })

    paint_varnish(pen)
  })

  ring(pen, head.position, head.radius - 1.0, 2.0, ink)
}

fn paint_eyes(pen: Pen, mood: Mood, gaze_degrees: F64) {
  height = match mood {
    :cheerful => 19.0
    :startled => 23.0
    :straining => 11.0
  }

  pupil = Vector.leaning(gaze_degrees)
  for x in [-32.0, 32.0] {
    oval(pen, x, -10, 20, height + 3.0, ink)
    oval(pen, x, -10, 17, height, "#ffffff")
    disc(pen, x + 7.0 * pupil.x, -10.0 + (height - 9.0) * pupil.y, 9, ink)
  }

  if mood == :straining {
    both_sides(pen, () => curve(pen, [(14, -36), (32, -34), (52, -26)], 6, ink))
  }
}

fn paint_mouth(pen: Pen, mood: Mood) {
  match mood {
    :cheerful => {
      pen.fill_style = "#6b1230"
      pen.begin_path()
      pen.ellipse(0, 46, 28, 24, 0, 0, tau / 2.0)
      pen.fill()
      oval(pen, 0, 63, 14, 7, "#f2708a")
      curve(pen, [(-21, 49), (0, 51), (21, 49)], 6, "#ffffff")
    }
    :startled => {
      oval(pen, 0, 58, 15, 18, "#6b1230")
      oval(pen, 0, 68, 9, 6, "#f2708a")
    }
    :straining => {
      curve(pen, [(-22, 58), (0, 52), (22, 58)], 22, "#6b1230")
      curve(pen, [(-22, 58), (0, 52), (22, 58)], 14, "#ffffff")
      for x in [-14.0, 0.0, 14.0] { curve(pen, [(x, 49), (x, 56), (x, 63)], 2, "#6b1230") }
    }
  }
}

// The light stays at the top left however the head turns.
fn paint_varnish(pen: Pen) {
  shine = pen.create_radial_gradient(-35, -45, 5, -10, -12, 115)
  shine.add_color_stop(0, "rgb(255 255 255 / 0.3)")
  shine.add_color_stop(0.4, "rgb(255 255 255 / 0)")
  shine.add_color_stop(0.72, "rgb(40 0 60 / 0)")
  shine.add_color_stop(1, "rgb(40 0 60 / 0.45)")
  pen.fill_style = shine
  pen.fill_rect(-100, -100, 200, 200)
}

// `number` chooses the colors of the stripes.
pub fn paint_beach_ball(pen: Pen, ball: Body, number: Int) {
  (x, y) = (ball.position.x, ball.position.y)
  disc(pen, x, y, ball.radius, cream)
  for stripe in 0..3 {
    start = ball.angle + F64(number) + F64(stripe) * tau / 3.0
    pen.fill_style = party_colors[(number * 7 % 11 + stripe) % party_colors.size]
    pen.begin_path()
    pen.move_to(x, y)
    pen.arc(x, y, ball.radius, start, start + tau / 4.2)
    pen.fill()
  }

  disc(pen, x, y, ball.radius / 4.5, "#ffffff")
}

pub fn paint_small_ball(pen: Pen, ball: Body) {
  brush.line(pen, ball.position - ball.velocity * 0.05, ball.position, 12, "rgb(140 240 255 / 0.3)")
  disc(pen, ball.position.x, ball.position.y, ball.radius + 6.0, "rgb(140 240 255 / 0.3)")
  disc(pen, ball.position.x, ball.position.y, ball.radius, "#7fdcf0")
  disc(pen, ball.position.x - 2.5, ball.position.y - 2.5, 5, "#ffffff")
}
