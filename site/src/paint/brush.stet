// Simple shapes, each in one call.
import browser
import math { tau }
import ../vector { Vector }

pub type Pen = CanvasRenderingContext2D

pub const ink = "#24122e"
pub const cream = "#fff4dc"
pub const gold = "#ffc845"
pub const red = "#e8403f"
pub const party_colors = [red, "#2f9fe0", gold, "#35c48d", "#f06fb4"]

pub fn disc(pen: Pen, x: F64, y: F64, radius: F64, color: Str) {
  pen.fill_style = color
  pen.begin_path()
  pen.arc(x, y, radius, 0, tau)
  pen.fill()
}

pub fn oval(pen: Pen, x: F64, y: F64, across: F64, down: F64, color: Str, tilt: F64 = 0.0) {
  pen.fill_style = color
  pen.begin_path()
  pen.ellipse(x, y, across, down, tilt, 0, tau)
  pen.fill()
}

pub fn ring(pen: Pen, center: Vector, radius: F64, width: F64, color: Str) {
  pen.begin_path()
  pen.arc(center.x, center.y, radius, 0, tau)
  stroke(pen, width, color)
}

pub fn line(pen: Pen, from: Vector, to: Vector, width: F64, color: Str) {
  pen.begin_path()
  pen.move_to(from.x, from.y)
  pen.line_to(to.x, to.y)
  stroke(pen, width, color)
}

// A line from the first point to the last, which bends toward the one between.
pub fn curve(pen: Pen, points: [(F64, F64); 3], width: F64, color: Str) {
  pen.begin_path()
  pen.move_to(points[0].0, points[0].1)
  pen.quadratic_curve_to(points[1].0, points[1].1, points[2].0, points[2].1)
  stroke(pen, width, color)
}

pub fn polygon(pen: Pen, corners: [(F64, F64)], color: Str) {
  pen.fill_style = color
  pen.begin_path()
  for (x, y) in corners { pen.line_to(x, y) }
  pen.fill()
}

pub fn stroke(pen: Pen, width: F64, color: Str) {
  pen.line_width = width
  pen.stroke_style = color
  pen.stroke()
}

// Paints with the origin moved and turned, and then puts the pen back as it was.
pub fn placed(pen: Pen, origin: Vector, angle: F64, paint: fn()) {
  pen.save()
  pen.translate(origin.x, origin.y)
  pen.rotate(angle)
  paint()
  pen.restore()
}

// Paints something and its mirror image.
pub fn both_sides(pen: Pen, paint: fn()) {
  for _ in 0..2 {
    paint()
    pen.scale(-1, 1)
  }
}
