// The camera, which moves in on the doorway for the second half of a puzzle.
import ./ramp { Door }
import ./vector { Vector }
import ./world { height, width }

const closest_zoom = 1.4
const seconds_to_move = 0.7

// `progress` goes from 0, for the whole ramp, to 1.
pub type Camera { progress: F64 = 0.0 }

pub fn Camera.new() -> Camera { Camera {} }

pub fn Camera.follow(edit self, wants_close: Bool, seconds: F64) {
  step = seconds / seconds_to_move
  @progress = (@progress + (if wants_close { step } else { -step })).clamp(0.0, 1.0)
}

// This starts and stops gently.
pub fn Camera.closeness(self) -> F64 { @progress * @progress * (3.0 - 2.0 * @progress) }

pub fn Camera.zoom(self) -> F64 { 1.0 + (closest_zoom - 1.0) * @closeness() }

// The point of the world that's at the picture's top left corner.
pub fn Camera.corner(self, door: Door) -> Vector {
  shown = Vector { x: width, y: height } / @zoom()
  Vector { x: (door.x - shown.x / 2.0).clamp(0.0, width - shown.x), y: height - shown.y }
}

pub fn Camera.to_world(self, door: Door, point: Vector) -> Vector {
  @corner(door) + point / @zoom()
}

// The left and right edges of the close-up. What's between them is in the picture at every zoom.
pub fn close_up_edges(door: Door) -> (F64, F64) {
  left = Camera { progress: 1.0 }.corner(door).x
  (left, left + width / closest_zoom)
}

test "close up, the door is in the middle unless that would show what's beyond the ramp" {
  var camera = Camera()
  bottom_right = Vector { x: width, y: height }
  expect camera.to_world(Door { x: 500.0, gap: 200.0 }, bottom_right) == bottom_right

  camera.follow(true, 5.0)
  middle = camera.to_world(Door { x: 500.0, gap: 200.0 }, Vector { x: 400.0 })
  expect middle.x.is_near(500.0, 1e-9)
  expect camera.to_world(Door { x: 700.0, gap: 200.0 }, bottom_right).distance_to(bottom_right)
    < 1e-9
}

test "as the camera moves in, it never shows anything that it had left out" {
  door = Door { x: each(100.0, 390.0, 400.0, 520.0, 700.0), gap: 200.0 }
  far_corner = Vector { x: width, y: height }
  for step in 1..=100 {
    (wider, closer) =
      (Camera { progress: F64(step - 1) / 100.0 }, Camera { progress: F64(step) / 100.0 })
    expect wider.corner(door).x <= closer.corner(door).x
    expect wider.corner(door).y <= closer.corner(door).y
    expect wider.to_world(door, far_corner).x >= closer.to_world(door, far_corner).x - 1e-9
    expect closer.to_world(door, far_corner).y.is_near(height, 1e-9)
  }
}
