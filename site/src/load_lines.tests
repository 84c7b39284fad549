import ./body { Body }
import ./wall { Wall }

test "the lines under a stack show one head's weight and then two, and a near miss has none" {
  floor = Wall {
    part: :left_post,
    from: Vector { y: 610.0 },
    to: Vector { x: 800.0, y: 610.0 },
    radius: 10.0,
  }

  places = [(400.0, 450.0), (400.0, 550.0), (503.0, 550.0)]
  var scene = World([floor], places.map(((x, y)) => Body(:head, 50.0, Vector { x, y })))
  for _ in 0..60 { scene.tick() }
  lines = load_lines(scene)
  expect lines.map(line => line.load.round_to(2)) == [1.0, 2.0, 1.0]
  expect lines.map(line => (line.from.y.round(), line.to.y.round()))
    == [(450.0, 550.0), (550.0, 600.0), (550.0, 600.0)]
}
