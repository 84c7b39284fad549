import ./body { Body }
import ./wall { Wall }

test "the lines under a stack show one head's weight and then two, and a near miss has none" {
  floor = Wall {
    part: :left_post,
    from: Vector { y: 610.0 },
    to: Vector { x: 800.0, y: 610.0 },
    radius: 10.0,
  }

  places = [(400.0, 450.0), (400.0, 550.0), (503.0, 550.0)]
  var scene = World([floor], places.map(((x, y)) => Body(:head, 50.0, Vector { x, y })))
  for _ in 0..60 { scene.tick() }
  lines = load_lines(scene)
  expect lines.map(line => line.load.round_to(2)) == [1.0, 2.0, 1.0]
  expect lines.map(line => (line.from.y.round(), line.to.y.round()))
    == [(450.0, 550.0), (550.0, 600.0), (550.0, 600.0)]
}

fn stripe(load: F64) -> F64 { stripe_width * boldness(load) }

test "each thousandth of a head's weight widens the stripe up to 60, and none narrows it after" {
  for thousandths in 1..=200_000 {
    (lighter, heavier) = (stripe(F64(thousandths - 1) / 1000.0), stripe(F64(thousandths) / 1000.0))
    expect if thousandths <= 60_000 { heavier > lighter } else { heavier >= lighter }
  }
}

type Weight = F64 where it >= 0.0

test "of any two loads, the heavier's stripe is no narrower, and is at most 32 wide" (
  one: Weight,
  other: Weight,
) {
  expect stripe(min(one, other)) <= stripe(max(one, other)) <= 32.0
}

test "a stripe is 14 wide for five heads' weight, and narrows slowly below that" {
  expect [0.0, 0.01, 1.0, 2.5, 5.0].map(load => stripe(load).round_to(2))
    == [0.0, 1.59, 7.97, 10.98, 14.0]
}
