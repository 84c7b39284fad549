import random
import ./body { gravity, slowing }

fn at(x: F64, y: F64) -> Vector { Vector { x, y } }
fn head(x: F64, y: F64) -> Body { Body(:head, 50.0, at(x, y)) }
fn post(from: Vector, to: Vector) -> Wall { Wall { part: :left_post, from, to, radius: 10.0 } }

fn run(edit world: World, seconds: Int) {
  for _ in 0..seconds * ticks_per_second { world.tick() }
}

const floor = post(at(-5000.0, 600.0), at(5000.0, 600.0))

test "a floor carries just the weight of the heads that are stacked on it" {
  var world = World([floor], [head(400.0, 530.0), head(400.0, 420.0)])
  run(edit world, 2)
  weight = 2500.0 * gravity
  expect world.pairs.map(pair => (pair.contact.push / weight).round_to(3)) == [1.0, 2.0]
  expect world.bodies[1].position.distance_to(at(400.0, 440.0)) < 0.1
}

test "friction makes a head roll down a post, and not skid" {
  var world = World([post(at(0.0, 100.0), at(800.0, 700.0))], [head(116.0, 112.0)])
  run(edit world, 1)
  rolling = world.bodies[0]

  // A disk on this slope speeds up by (336 - 143.4) / 1.5, until the ramp slows it.
  expect rolling.velocity.length().is_near(66.5, 0.5)
  expect (rolling.spin * rolling.radius).is_near(rolling.velocity.length(), 0.5)
}

test "a head that's thrown against the underside of a wall falls off again" {
  for gap in [0.0, 0.01, 5.0] {
    thrown = Body(:head, 50.0, at(400.0, 660.0 + gap), velocity: at(0.0, -300.0))
    var world = World([floor], [thrown])
    run(edit world, 1)
    expect world.bodies[0].position.y > 800.0
  }
}

test "a collision loses none of the momentum across the ramp" (speed: u8, offset: i8) {
  start = at(339.0, 100.0 + F64(offset) / 3.0)
  ball = Body(:small_ball, 10.0, start, velocity: at(100.0 + 4.0 * F64(speed), 0.0))
  var world = World([], [ball, head(400.0, 100.0)])
  run(edit world, 1)
  left_by_ramp = (1.0 - slowing / F64(steps_per_second)).powi(steps_per_second)
  expect world.bodies[1].velocity.x > 5.0 * left_by_ramp
  momentum = world.bodies.sum(body => body.mass() * body.velocity.x)
  expect momentum.is_near(900.0 * ball.velocity.x * left_by_ramp, 0.01)
}

test "the gate holds a ball until it's opened, and the ball is then counted once" {
  ball = Body(:beach_ball, 12.0, at(400.0, 570.0))
  var world = World([Wall { ..floor, part: :gate }], [ball])
  run(edit world, 2)
  expect world.tally(:beach_ball) == 0
  world.open_gate()
  run(edit world, 3)
  expect world.tally(:beach_ball) == 1 and world.tally(:head) == 0
}

// Two heads and thirty balls, thrown about in a trough.
fn scramble(seed: u32) -> World {
  var rng = random.new(seed)
  var bodies = List<Body>()
  for i in 0..32 {
    velocity = at(F64(rng.between(-200, 200)), F64(rng.between(-200, 200)))
    bodies.push(
      if i < 2 {
        Body(:head, 50.0, at(340.0 + 120.0 * F64(i), 400.0), velocity: velocity)
      } else {
        place = at(300.0 + 30.0 * F64(i % 8), 200.0 + 30.0 * F64(i / 8))
        Body(:beach_ball, 12.0, place, velocity: velocity)
      }
    )
  }

  bottom = at(400.0, 700.0)
  World([post(at(-200.0, 0.0), bottom), post(at(1000.0, 0.0), bottom)], bodies)
}

fn energy(world: World) -> F64 {
  world.bodies.sum(body => {
    rim_speed = body.spin * body.radius
    moving = body.velocity.dot(body.velocity) / 2.0 + rim_speed * rim_speed / 4.0
    body.mass() * (moving + gravity * (height - body.position.y))
  })
}

test "a heap never has more energy than it began with, and it comes to rest" {
  for seed in 0..4 {
    var world = scramble(u32(seed))
    at_first = energy(world)
    for _ in 0..8 * ticks_per_second {
      world.tick()
      expect energy(world) <= at_first
    }

    expect world.bodies.all(body => body.velocity.length() < 5.0)
  }
}

test "no touch is missed by looking only at the pairs" {
  var world = scramble(9)
  for _ in 0..2 * steps_per_second {
    before = copy world.bodies
    world.step()
    for i, body in before {
      paired = world.pairs.filter(pair => pair.body == i).map(pair => pair.other)
      for j in i + 1..before.size {
        if overlap(body, before[j]) > 0.0 { expect paired.has(:body(j)) }
      }

      for j, wall in world.walls {
        if wall_overlap(body, wall) > 0.0 { expect paired.has(:wall(j)) }
      }
    }
  }
}

test "two bodies that meet head on are paired by the time they touch, from any distance" {
  gap = F64(each(1..40)) + 0.1
  left = Body(:head, 50.0, at(100.0, 0.0), velocity: at(200.0, 0.0))
  right = Body(:head, 50.0, at(200.0 + gap, 0.0), velocity: at(-200.0, 0.0))
  var world = World([], [left, right])
  while overlap(world.bodies[0], world.bodies[1]) <= 0.0 { world.step() }
  world.step()
  expect world.pairs.map(pair => pair.contact.push > 0.0) == [true]
}

test "opening the gate lets go of what leaned on it, and of nothing else" {
  gate = Wall { part: :gate, from: at(0.0, 200.0), to: at(800.0, 200.0), radius: 10.0 }
  var world = World([floor, gate], [head(100.0, 539.0), head(400.0, 139.0)])
  run(edit world, 1)
  before = copy world.pairs
  expect before.map(pair => pair.other) == [:wall(0), :wall(1)]
  world.open_gate()
  expect world.pairs == before[..1] and world.walls == [floor]
}
