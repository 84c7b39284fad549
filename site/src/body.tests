fn move_for(edit body: Body, seconds: Int, load: Load = Load {}) {
  for _ in 0..seconds * steps_per_second { body.move(load) }
}

test "a body that's left alone rolls straight down, faster and faster" {
  var head = Body(:head, 50.0, Vector { x: 300.0, y: 100.0 })
  move_for(edit head, 1)

  // The speed is 560 / 1.5 × (1 - e^(-1.5 t)), and the distance is its integral.
  expect head.velocity.y.is_near(290.03, 0.1)
  expect head.position.distance_to(Vector { x: 300.0, y: 279.98 }) < 0.2
  expect not head.has_passed
}

test "a ball that's knocked back out of the door stays counted" {
  var ball = Body(:beach_ball, 12.0, Vector { y: sill_y - 10.0 })
  move_for(edit ball, 1)
  expect ball.has_passed

  move_for(edit ball, 2, load: Load { force: Vector { y: -3.0 * gravity * ball.mass() } })
  expect ball.position.y < sill_y and ball.has_passed
}

test "the small ball is counted on its way out of the storeroom, if it gets that far" {
  start = Vector { y: sill_y + 100.0 }
  var weak = Body(:small_ball, 10.0, start, velocity: Vector { y: -100.0 })
  var strong = Body(:small_ball, 10.0, start, velocity: Vector { y: -600.0 })
  move_for(edit weak, 3)
  move_for(edit strong, 3)
  expect not weak.has_passed
  expect strong.has_passed and strong.position.y > sill_y
}

test "a slow head that's almost supported goes on sinking, and one that's fully supported doesn't" {
  var sinking = Body(:head, 50.0, Vector {}), held = Body(:head, 50.0, Vector {})
  weight = 2500.0 * gravity
  move_for(edit sinking, 10, load: Load { force: Vector { y: -0.9999 * weight } })
  move_for(edit held, 10, load: Load { force: Vector { y: -weight } })

  // What's left of its weight takes it up to 0.056 / 1.5 units a second.
  expect sinking.velocity.y.is_near(0.03733, 1e-5)
  expect sinking.position.y.is_near(0.3485, 1e-3)
  expect held.position.y.is_near(0.0, 1e-9)
}
