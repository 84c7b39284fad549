const door = Door { x: 400.0, gap: 200.0 }

test "the barrel follows a point, as far as the doorposts allow" {
  expect degrees_toward(door, Vector { x: 300.0, y: 750.0 }) == -45
  expect degrees_toward(door, Vector { x: 700.0, y: 890.0 }) == 90
  expect [-45, 12, 90].map(degrees => nearest_swing(door, degrees)) == [-30, 12, 30]
}

test "the point of impact is on the underside of the head that's in the way" {
  heads = [600.0, 400.0].map(y => Body(:head, 50.0, Vector { x: 400.0, y }))
  expect point_of_impact(World([], heads), door, 0).distance_to(Vector { x: 400.0, y: 660.0 }) < 1.5
}
