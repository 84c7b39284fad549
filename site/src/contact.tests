const rough = Surface { grip: 0.5, drag: 0.1, damping: 0.5 }
const pressed = Meeting { overlap: 0.01, closing: 0.0, sliding: 0.0, rolling: 0.0, mass: 1.0 }

test "the push grows with the overlap" {
  expect Contact {}.next(pressed, rough, 0.001).push.is_near(1600.0, 1e-6)
  deeper = Meeting { ..pressed, overlap: 0.02 }
  expect Contact {}.next(deeper, rough, 0.001).push.is_near(3200.0, 1e-6)
}

test "surfaces that are flying apart don't hold each other back" {
  expect Contact {}.next(Meeting { ..pressed, closing: -50.0 }, rough, 0.001) == Contact {}
}

test "friction slips at its limit, in either direction" {
  contact = Contact {}.next(Meeting { ..pressed, sliding: 99.0, rolling: -99.0 }, rough, 0.001)
  expect contact.slide.force.is_near(800.0, 1e-6)
  expect contact.roll.force.is_near(-160.0, 1e-6)
}

test "friction goes on holding when the surfaces are still, but not once they've parted" {
  nudged = Contact {}.next(Meeting { ..pressed, sliding: 1.0 }, rough, 0.001)
  expect nudged.next(pressed, rough, 0.001).slide.force > 0.0

  parted = nudged.next(Meeting { ..pressed, overlap: -0.001 }, rough, 0.001)
  expect parted.next(pressed, rough, 0.001).slide.force == 0.0
}
