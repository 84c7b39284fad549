// What two surfaces do to each other. They push like a stiff spring while they overlap, and grip
// in proportion to that push. There's no other force between them, so nothing can stick.

// How fast a contact would vibrate, in radians per second. This sets the stiffness.
const frequency = 400.0

// `grip` resists sliding, `drag` resists rolling, and `damping` takes the bounce out.
pub data Surface { grip: F64, drag: F64, damping: F64 }

// How two surfaces lie and move against each other. A negative overlap is a gap.
pub data Meeting { overlap: F64, closing: F64, sliding: F64, rolling: F64, mass: F64 }

// Friction holds like a spring until it reaches its limit, and then it slips.
pub data Friction { force: F64 = 0.0, stretch: F64 = 0.0 }

pub data Contact { push: F64 = 0.0, slide: Friction = Friction {}, roll: Friction = Friction {} }

// Returns the contact after `seconds` more of this meeting.
pub fn Contact.next(self, meeting: Meeting, surface: Surface, seconds: F64) -> Contact {
  // Surfaces that are apart do nothing to each other, and forget that they ever touched.
  claim if meeting.overlap <= 0.0 { result == Contact {} }

  // They never pull, and there's no friction without a push.
  claim result.push >= 0.0
  claim if result.push == 0.0 { result == Contact {} }
  claim is_within(result.slide.force, surface.grip * result.push)
  claim is_within(result.roll.force, surface.drag * result.push)

  push = spring(meeting.mass, meeting.overlap, meeting.closing, surface.damping)
  if not (meeting.overlap > 0.0 and push > 0.0) { return Contact {} }

  // A disk gives way sideways three times as easily, since it can also turn.
  mass = meeting.mass / 3.0
  Contact {
    push,
    slide: @slide.next(meeting.sliding, mass, surface.grip * push, seconds),
    roll: @roll.next(meeting.rolling, mass, surface.drag * push, seconds),
  }
}

pub spec fn is_within(force: F64, limit: F64) -> Bool { force == 0.0 or force.abs() <= limit }

fn spring(mass: F64, stretch: F64, speed: F64, damping: F64) -> F64 {
  mass * frequency * (frequency * stretch + 2.0 * damping * speed)
}

fn Friction.next(self, speed: F64, mass: F64, limit: F64, seconds: F64) -> Friction {
  claim is_within(result.force, limit)

  if not (limit > 0.0) { return Friction {} }
  stretch = @stretch + speed * seconds
  holding = spring(mass, stretch, speed, 0.3)
  if holding.abs() <= limit { return Friction { force: holding, stretch } }

  force = if holding > 0.0 { limit } else { -limit }
  Friction { force, stretch: force / (mass * frequency * frequency) }
}
