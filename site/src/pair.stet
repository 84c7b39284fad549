// A body and something near it, with the geometry that turns their contact into loads.
import ./body { Body, Load, step_seconds }
import ./contact { Contact, Meeting, Surface }
import ./laws { is_fair, is_unglued, with_contact }
import ./terms { touches_body, touches_wall }
import ./vector { Vector }
import ./wall { Wall }

// Heads are rough, lumpy papier-mâché. Balls are smooth and bouncy.
const head_on_head = Surface { grip: 0.8, drag: 0.32, damping: 1.0 }
const ball_on_anything = Surface { grip: 0.15, drag: 0.0, damping: 0.3 }

// Each holds an index into the world's list of those.
pub type Other = body(Int) | wall(Int)

pub data Pair { body: Int, other: Other, contact: Contact = Contact {} } where other != :body(body)

// How far two bodies are pressed into each other. It's negative if there's a gap.
pub fn overlap(a: Body, b: Body) -> F64 {
  claim (result > 0.0) == touches_body(a, b)

  a.radius + b.radius - a.position.distance_to(b.position)
}

pub fn wall_overlap(a: Body, wall: Wall) -> F64 {
  claim (result > 0.0) == touches_wall(a, wall)

  a.radius + wall.radius - a.position.distance_to(wall.nearest(a.position))
}

pub spec fn touches_something(id: Int, bodies: [Body], walls: [Wall]) -> Bool {
  0 <= id < bodies.size
    and ((any other in 0..bodies.size {
      other != id
        and (touches_body(bodies[id], bodies[other]) or touches_body(bodies[other], bodies[id]))
    }) or (any wall in walls { touches_wall(bodies[id], wall) }))
}

// Brings the contact up to date, and adds what it does to the loads of its bodies.
pub fn Pair.press(edit self, bodies: [Body], walls: [Wall], edit loads: [Load]) {
  claim every id in 0..loads.size {
    identical(loads[id], (old loads)[id]) or touches_something(id, bodies, walls)
  }

  claim every id in 0..loads.size {
    identical(loads[id], with_contact((old loads)[id], id, self, bodies, walls))
  }

  claim is_fair(self, bodies, walls)

  match @other {
    :body(other) => @press_bodies(bodies[@body], bodies[other], other, edit loads)
    :wall(other) => @press_wall(bodies[@body], walls[other], edit loads)
  }
}

fn Pair.press_bodies(edit self, a: Body, b: Body, other: Int, edit loads: [Load]) {
  claim if touches_body(a, b) { is_unglued(@contact) }

  depth = overlap(a, b)
  if not (depth > 0.0) { return @part() }

  normal = direction(a.position, b.position)
  relative = a.velocity - b.velocity
  lever = a.radius * b.radius / (a.radius + b.radius)
  meeting = Meeting {
    overlap: depth,
    closing: relative.dot(normal),
    sliding: relative.dot(normal.turned()) + a.spin * a.radius + b.spin * b.radius,
    rolling: (a.spin - b.spin) * lever,
    mass: a.mass() * b.mass() / (a.mass() + b.mass()),
  }

  surface = if a.kind == :head and b.kind == :head { head_on_head } else { ball_on_anything }
  @contact = @contact.next(meeting, surface, step_seconds)
  bear(edit loads[@body], @contact, normal, a.radius, lever)
  bear(edit loads[other], @contact, -normal, b.radius, -lever)
}

fn Pair.press_wall(edit self, a: Body, wall: Wall, edit loads: [Load]) {
  claim if touches_wall(a, wall) { is_unglued(@contact) }

  depth = wall_overlap(a, wall)
  if not (depth > 0.0) { return @part() }

  normal = direction(a.position, wall.nearest(a.position))
  meeting = Meeting {
    overlap: depth,
    closing: a.velocity.dot(normal),
    sliding: a.velocity.dot(normal.turned()) + a.spin * a.radius,
    rolling: a.spin * a.radius,
    mass: a.mass(),
  }

  @contact = @contact.next(meeting, surface_against(wall, a), step_seconds)
  bear(edit loads[@body], @contact, normal, a.radius, a.radius)
}

fn Pair.part(edit self) {
  if @contact.push != 0.0 { @contact = Contact {} }
}

fn surface_against(wall: Wall, a: Body) -> Surface {
  if a.kind != :head { return ball_on_anything }
  Surface { ..head_on_head, grip: wall.part.grip, drag: wall.part.grip * 0.4 }
}

// Two centers in the same place have no direction between them, so any one will do to part them.
fn direction(from: Vector, to: Vector) -> Vector {
  distance = from.distance_to(to)
  if distance > 0.0 { (to - from) / distance } else { Vector { x: 1.0 } }
}

// Adds one side of a contact to a body's load. `normal` points from that body to the contact.
fn bear(edit load: Load, contact: Contact, normal: Vector, radius: F64, lever: F64) {
  load.force -= normal * contact.push + normal.turned() * contact.slide.force
  load.torque -= contact.slide.force * radius + contact.roll.force * lever
}
