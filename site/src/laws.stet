// What contacts may do to bodies. Like terms.stet, this is only for claims.
import ./body { Body, Load }
import ./contact { Contact, Surface, is_within }
import ./pair { Pair }
import ./terms { nearest_center, touches_body, touches_wall, toward }
import ./vector { Vector }
import ./wall { Wall }

spec fn are_touching(pair: Pair, bodies: [Body], walls: [Wall]) -> Bool {
  a = bodies.get(pair.body) else return false
  match pair.other {
    :body(other) => bodies.get(other) is some(b) and touches_body(a, b)
    :wall(other) => walls.get(other) is some(wall) and touches_wall(a, wall)
  }
}

pub spec fn is_fair(pair: Pair, bodies: [Body], walls: [Wall]) -> Bool {
  if are_touching(pair, bodies, walls) {
    is_unglued(pair.contact)
  } else {
    pair.contact.push == 0.0
  }
}

// A contact never pulls, and no surface is so rough that it amounts to glue.
pub spec fn is_unglued(contact: Contact) -> Bool {
  contact.push >= 0.0
    and (any surface: Surface {
      surface.grip <= 0.8
        and surface.drag <= 1.0 / 3.0
        and is_within(contact.slide.force, surface.grip * contact.push)
        and is_within(contact.roll.force, surface.drag * contact.push)
    })
}

// What all of these pairs put on body `id`.
pub spec fn load_of(id: Int, pairs: [Pair], bodies: [Body], walls: [Wall]) -> Load {
  last = pairs.last() else return Load {}
  with_contact(load_of(id, pairs[..pairs.size - 1], bodies, walls), id, last, bodies, walls)
}

// The load on body `id` once a pair's contact is added. That adds nothing unless the body is one of
// the pair and the two are touching. They're then pushed straight apart, and rubbed opposite ways.
pub spec fn with_contact(load: Load, id: Int, pair: Pair, bodies: [Body], walls: [Wall]) -> Load {
  if not are_touching(pair, bodies, walls) { return load }
  a = bodies[pair.body]
  match pair.other {
    :body(other) => {
      b = bodies[other]
      normal = toward(b.position, a)
      lever = a.radius * b.radius / (a.radius + b.radius)
      if id == pair.body { return pushed(load, pair.contact, normal, a.radius, lever) }
      if id == other { pushed(load, pair.contact, -normal, b.radius, -lever) } else { load }
    }
    :wall(other) => {
      normal = toward(nearest_center(walls[other], a), a)
      if id == pair.body { pushed(load, pair.contact, normal, a.radius, a.radius) } else { load }
    }
  }
}

spec fn pushed(load: Load, contact: Contact, normal: Vector, radius: F64, lever: F64) -> Load {
  tangent = Vector { x: -normal.y, y: normal.x }
  Load {
    force: load.force - (normal * contact.push + tangent * contact.slide.force),
    torque: load.torque - (contact.slide.force * radius + contact.roll.force * lever),
  }
}
