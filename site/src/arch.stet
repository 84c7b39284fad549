// What counts as a jam, and the search for one.
import ./body { Body }
import ./pair { overlap, wall_overlap }
import ./terms { moves_under, touches_body, touches_wall, turns_under }
import ./wall { Part, Wall }

// At this speed, a head would take most of a minute to move by its own width.
const resting_speed = 2.0

// The rule of the game. `chain` holds indexes into `bodies`, from the left post to the right. The
// rule shares no function and no constant with the search, so a slip in one is caught by the other.
pub spec fn is_arch(chain: [Int], bodies: [Body], walls: [Wall]) -> Bool {
  is_chain(chain, bodies, walls) and touches_post(bodies[chain[chain.size - 1]], :right_post, walls)
}

pub spec fn has_no_arch(bodies: [Body], walls: [Wall]) -> Bool {
  every chain: List<Int> { not is_arch(chain, bodies, walls) }
}

// Resting heads that each touch the next, starting at the left post.
spec fn is_chain(chain: [Int], bodies: [Body], walls: [Wall]) -> Bool {
  chain.size > 0
    and (every id in chain { 0 <= id < bodies.size and can_be_link(bodies[id]) })
    and (every i in 1..chain.size { touches_body(bodies[chain[i - 1]], bodies[chain[i]]) })
    and touches_post(bodies[chain[0]], :left_post, walls)
}

spec fn can_be_link(body: Body) -> Bool {
  body.kind == :head and moves_under(2.0, body) and turns_under(2.0, body)
}

spec fn touches_post(body: Body, post: Part, walls: [Wall]) -> Bool {
  any wall in walls { wall.part == post and touches_wall(body, wall) }
}

fn is_resting_head(body: Body) -> Bool {
  claim result == can_be_link(body)

  body.kind == :head
    and body.velocity.length() < resting_speed
    and (body.spin * body.radius).abs() < resting_speed
}

// There's no allowance for a near miss.
fn touches(a: Body, b: Body) -> Bool {
  claim result == touches_body(a, b)

  overlap(a, b) > 0.0
}

fn leans_on(body: Body, post: Part, walls: [Wall]) -> Bool {
  claim result == touches_post(body, post, walls)

  walls.any(wall => wall.part == post and wall_overlap(body, wall) > 0.0)
}

// Returns the arch that has the fewest heads, if there is one.
pub fn find_arch(bodies: [Body], walls: [Wall]) -> List<Int>? {
  claim if result is some(chain) { is_arch(chain, bodies, walls) }
  claim if result is none { has_no_arch(bodies, walls) }

  var chains = List<List<Int>>(), reached = Set<Int>()
  for id, body in bodies {
    invariant every earlier in 0..id {
      if is_first_link(bodies[earlier], walls) { reached.has(earlier) }
    }

    invariant every known in reached { is_waiting(known, chains) }

    if is_resting_head(body) and leans_on(body, :left_post, walls) {
      chains.push([id])
      reached.add(id)
    }
  }

  while not chains.is_empty() {
    invariant every chain in chains { is_chain(chain, bodies, walls) }

    // A head that has been reached is never dropped until all that it leads to is reached too.
    invariant every id, body in bodies {
      if reached.has(id) {
        is_waiting(id, chains) or is_dead_end(body, reached, bodies, walls)
      }
    }

    shortest = chains.remove(0)
    end = bodies[shortest[shortest.size - 1]]
    if leans_on(end, :right_post, walls) { return shortest }
    for id, body in bodies {
      invariant every earlier in 0..id {
        if can_be_link(bodies[earlier]) and touches_body(end, bodies[earlier]) {
          reached.has(earlier)
        }
      }

      invariant every known, other in bodies {
        if reached.has(known) {
          known == shortest[shortest.size - 1]
            or is_waiting(known, chains)
            or is_dead_end(other, reached, bodies, walls)
        }
      }

      if is_resting_head(body) and touches(end, body) and not reached.has(id) {
        chains.push(shortest + [id])
        reached.add(id)
      }
    }
  }

  // Any chain from the left post ends at a head that was reached, and so at a dead end.
  prove every chain: List<Int> { not is_arch(chain, bodies, walls) } by {
    if is_chain(chain, bodies, walls) {
      stays_within(reached, chain, chain.size - 1, bodies, walls)
    }
  }

  none
}

spec fn is_first_link(body: Body, walls: [Wall]) -> Bool {
  can_be_link(body) and touches_post(body, :left_post, walls)
}

// The search has yet to go on from this head.
spec fn is_waiting(id: Int, chains: [List<Int>]) -> Bool {
  any chain in chains { chain.size > 0 and chain[chain.size - 1] == id }
}

// This head isn't on the right post, and leads to no head that the search hasn't reached.
spec fn is_dead_end(body: Body, reached: Set<Int>, bodies: [Body], walls: [Wall]) -> Bool {
  not touches_post(body, :right_post, walls)
    and (every id, next in bodies {
      if can_be_link(next) and touches_body(body, next) { reached.has(id) }
    })
}

// Once the search has run out, no chain from the left post leads to a head that it didn't reach.
proof fn stays_within(reached: Set<Int>, chain: [Int], link: Int, bodies: [Body], walls: [Wall]) {
  require is_chain(chain, bodies, walls) and 0 <= link < chain.size
  require every id, body in bodies {
    if is_first_link(body, walls) { reached.has(id) }
  }

  require every id, body in bodies {
    if reached.has(id) { is_dead_end(body, reached, bodies, walls) }
  }

  claim reached.has(chain[link])
  decreases link

  if link > 0 { stays_within(reached, chain, link - 1, bodies, walls) }
}
