// What counts as a jam, and the search for one.
import ./body { Body }
import ./pair { overlap, wall_overlap }
import ./terms { moves_under, touches_body, touches_wall, turns_under }
import ./wall { Part, Wall }

// At this speed, a head would take most of a minute to move by its own width.
const resting_speed = 2.0

// The rule of the game. `chain` holds indexes into `bodies`, from the left post to the right. The
// rule shares no function and no constant with the search, so a slip in one is caught by the other.
pub spec fn is_arch(chain: [Int], bodies: [Body], walls: [Wall]) -> Bool {
  is_chain(chain, bodies, walls) and touches_post(bodies[chain[chain.size - 1]], :right_post, walls)
}

// Resting heads that each touch the next, starting at the left post.
spec fn is_chain(chain: [Int], bodies: [Body], walls: [Wall]) -> Bool {
  chain.size > 0
    and (every id in chain { 0 <= id < bodies.size and can_be_link(bodies[id]) })
    and (every i in 1..chain.size { touches_body(bodies[chain[i - 1]], bodies[chain[i]]) })
    and touches_post(bodies[chain[0]], :left_post, walls)
}

spec fn can_be_link(body: Body) -> Bool {
  body.kind == :head and moves_under(2.0, body) and turns_under(2.0, body)
}

spec fn touches_post(body: Body, post: Part, walls: [Wall]) -> Bool {
  any wall in walls { wall.part == post and touches_wall(body, wall) }
}

fn is_resting_head(body: Body) -> Bool {
  claim result == can_be_link(body)

  body.kind == :head
    and body.velocity.length() < resting_speed
    and (body.spin * body.radius).abs() < resting_speed
}

// There's no allowance for a near miss.
fn touches(a: Body, b: Body) -> Bool {
  claim result == touches_body(a, b)

  overlap(a, b) > 0.0
}

fn leans_on(body: Body, post: Part, walls: [Wall]) -> Bool {
  claim result == touches_post(body, post, walls)

  walls.any(wall => wall.part == post and wall_overlap(body, wall) > 0.0)
}

// Returns the arch that has the fewest heads, if there is one.
pub fn find_arch(bodies: [Body], walls: [Wall]) -> List<Int>? {
  claim if result is some(chain) { is_arch(chain, bodies, walls) }

  var chains = List<List<Int>>(), reached = Set<Int>()
  for id, body in bodies {
    if is_resting_head(body) and leans_on(body, :left_post, walls) {
      chains.push([id])
      reached.add(id)
    }
  }

  while not chains.is_empty() {
    invariant every chain in chains { is_chain(chain, bodies, walls) }

    shortest = chains.remove(0)
    end = bodies[shortest[shortest.size - 1]]
    if leans_on(end, :right_post, walls) { return shortest }
    for id, body in bodies {
      if is_resting_head(body) and touches(end, body) and not reached.has(id) {
        chains.push(shortest + [id])
        reached.add(id)
      }
    }
  }

  none
}
