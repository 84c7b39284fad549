// The ramp and everything on it. The same start always plays out in the same way.
import ./body { Body, Kind, Load, is_across_sill, obeys_newton, steps_per_second }
import ./contact { Contact }
import ./laws { is_fair, load_of }
import ./pair { Other, Pair, overlap, touches_something, wall_overlap }
import ./vector { Vector }
import ./wall { Wall }

pub const width = 800.0
pub const height = 900.0

pub const ticks_per_second = 60
const steps_per_tick = steps_per_second / ticks_per_second

// A copy that nobody sees is played this much faster than the game, which still leaves a frame time
// for the rest. That's the pace of a hint's search, a link's check and a standstill's lookahead.
pub const unseen_ticks_per_frame = 12

// Things with a smaller gap than this are paired. Two bodies can't close a wider gap until one of
// them has moved half as far, so the pairs are good until then.
const reach = 12.0

pub type World {
  pub readonly bodies: List<Body>,
  pub readonly walls: List<Wall>,
  pub readonly pairs: List<Pair> = [],
  // Where each body was when the pairs were found.
  paired_at: List<Vector> = [],
}

pub fn World.new(take walls: List<Wall>, take bodies: List<Body>) -> World {
  World { walls, bodies }
}

pub fn World.add(edit self, take body: Body) { @bodies.push(body) }

// The gate has to be the last wall, so that the others keep their indexes.
pub fn World.open_gate(edit self) {
  if @walls.last()?.part is not some(:gate) { return }
  @walls.truncate(@walls.size - 1)
  gate = Other.wall(@walls.size)
  @pairs.retain(pair => pair.other != gate)
}

pub fn World.count(self, kind: Kind) -> Int { @bodies.count(body => body.kind == kind) }

// How many of this kind have passed the door.
pub fn World.tally(self, kind: Kind) -> Int {
  claim result + @bodies.count(body => body.kind == kind and not body.has_passed) == @count(kind)

  @bodies.count(body => body.kind == kind and body.has_passed)
}

// The same bodies are there, and every one that had been counted still is.
spec fn keeps_bodies(before: [Body], after: [Body]) -> Bool {
  after.size == before.size
    and (every id, body in before {
      after[id].kind == body.kind and (after[id].has_passed or not body.has_passed)
    })
}

pub fn World.tick(edit self) {
  claim keeps_bodies(old @bodies, @bodies)
  claim every kind: Kind { @count(kind) == (old self).count(kind) }
  claim identical(@walls, old @walls)

  // A tick is twenty steps, and nothing else.
  claim identical(self, stepped(old self, 20))

  spec start = self
  for done in 0..steps_per_tick {
    invariant identical(self, stepped(start, done))

    @step()
  }
}

// This lets a claim say what the physics alone would make of a world.
pub fn ticked(take scene: World) -> World {
  scene.tick()
  scene
}

spec fn stepped(scene: World, steps: Int) -> World {
  decreases steps

  if steps <= 0 { scene } else { stepped_once(stepped(scene, steps - 1)) }
}

// A claim can't make a call that edits, so this steps a copy.
fn stepped_once(take scene: World) -> World {
  scene.step()
  scene
}

fn World.step(edit self) {
  // A step counts just the bodies that it leaves across the sill.
  claim keeps_bodies(old @bodies, @bodies)
  claim every id, body in @bodies {
    body.has_passed == ((old @bodies)[id].has_passed or is_across_sill(body.kind, body.position))
  }

  // Every body moves under some load, and that's nothing for a body that touches nothing.
  claim identical(@walls, old @walls)
  claim every id, body in old @bodies {
    any load: Load {
      obeys_newton(body, load, @bodies[id])
        and (identical(load, Load {}) or touches_something(id, old @bodies, @walls))
    }
  }

  // That load is the sum of the body's contacts, with nothing added to hold it still.
  claim every pair in @pairs { is_fair(pair, old @bodies, @walls) }
  claim every id, body in old @bodies {
    obeys_newton(body, load_of(id, @pairs, old @bodies, @walls), @bodies[id])
  }

  if @has_outrun_pairs() {
    @pairs = find_pairs(@bodies, @walls, @pairs)
    @paired_at = @bodies.map(body => body.position)
  }

  loads = press_all(edit @pairs, @bodies, @walls)
  for i in 0..@bodies.size { @bodies[i].move(loads[i]) }
}

// Returns the load on each body.
fn press_all(edit pairs: [Pair], bodies: [Body], walls: [Wall]) -> List<Load> {
  // There's no load on a body that touches nothing.
  claim result.size == bodies.size
  claim every id, load in result {
    identical(load, Load {}) or touches_something(id, bodies, walls)
  }

  claim every id, load in result { identical(load, load_of(id, pairs, bodies, walls)) }
  claim every pair in pairs { is_fair(pair, bodies, walls) }

  var loads = List.filled(bodies.size, Load {})
  for i in 0..pairs.size {
    invariant every id, load in loads { identical(load, load_of(id, pairs[..i], bodies, walls)) }

    pairs[i].press(bodies, walls, edit loads)
  }

  loads
}

// Whether a body has rolled out of the picture, into the back of the storeroom.
pub fn is_stored(body: Body) -> Bool { body.position.y - body.radius > height }

fn World.has_outrun_pairs(self) -> Bool {
  if @paired_at.size != @bodies.size { return true }
  for i, body in @bodies {
    moved = body.position - @paired_at[i]
    if moved.dot(moved) > reach * reach / 4.0 and not is_stored(body) { return true }
  }

  false
}

// A pair that was known before keeps its contact, and so its friction goes on holding.
fn find_pairs(bodies: [Body], walls: [Wall], before: [Pair]) -> List<Pair> {
  var contacts = Map<(Int, Other), Contact>()
  for pair in before {
    if pair.contact.push > 0.0 { contacts[(pair.body, pair.other)] = pair.contact }
  }

  var pairs = List<Pair>()
  for i, body in bodies {
    if is_stored(body) { continue }
    for j in i + 1..bodies.size {
      if are_near(body, bodies[j]) { pairs.push(Pair { body: i, other: :body(j) }) }
    }

    for j, wall in walls {
      if wall_overlap(body, wall) > -reach { pairs.push(Pair { body: i, other: :wall(j) }) }
    }
  }

  for edit pair in pairs {
    if contacts.get((pair.body, pair.other)) is some(contact) { pair.contact = contact }
  }

  pairs
}

fn are_near(a: Body, b: Body) -> Bool {
  // Most bodies are far apart, which the first test finds without a square root.
  (a.position.x - b.position.x).abs() < a.radius + b.radius + reach and overlap(a, b) > -reach
}
