// The two ways for the ramp to have *settled*. Nearly always it turns *calm*, which is plain from
// how fast things are going. But a head that's wedged hard can tremble for ever without going
// anywhere, and so never be calm. That's a *standstill*, which counts once it has lasted.
import ./body { Body }
import ./link { longest_win }
import ./terms { lies_on_disk, moves_under, turns_under }
import ./vector { Vector }
import ./world { World, is_stored, ticked, ticks_per_second, unseen_ticks_per_frame }

// An outcome needs the ramp to have been settled for at least this many ticks in a row.
pub const settling_ticks = ticks_per_second / 2

// It's neither calm nor a standstill while a ball on the ramp is moving this fast.
const calm_ball_speed = 25.0

// Nor is it calm while a head is moving or turning this fast. Balls may go on jostling behind a
// sound arch, but one that's giving way can slip at about 1 unit a second before it falls.
const calm_head_speed = 0.2

// A head that stays this near to one place is standing still, however it trembles.
const leeway = 0.1

// A standstill is lasting once it has gone on for this long.
const lasting_ticks = 12 * ticks_per_second

// The lookahead begins just in time to end then. Most standstills turn calm first, and cost none.
const ticks_before_lookahead = lasting_ticks - longest_win / unseen_ticks_per_frame

// The rule for calm. Of the bodies that are still in the picture, no head is stirring and no ball
// is moving fast.
pub spec fn is_calm(scene: World) -> Bool {
  every body in scene.bodies {
    body.position.y - body.radius > 900.0
      or if body.kind == :head {
        moves_under(0.2, body) and turns_under(0.2, body)
      } else {
        moves_under(25.0, body)
      }
  }
}

pub fn has_calmed(scene: World) -> Bool {
  claim result == is_calm(scene)

  scene.bodies.all(body => is_stored(body) or is_slow_enough(body))
}

fn is_slow_enough(body: Body) -> Bool {
  if body.kind != :head { return body.velocity.length() < calm_ball_speed }
  body.velocity.length() < calm_head_speed and (body.spin * body.radius).abs() < calm_head_speed
}

// Of the bodies that are still in the picture, each head is in its place, and no ball is moving
// fast.
pub spec fn is_in_place(scene: World, places: [Vector]) -> Bool {
  scene.bodies.size == places.size
    and (every id, body in scene.bodies {
      body.position.y - body.radius > 900.0
        or if body.kind == :head {
          lies_on_disk(body.position, places[id], 0.1)
        } else {
          moves_under(25.0, body)
        }
    })
}

// How long the heads have stayed where they are, and what would come of leaving them there.
pub type Standstill {
  pub readonly places: List<Vector> = [],
  pub readonly ticks: Int = 0,
  lookahead: Lookahead? = none,
}
  claim if @lookahead is some(it) { @ticks >= 120 and it.ticks <= 12 * (@ticks - 120) }
  claim if @lookahead is some(it) { passed(it.later) == passed(it.start) }

pub fn Standstill.new() -> Standstill { Standstill {} }

// Call this after each tick.
pub fn Standstill.watch(edit self, scene: World) {
  // The count goes on only while the heads keep to the very places that it began with.
  claim @ticks == 0
    or (@ticks == old @ticks + 1
      and identical(@places, old @places)
      and is_in_place(scene, @places))

  // The copy is of the very world that had stood still for two seconds.
  claim if @lookahead is some(it) {
    identical(some(it.start), if @ticks == 120 { some(scene) } else { old @lookahead?.start })
  }

  var goes_on = keeps_to(@places, scene)
  if goes_on and edit @lookahead is some(lookahead) { goes_on = lookahead.work() }
  if not goes_on {
    self = Standstill { places: scene.bodies.map(body => body.position) }
    return
  }

  @ticks += 1
  if @ticks == ticks_before_lookahead { @lookahead = Lookahead { start: scene, later: scene } }
}

// Whether it's no use waiting for calm, or for anything to come through.
pub fn Standstill.is_lasting(self) -> Bool {
  claim if result { @ticks >= 720 }
  claim if result {
    @lookahead is some(it) and passed(played(it.start, 7200)) == passed(it.start)
  }

  @lookahead is some(it) and it.ticks == longest_win
}

fn keeps_to(places: [Vector], scene: World) -> Bool {
  claim result == is_in_place(scene, places)

  if places.size != scene.bodies.size { return false }
  for id, body in scene.bodies {
    is_still = if body.kind == :head {
      body.position.distance_to(places[id]) < leeway
    } else {
      is_slow_enough(body)
    }

    if not is_still and not is_stored(body) { return false }
  }

  true
}

// A copy of the world, played on for as long as a link's win may take. Some trembling does die
// away, and a jam that didn't wait for that would be a slightly different arch, on which a link's
// shot might miss.
type Lookahead { start: World, later: World, ticks: Int = 0, calm_ticks: Int = 0 }
  claim 0 <= @ticks <= 7200 and identical(@later, played(@start, @ticks))

spec fn played(start: World, ticks: Int) -> World {
  decreases ticks

  if ticks <= 0 { start } else { ticked(played(start, ticks - 1)) }
}

// Plays a little further. It returns false if the copy turns calm, or if anything passes the door.
fn Lookahead.work(edit self) -> Bool {
  claim @ticks <= old @ticks + 12
  claim if result and old (passed(@later) == passed(@start)) { passed(@later) == passed(@start) }

  for _ in 0..unseen_ticks_per_frame {
    if @ticks == longest_win { break }
    @later.tick()
    @ticks += 1
    @calm_ticks = if has_calmed(@later) { @calm_ticks + 1 } else { 0 }
    if @calm_ticks == settling_ticks or passed(@later) != passed(@start) { return false }
  }

  true
}

fn passed(scene: World) -> Int { scene.bodies.count(body => body.has_passed) }
