// Where the heads will go before the gate opens, which is shown while they're being aimed.
import ./aim { Aim }
import ./body { Body, gravity, slowing }
import ./puzzle { Puzzle }
import ./round { gate_ticks }
import ./vector { Vector }
import ./world { ticks_per_second }

const ticks_per_dot = 3

// `outlines` are the heads as they'll be when the gate opens.
pub data Forecast { paths: List<List<Vector>>, outlines: List<Body> }

pub fn Forecast.new(puzzle: Puzzle, aims: [Aim]) -> Forecast {
  require aims.size == puzzle.heads.size
  claim result.outlines.size == aims.size

  var rehearsal = puzzle.launch(aims)
  var paths = List.filled(aims.size, List<Vector>())
  for tick in 0..gate_ticks {
    rehearsal.tick()
    if tick % ticks_per_dot != 0 { continue }
    for i in 0..paths.size { paths[i].push(rehearsal.bodies[i].position) }
  }

  Forecast { paths, outlines: rehearsal.bodies }
}

// How far the middle of a head's outline is from `goal`.
pub fn Forecast.miss(self, head: Int, goal: Vector) -> F64 {
  @outlines[head].position.distance_to(goal)
}

// The aim that gets a head nearest to `goal` as the gate opens, if nothing is in its way.
pub fn aim_to_reach(start: Vector, goal: Vector) -> Aim {
  seconds = F64(gate_ticks) / F64(ticks_per_second)

  // A push fades as the ramp slows the head, so it carries only as far as it would in this time.
  carry = (1.0 - (-slowing * seconds).exp()) / slowing
  fall = Vector { y: gravity / slowing * (seconds - carry) }
  Aim.nearest((goal - start - fall) / carry)
}
