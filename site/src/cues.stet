// What's worth a sound, which is found by comparing the round with how it was a tick ago.
import ./round { Phase, Round }
import ./vector { Vector }

// The ramp alone can't change a head's speed this much in a tick, so it must have hit something.
const softest_knock = 45.0

pub type Cue = knock(radius: F64, force: F64) | counted(total: Int) | bang | fanfare | sigh | jam

pub data Glimpse { phase: Phase, tally: Int, head_velocities: List<Vector> }

pub fn Glimpse.new(round: Round) -> Glimpse {
  heads = round.world.bodies.filter(body => body.kind == :head)
  tally = round.world.tally(:beach_ball)
  Glimpse { phase: round.phase, tally, head_velocities: heads.map(head => head.velocity) }
}

pub fn cues_since(before: Glimpse, round: Round) -> List<Cue> {
  now = Glimpse(round)
  var cues = List<Cue>()
  for id, velocity in before.head_velocities {
    head = round.world.bodies[id]
    force = velocity.distance_to(head.velocity)
    if force > softest_knock { cues.push(:knock(head.radius, force)) }
  }

  if now.tally > before.tally { cues.push(:counted(now.tally)) }
  match (before.phase, now.phase) {
    (:rolling, :jammed(_)) => cues.push(:jam)
    (:rolling, :spilled | :stuck) | (:shooting, :missed) => cues.push(:sigh)
    (:shooting, :cleared) => cues.push(:fanfare)
    else => {}
  }

  cues
}
