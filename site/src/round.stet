// One try at a puzzle, from the push that starts the heads to the last ball through the door.
import ./aim { Aim }
import ./arch { find_arch, has_no_arch, is_arch }
import ./body { Body }
import ./cannon { Swing }
import ./puzzle { Puzzle }
import ./ramp { Door }
import ./standstill { Standstill, has_calmed, is_calm, is_in_place, settling_ticks }
import ./wall { Wall }
import ./world { World, ticked, ticks_per_second }

// The gate opens at about the time that well aimed heads reach the door.
pub const gate_ticks = 75

pub type Phase =
  | rolling
  | spilled  // Too few heads are left to span the door.
  | stuck    // Everything has stopped, but there's no arch.
  | jammed(chain: List<Int>)
  | shooting
  | missed
  | cleared

pub type Round {
  pub readonly world: World,
  pub readonly phase: Phase = :rolling,
  pub readonly door: Door,
  pub readonly ticks: Int = 0,
  // The beach balls that are still behind the gate.
  pub readonly penned: List<Body>,
  // For how many ticks in a row the ramp has been calm, or at a lasting standstill.
  settled_ticks: Int = 0,
  standstill: Standstill = Standstill(),
}
  // A jam is declared only for an arch, and only for as long as it stands.
  claim if @phase is :jammed(chain) { is_arch(chain, @world.bodies, @world.walls) }
  // A puzzle is won only when every head and every beach ball has passed the door.
  claim if @phase is :cleared { is_all_through(@world) }
  claim if @phase is :jammed(_) | :shooting | :missed | :cleared { @penned.is_empty() }
  // A pause needs the ramp to have been settled for half a second, and a stuck roll for two.
  claim if is_paused(@phase) { @settled_ticks >= 30 }
  claim if @phase is :stuck {
    @settled_ticks >= 120 and has_no_arch(@world.bodies, @world.walls)
  }
  claim if @settled_ticks > 0 { @penned.is_empty() and is_settled(@world, @standstill) }
  // Settled ticks are counted one at a time, and any other change starts the count again.
  claim every method except [tick] { @settled_ticks == 0 or identical(self, old self) }
  // A shot that has brought everything through is never called a miss.
  claim if @phase is :missed { not is_all_through(@world) }
  // No method loses a ball or makes one up, or takes back a count.
  claim every method { keeps_count(old self, self) }
  // No wall is moved or put up to hold the heads, and only the gate is ever taken away.
  claim every method { keeps_walls(old @world.walls, @world.walls) }
  claim every ball in @penned { ball.kind == :beach_ball and not ball.has_passed }
  claim @world.count(:small_ball) == if @phase is :shooting | :missed | :cleared { 1 } else { 0 }

pub spec fn keeps_count(before: Round, after: Round) -> Bool {
  after.heads() == before.heads()
    and after.beach_balls() == before.beach_balls()
    and (every id, body in before.world.bodies {
      after.world.bodies.get(id) is some(same)
        and same.kind == body.kind
        and (same.has_passed or not body.has_passed)
    })
}

spec fn keeps_walls(before: [Wall], after: [Wall]) -> Bool {
  identical(after, before)
    or (before.last()?.part is some(:gate) and identical(after, before[..before.size - 1]))
}

pub spec fn Round.heads(self) -> Int { @world.count(:head) }
pub spec fn Round.beach_balls(self) -> Int { @world.count(:beach_ball) + @penned.size }

spec fn is_paused(phase: Phase) -> Bool { phase is :stuck | :jammed(_) | :missed }

// Either it's calm, or the heads have kept their places for twelve seconds.
spec fn is_settled(scene: World, standstill: Standstill) -> Bool {
  is_calm(scene)
    or (standstill.is_lasting()
      and standstill.ticks >= 720
      and is_in_place(scene, standstill.places))
}

fn is_all_through(scene: World) -> Bool {
  claim result
    == (scene.tally(:head) == scene.count(:head)
      and scene.tally(:beach_ball) == scene.count(:beach_ball))

  scene.bodies.all(body => body.kind == :small_ball or body.has_passed)
}

pub fn Round.new(puzzle: Puzzle, aims: [Aim]) -> Round {
  require aims.size == puzzle.heads.size
  claim result.phase is :rolling
  claim result.heads() == puzzle.heads.size and result.beach_balls() == puzzle.beach_balls

  Round { world: puzzle.launch(aims), door: puzzle.door, penned: ramp.flood(puzzle.beach_balls) }
}

// Time stands still once the ramp has settled, so a shot can be tried again on the same arch.
pub fn Round.tick(edit self) {
  // No ball is lost or made up on the way out of the pen.
  claim @world.bodies.size + @penned.size == old (@world.bodies.size + @penned.size)

  // Only a pause stops the world, and it changes nothing.
  claim if is_paused(old @phase) { identical(self, old self) }
  claim if not is_paused(old @phase) {
    identical(
      @world,
      ticked(old (if @ticks == gate_ticks { flooded(@world, @penned) } else { @world })),
    )
  }

  claim if not is_paused(old @phase) {
    @settled_ticks
      == if @penned.is_empty() and is_settled(@world, @standstill) {
        old @settled_ticks + 1
      } else {
        0
      }
  }

  // A roll ends in one of its own outcomes, and a shot in one of its own.
  claim match old @phase {
    :rolling => @phase is :rolling | :spilled | :stuck | :jammed(_)
    :shooting => @phase is :shooting | :missed | :cleared
    else => identical(@phase, old @phase)
  }

  // An outcome isn't put off once it's due.
  claim if @phase is :rolling and @settled_ticks >= 30 {
    @settled_ticks < 120 and has_no_arch(@world.bodies, @world.walls)
  }

  claim if @phase is :shooting { @settled_ticks < 30 and not is_all_through(@world) }

  if @has_paused() { return }
  if @ticks == gate_ticks { @world = flooded(@world, replace(edit @penned, [])) }
  @world.tick()
  @ticks += 1
  @standstill.watch(@world)
  has_settled = @penned.is_empty() and (has_calmed(@world) or @standstill.is_lasting())
  @settled_ticks = if has_settled { @settled_ticks + 1 } else { 0 }
  match @phase {
    :rolling => @phase = @judge_roll()
    :shooting => @phase = @judge_shot()
    else => {}
  }
}

// The world once the gate has opened on these balls.
fn flooded(take scene: World, penned: [Body]) -> World {
  claim identical(result.bodies, (old scene).bodies + penned)
  claim keeps_walls((old scene).walls, result.walls)

  scene.open_gate()
  for ball in penned { scene.add(ball) }
  scene
}

fn Round.judge_roll(self) -> Phase {
  left = @world.bodies.filter(body => body.kind == :head and not body.has_passed)
  if left.sum(head => 2.0 * head.radius) < @door.gap { return :spilled }
  if @settled_ticks < settling_ticks { return :rolling }
  if find_arch(@world.bodies, @world.walls) is some(chain) { return :jammed(chain) }

  // Heads that are barely creeping may yet close a chain, so they get a while longer.
  if @settled_ticks < 4 * settling_ticks { :rolling } else { :stuck }
}

fn Round.judge_shot(self) -> Phase {
  if is_all_through(@world) { return :cleared }
  if @settled_ticks < settling_ticks { :shooting } else { :missed }
}

// Whether time is standing still, so that a tick would change nothing.
pub fn Round.has_paused(self) -> Bool { @phase is :stuck | :jammed(_) | :missed }

// Whether there's an outcome still to come, without the player doing anything.
pub fn Round.is_undecided(self) -> Bool { @phase is :rolling | :shooting }

// Does nothing unless there's a jam to shoot at.
pub fn Round.fire(edit self, swing: Swing) {
  claim if old @phase is not :jammed(_) { identical(self, old self) }

  // A shot adds one small ball, which isn't counted yet, and leaves the arch for that ball to move.
  claim if old @phase is :jammed(_) {
    @phase is :shooting
      and @world.bodies.last() is some(ball)
      and ball.kind == :small_ball
      and not ball.has_passed
      and identical(@world.bodies, old @world.bodies + [ball])
      and identical(@world.walls, old @world.walls)
      and identical(@world.pairs, old @world.pairs)
  }

  if @phase is not :jammed(_) { return }
  @phase = :shooting
  @settled_ticks = 0
  @world.add(cannon.small_ball(@door, swing))
}
