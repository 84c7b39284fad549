// A player's visit to one puzzle: their aims, and the round that those started.
import ./aim { Aim }
import ./attempt { Attempt }
import ./cannon { Swing }
import ./design { Aims }
import ./forecast { Forecast, aim_to_reach }
import ./progress { Stars }
import ./puzzle { Puzzle }
import ./round { Phase, Round, keeps_count }
import ./scout { Scout }
import ./spotter { Finding, Spotter }
import ./vector { Vector }
import ./world { unseen_ticks_per_frame }

pub type Session {
  pub readonly puzzle: Puzzle,
  pub readonly aims: List<Aim>,
  pub readonly forecast: Forecast,
  // The head that the sliders and the keys aim.
  pub readonly chosen: Int = 0,
  // It's none while the heads are being aimed.
  pub readonly round: Round? = none,
  pub readonly swing: Swing = 0,
  // The shots that have been tried on this arch, and taken back.
  pub readonly misses: List<Swing> = [],
  pub readonly shots: Size,
  pub readonly was_hinted: Bool,
  // The round as it was before the latest shot.
  before_shot: Round? = none,
  spotter: Spotter? = none,
  // What the drag of an outline has found so far. Choosing a head or setting an aim ends it.
  scout: Scout? = none,
}
  claim @aims.size == @puzzle.heads.size
  // The outlines are always those of the aims that a roll would use.
  claim identical(@forecast, Forecast(@puzzle, @aims))
  claim @forecast.outlines.size == @aims.size
  // A round has just the puzzle's heads and beach balls, and a win has counted each of them once.
  claim is_round_of(@puzzle, @round) and is_round_of(@puzzle, @before_shot)
  claim if @round is some(round) and round.phase is :cleared {
    round.world.tally(:head) == @puzzle.heads.size
      and round.world.tally(:beach_ball) == @puzzle.beach_balls
  }
  // There's always an arch to go back to after a shot, and it's the very one that was shot at.
  claim if has_shot(@round) { @before_shot?.phase is some(:jammed(_)) }
  claim every method {
    if has_shot(@round) {
      identical(@before_shot, old (if has_shot(@round) { @before_shot } else { @round }))
    }
  }
  // Only taking back a shot or starting again undoes any counting.
  claim every method except [rewind, aim_again] {
    if old @round is some(before) { @round is some(after) and keeps_count(before, after) }
  }
  claim if @spotter is not none { @is_jammed() }
  // No shot or hint is ever forgiven, and the player is charged for no others.
  claim every method except [fire] { @shots == old @shots }
  claim every method except [hint] { @was_hinted == old @was_hinted }
  // A win ends the visit. Nothing takes it back, or changes the stars that it earned.
  claim every method { old @stars() == 0 or @stars() == old @stars() }

spec fn is_round_of(puzzle: Puzzle, round: Round?) -> Bool {
  if round is some(it) {
    it.heads() == puzzle.heads.size and it.beach_balls() == puzzle.beach_balls
  }
}

spec fn has_shot(round: Round?) -> Bool { round?.phase is some(:shooting | :missed | :cleared) }

pub fn Session.new(take puzzle: Puzzle, take attempt: Attempt) -> Session {
  require attempt.aims.size == puzzle.heads.size
  claim result.attempt() == attempt

  Attempt { aims, shots, was_hinted } = take attempt
  Session { forecast: Forecast(puzzle, aims), puzzle, aims, shots, was_hinted }
}

// Where the next visit takes up. After a win, that's the beginning.
pub fn Session.attempt(self) -> Attempt {
  if @phase() is some(:cleared) { return Attempt(@puzzle) }
  Attempt { aims: @aims, shots: @shots, was_hinted: @was_hinted }
}

pub fn Session.aims_by_character(self) -> Aims {
  var aims = Aims()
  for i, head in @puzzle.heads { aims[head.who] = @aims[i] }
  aims
}

pub fn Session.choose_head(edit self, head: Int) {
  if 0 <= head < @aims.size { @chosen = head }
  @scout = none
}

// Aims the chosen head, unless the heads have already gone.
pub fn Session.set_aim(edit self, aim: Aim) {
  if @round is not none or @aims[@chosen] == aim { return }
  @aims[@chosen] = aim
  @forecast = Forecast(@puzzle, @aims)
  @scout = none
}

// A scout takes a few frames to get ready, which doesn't show if the outline has yet to move.
pub fn Session.hold_outline(edit self) {
  if not @puzzle.drums.is_empty() { @scout = Scout(@puzzle, @aims, @chosen) }
}

// Aims the chosen head so as to bring the middle of its outline to `goal`.
pub fn Session.drag_outline(edit self, goal: Vector) {
  require 0 <= @chosen < @aims.size
  claim @chosen == old @chosen
  claim every head, aim in old @aims { head == @chosen or @aims[head] == aim }

  // Where there's a drum, the outline either stays put or ends no farther from the goal.
  claim if not @puzzle.drums.is_empty() {
    before = old @forecast.outlines[@chosen].position
    after = @forecast.outlines[@chosen].position
    identical(after, before) or after.distance_to(goal) <= before.distance_to(goal)
  }

  if @round is not none { return }
  if @puzzle.drums.is_empty() {
    return @set_aim(aim_to_reach(@puzzle.heads[@chosen].start(), goal))
  }

  var scout = @scout.take() else Scout(@puzzle, @aims, @chosen)
  var aims = copy @aims
  aims[@chosen] = scout.aim_for(goal, @aims[@chosen])
  @scout = scout

  // The scout only proposes, so no slip in its search can send the outline away.
  forecast = Forecast(@puzzle, aims)
  if forecast.miss(@chosen, goal) <= @forecast.miss(@chosen, goal) {
    @aims = aims
    @forecast = forecast
  }
}

pub fn Session.roll(edit self) {
  if @round is not none { return }
  @round = Round(@puzzle, @aims)

  // The cannon starts at one side, since straight up is too often the answer.
  @swing = cannon.nearest_swing(@puzzle.door, -90)
}

pub fn Session.aim_again(edit self) {
  if @phase() is some(:cleared) { return }
  @round = none
  @before_shot = none
  @spotter = none
  @misses = []
}

pub fn Session.phase(self) -> Phase? { @round?.phase }
pub fn Session.is_jammed(self) -> Bool { @phase() is some(:jammed(_)) }

// How many beach balls are still on the ramp, at a miss with every head through.
pub fn Session.stragglers(self) -> Int? {
  claim (result is not none)
    == (@round is some(round)
      and round.phase is :missed
      and round.world.tally(:head) == @puzzle.heads.size)

  claim if result is some(count) and @round is some(round) {
    count > 0
      and count == round.world.bodies.count(it => it.kind == :beach_ball and not it.has_passed)
  }

  round = try @round
  if round.phase is not :missed or round.world.tally(:head) < @puzzle.heads.size { return none }
  @puzzle.beach_balls - round.world.tally(:beach_ball)
}

pub fn Session.swing_to(edit self, degrees: Int) {
  if @is_jammed() { @swing = cannon.nearest_swing(@puzzle.door, degrees) }
}

pub fn Session.fire(edit self) {
  claim if old @round?.phase is some(:jammed(_)) {
    @round?.phase is some(:shooting) and @shots == old @shots + 1
  } else {
    identical(self, old self)
  }

  if not @is_jammed() { return }
  @before_shot = @round
  @shots += 1
  @spotter = none
  if edit @round is some(round) { round.fire(@swing) }
}

// Puts the arch back just as it was before a shot that missed.
pub fn Session.rewind(edit self) {
  claim if old @round?.phase is some(:missed) {
    identical(@round, old @before_shot) and @shots == old @shots
  } else {
    identical(self, old self)
  }

  if @phase() is not some(:missed) { return }
  @round = @before_shot.take()
  @misses.push(@swing)
}

pub fn Session.tick(edit self) {
  if edit @round is some(round) { round.tick() }
}

pub fn Session.finding(self) -> Finding? { @spotter?.finding }

pub fn Session.can_hint(self) -> Bool {
  if @round is none { return @first_astray() is not none }
  match @finding() {
    none => @is_jammed()
    some(:found(swing)) => swing != @swing
    some(:searching | :hopeless) => false
  }
}

// The first head that isn't aimed as its answer says, with that answer.
fn Session.first_astray(self) -> (Int, Aim)? {
  for i, head in @puzzle.heads {
    if head.answer is some(answer) and @aims[i] != answer { return (i, answer) }
  }

  none
}

// Before the roll, each hint aims one more head. At a jam, a hint points the cannon.
pub fn Session.hint(edit self) {
  claim if old @can_hint() { @was_hinted } else { identical(self, old self) }

  if not @can_hint() { return }
  @was_hinted = true
  if @finding() is some(:found(swing)) {
    @swing = swing
  } else if @round is some(arch) {
    @spotter = Spotter(arch)
  } else if @first_astray() is some((head, answer)) {
    @choose_head(head)
    @set_aim(answer)
  }
}

// Goes on with the search for a shot, if a hint has started one.
pub fn Session.work_on_hint(edit self) {
  if @finding() is not some(:searching) { return }
  if edit @spotter is some(spotter) {
    for _ in 0..unseen_ticks_per_frame { spotter.work() }
  }

  if @finding() is some(:found(swing)) { @swing = swing }
}

// One star is for clearing the puzzle, one for doing so at the first shot, and one for no hints.
pub fn Session.stars(self) -> Stars {
  if @phase() is not some(:cleared) { return 0 }
  1 + (if @shots == 1 { 1 } else { 0 }) + (if @was_hinted { 0 } else { 1 })
}
