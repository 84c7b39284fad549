// Looks for an aim that brings a head's outline to a spot, whatever it bounces off on the way. It
// tries a few aims at each move of a drag, so that the page stays lively, and remembers them all.
import ./aim { Aim }
import ./forecast { Forecast, aim_to_reach }
import ./puzzle { Puzzle }
import ./vector { Vector }

// Each round tries as many as four aims.
const rounds_per_move = 6
const near_enough = 2.5

// A notch is one degree of lean or one percent of power, and moves an outline about this far.
const units_per_notch = 2.0

// An aim counts as missing by this much more for each notch that it is from the head's own. That
// keeps the head on its route, unless another is clearly better.
const cost_per_notch = 0.1

// Strides are in notches.
const long_stride = 8
const short_stride = 2

// `stride` is how far from this aim to look next. It's 0 once there's nowhere left to look.
data Trial { aim: Aim, spot: Vector, stride: Int }

// `aims` are as they were when the drag began.
pub type Scout { puzzle: Puzzle, aims: List<Aim>, head: Int, trials: List<Trial> = [] }

// It begins with aims of every sort, to find the ways around the drums.
pub fn Scout.new(take puzzle: Puzzle, take aims: List<Aim>, head: Int) -> Scout {
  first = aims[head]
  var scout = Scout { puzzle, aims, head }
  scout.try_out(first, long_stride)
  for lean in -81..=81 by 18 {
    for power in 15..=90 by 25 { scout.try_out(Aim.clamped(lean, power), long_stride) }
  }

  scout
}

// `current` is the head's aim, which is the one that it began with or that this last returned.
pub fn Scout.aim_for(edit self, goal: Vector, current: Aim) -> Aim {
  @try_out(aim_to_reach(@puzzle.heads[@head].start(), goal), short_stride)
  for _ in 0..rounds_per_move {
    if @best(goal, current).spot.distance_to(goal) < near_enough { break }
    @look_further(goal, current)
  }

  // Dragging back to where the outline began gets its aim back, which may have been a hint's.
  (first, best) = (@trials[0], @best(goal, current))
  if first.spot.distance_to(goal) <= best.spot.distance_to(goal) { first.aim } else { best.aim }
}

fn Scout.best(self, goal: Vector, current: Aim) -> Trial {
  @trials.min_by(trial => trial.cost(goal, current)) else panic("a scout begins with some trials")
}

// Tries the aims on each side of the one whose neighbors might do best.
fn Scout.look_further(edit self, goal: Vector, current: Aim) {
  open = @trials.filter(trial => trial.stride > 0)
  Trial { aim, stride, .. } = open.min_by(
    trial => trial.cost(goal, current) - units_per_notch * F64(trial.stride)
  ) else return
  for edit trial in @trials {
    if trial.aim == aim { trial.stride /= 2 }
  }

  for (lean, power) in [(stride, 0), (0, stride), (-stride, 0), (0, -stride)] {
    @try_out(Aim.clamped(aim.lean + lean, aim.power + power), stride)
  }
}

fn Scout.try_out(edit self, aim: Aim, stride: Int) {
  if @trials.any(trial => trial.aim == aim) { return }
  var aims = copy @aims
  aims[@head] = aim
  @trials.push(Trial { aim, spot: Forecast(@puzzle, aims).outlines[@head].position, stride })
}

fn Trial.cost(self, goal: Vector, current: Aim) -> F64 {
  notches = (@aim.lean - current.lean).abs() + (@aim.power - current.power).abs()
  @spot.distance_to(goal) + cost_per_notch * F64(notches)
}
