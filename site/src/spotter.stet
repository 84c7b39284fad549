// Looks for a shot that frees an arch, by playing each one out on a copy. The work is done a little
// at a time, so that the page stays lively.
import ./cannon { Swing }
import ./link { longest_win }
import ./round { Round }

// A shared puzzle's winning shot may take this long, so no shot is ruled out any sooner.
const longest_trial = longest_win

pub type Finding = searching | found(Swing) | hopeless

pub type Spotter {
  pub readonly finding: Finding = :searching,
  arch: Round,
  untried: List<Swing>,
  trial: Trial? = none,
}

data Trial { swing: Swing, round: Round }

// Good shots come in runs of several degrees, so a coarse sweep goes first. The list is used from
// its end.
pub fn Spotter.new(take arch: Round) -> Spotter {
  widest = cannon.widest_swing(arch.door)
  var untried = List<Swing>()
  for degrees in -widest..=widest { untried.push(cannon.nearest_swing(arch.door, degrees)) }
  untried.sort_by(swing => (swing % 12 == 0, swing % 6 == 0, swing % 3 == 0, -swing.abs()))
  Spotter { arch, untried }
}

// Does one tick's worth of the search.
pub fn Spotter.work(edit self) {
  if @finding is not :searching { return }
  var trial = @trial.take() else return @start_trial()
  trial.round.tick()
  if trial.round.phase is :cleared {
    @finding = :found(trial.swing)
  } else if trial.round.is_undecided() and trial.round.ticks < @arch.ticks + longest_trial {
    @trial = trial
  }
}

fn Spotter.start_trial(edit self) {
  swing = @untried.pop() else {
    @finding = :hopeless
    return
  }

  var round = copy @arch
  round.fire(swing)
  @trial = Trial { swing, round }
}
