// Decides whether a link may be opened, by playing its win out on a round that nobody sees. The
// work is done a tick at a time, so that the page stays lively.
import ./aim { Aim }
import ./cannon { Swing }
import ./limits { Limit, broken_limit, is_within_limits }
import ./link { Link, longest_win }
import ./round { Round }

pub type Fault = unreadable | breaks(Limit) | no_win

// Only a referee can make one of these, and the list of shared puzzles takes nothing else.
pub type Winnable { pub readonly link: Link }
  claim is_playable(@link)
  // That's two minutes of play.
  claim any ticks in 0..=7200 { replayed(rolled(@link), @link.shot, ticks).phase is :cleared }

// A link that's made by hand could name a shot that no player's cannon turns to.
spec fn is_playable(link: Link) -> Bool {
  is_within_limits(link.design) and link.shot.abs() <= cannon.widest_swing(rolled(link).door)
}

spec fn replayed(start: Round, shot: Swing, ticks: Int) -> Round {
  decreases ticks

  if ticks <= 0 { start } else { played_on(replayed(start, shot, ticks - 1), shot) }
}

// The heads are aimed just as the puzzle's hints would aim them.
fn rolled(link: Link) -> Round {
  puzzle = link.design.puzzle(link.aims)
  Round(puzzle, puzzle.heads.map(head => head.answer else Aim {}))
}

// The cannon fires only at a jam, and time stands still there, so waiting would change nothing.
fn played_on(take round: Round, shot: Swing) -> Round {
  round.fire(shot)
  round.tick()
  round
}

// `start` is kept for the proof, which follows the round from there a tick at a time.
pub type Referee { link: Link, start: Round, round: Round, ticks: Int = 0 }
  claim is_playable(@link)
  claim identical(@start, rolled(@link))
  claim 0 <= @ticks <= 7200 and identical(@round, replayed(@start, @link.shot, @ticks))

pub fn Referee.new(fragment: Str) -> Referee fails Fault {
  claim if succeeds { link.read(fragment) == result.link }

  sent = link.read(fragment) else fail Fault.unreadable
  if broken_limit(sent.design) is some(limit) { fail Fault.breaks(limit) }
  if sent.design.layout.pieces.any(piece => piece.who is some(who) and not sent.aims.has(who)) {
    fail Fault.unreadable
  }

  round = rolled(sent)
  if sent.shot.abs() > cannon.widest_swing(round.door) { fail Fault.no_win }
  Referee { link: sent, start: round, round }
}

// Plays one tick, and returns none until the link has won.
pub fn Referee.work(edit self) -> Winnable? fails Fault {
  claim identical(@link, old @link)
  claim if succeeds and result is some(winnable) { identical(winnable.link, @link) }

  // No link is given up on while it could still win in time.
  claim fails
    == old (@round.phase is :spilled | :stuck | :missed
      or (@round.phase is not :cleared and @ticks == 7200))

  if @round.phase is :cleared { return Winnable { link: @link } }
  if @round.phase is :spilled | :stuck | :missed or @ticks == longest_win { fail Fault.no_win }
  @round = played_on(@round, @link.shot)
  @ticks += 1
  none
}
