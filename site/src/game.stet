// The page's state, and the clock that moves it on.
import ./aim { Aim }
import ./camera { Camera }
import ./cues { Glimpse, cues_since }
import ./design { Design }
import ./puzzles
import ./referee { Winnable }
import ./saves
import ./sound
import ./vector { Vector }
import ./workshop
import ./world { ticks_per_second }

// A hidden tab gets no frames, so a longer gap than this counts as this.
const longest_frame_seconds = 0.1

// Where the player is.
// A trial has the draft as it was when the trial began, since another tab may go on editing it.
pub type Place = numbered(Int) | shared(Design) | workshop | trial(Design)

pub var place = Place.numbered(saves.first_unsolved)
pub live is_editing = @place is :workshop
pub live is_trying = @place is :trial(_)
pub live is_last_puzzle = next_place() == :numbered(0)

// In the workshop, this is left over from the last puzzle, and nothing shows it or moves it on.
pub var session = saves.session_at(@place) else panic("the page opens at one of the eight")

pub var camera = Camera()
pub var seconds_since_cleared = 0.0

// Time that has passed, but isn't yet a whole tick.
var ticks_owed = 0.0

pub fn open(next: Place) {
  if next is :workshop {
    workshop.enter(@session.puzzle)
  } else {
    @session = saves.session_at(next) else return
  }

  @place = next
  @camera = Camera()
  @seconds_since_cleared = 0.0
}

pub fn receive(winnable: Winnable) { open(:shared(saves.add_shared(winnable))) }

pub fn remove(design: Design) {
  saves.remove_shared(design)
  if @place == :shared(design) { open(:numbered(saves.first_unsolved)) }
}

pub fn try_draft() {
  if workshop.draft is some(draft) { open(:trial(draft.design)) }
}

// After a win, this starts the puzzle afresh.
pub fn replay() {
  if @is_trying {
    workshop.keep_aims(Map.of(@session.puzzle.heads, head => (head.who, Aim {})))
  }

  open(copy @place)
}

fn next_place() -> Place {
  match @place {
    :numbered(number) => :numbered((number + 1) % puzzles.all.size)
    :shared(design) => {
      at = saves.shared.find_where(it => it.link.design == design) else return :numbered(0)
      if saves.shared.get(at + 1) is some(next) { :shared(next.link.design) } else { :numbered(0) }
    }
    :workshop | :trial(_) => :workshop
  }
}

pub fn choose_head(head: Int) { @session.choose_head(head) }
pub fn set_aim(aim: Aim) { @session.set_aim(aim) }
pub fn hold_outline() { @session.hold_outline() }
pub fn drag_outline(goal: Vector) { @session.drag_outline(goal) }
pub fn aim_again() { @session.aim_again() }
pub fn hint() { @session.hint() }
pub fn swing_to(degrees: Int) { @session.swing_to(degrees) }

// Does the one thing that comes next, which is what the main button offers.
pub fn go_on() {
  sound.wake()
  match @session.phase() {
    none => @session.roll()
    some(:spilled | :stuck) => aim_again()
    some(:jammed(_)) => fire()
    some(:missed) => @session.rewind()
    some(:cleared) => open(next_place())
    some(:rolling | :shooting) => {}
  }
}

fn fire() {
  @session.fire()
  sound.play(:bang)
}

pub fn pass_time(frame_seconds: F64, is_motion_reduced: Bool) {
  if @is_editing { return }
  seconds = min(frame_seconds, longest_frame_seconds)
  wants_close =
    @session.phase() is some(:jammed(_) | :shooting | :missed) and @session.stragglers() is none
  @camera.follow(wants_close, if is_motion_reduced { F64.infinity() } else { seconds })
  @seconds_since_cleared = if @session.stars() > 0 { @seconds_since_cleared + seconds } else { 0.0 }
  @session.work_on_hint()
  @ticks_owed += seconds * F64(ticks_per_second)

  // Rounding, where flooring would do, keeps a 60 Hz screen's jitter from dropping a tick.
  while @ticks_owed >= 0.5 {
    @ticks_owed -= 1.0
    tick()
  }
}

fn tick() {
  before = @session.round.map(round => Glimpse(round)) else return
  @session.tick()
  round = @session.round else return
  for cue in cues_since(before, round) { sound.play(cue) }
  if before.phase is :shooting and round.phase is :cleared {
    saves.record_win(@session, round.ticks)
  }
}
