// Turns the time between frames into ticks of play, with the sounds and the win that those bring.
import ./cues { Cue, Glimpse, cues_since }
import ./game
import ./play
import ./saves
import ./sound
import ./world { ticks_per_second }

// A hidden tab gets no frames, so a longer gap than this counts as this.
const longest_frame_seconds = 0.1

// Time that has passed, but isn't yet a whole tick.
var ticks_owed = 0.0

// Any edit of the session redraws the views, so none is made while there's nothing to move on.
pub fn pass_time(frame_seconds: F64, is_motion_reduced: Bool) {
  if play.session is none { return }
  seconds = min(frame_seconds, longest_frame_seconds)
  play.animate(seconds, is_motion_reduced)
  if play.session?.finding() is some(:searching) { play.change(it => it.work_on_hint()) }
  @ticks_owed += seconds * F64(ticks_per_second)

  // Rounding, where flooring would do, keeps a 60 Hz screen's jitter from dropping a tick.
  while @ticks_owed >= 0.5 {
    @ticks_owed -= 1.0
    tick()
  }
}

// The helpers below read the session, since holding it across an edit would copy it at every tick.
fn tick() {
  before = glimpse_unless_paused() else return
  play.change(it => it.tick())
  for cue in cues_heard(before) { sound.play(cue) }
  if before.phase is :shooting and play.session?.phase() is some(:cleared) { record_win() }
}

fn glimpse_unless_paused() -> Glimpse? {
  if play.session is some(session) and session.round is some(round) and not round.has_paused() {
    return Glimpse(round)
  }

  none
}

fn cues_heard(before: Glimpse) -> List<Cue> {
  if play.session is some(session) and session.round is some(round) {
    cues_since(before, round)
  } else {
    []
  }
}

fn record_win() {
  if play.session is some(session) and session.round is some(round) {
    saves.record_win(game.place, session, round.ticks)
  }
}
