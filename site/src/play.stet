// The state of play: the visit to a puzzle that's under way, and how it's shown.
import ./camera { Camera }
import ./saves
import ./session { Session }

// It's none in the workshop.
pub var session = saves.session_at(:numbered(saves.first_unsolved))

pub var camera = Camera()
pub var seconds_since_cleared = 0.0

// Nothing is left of the last visit.
pub fn start(take next: Session?) {
  @session = next
  @camera = Camera()
  @seconds_since_cleared = 0.0
}

// Only this file can edit the session, so the controls do it through here.
pub fn change(act: fn(edit Session)) {
  if edit @session is some(session) { act(edit session) }
}

// Moves the camera and the confetti on, which have no effect on the game.
pub fn animate(seconds: F64, is_motion_reduced: Bool) {
  shown = @session else return
  wants_close =
    shown.phase() is some(:jammed(_) | :shooting | :missed) and shown.stragglers() is none
  @camera.follow(wants_close, if is_motion_reduced { F64.infinity() } else { seconds })
  @seconds_since_cleared = if shown.stars() > 0 { @seconds_since_cleared + seconds } else { 0.0 }
}
