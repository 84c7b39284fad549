// What becomes of a typed number when its maker goes straight on, and the words for a refusal.
import browser
import ./game
import ./workshop

// Why the last typed number was refused. The tap that ended the typing goes on to do its own job,
// which clears the workshop's refusal, so these words are kept apart until the next tap or key.
var refused_number = ""
var has_pressed_since = false

// Called once the workshop has taken a typed number, or refused it.
pub fn keep_refusal() {
  @refused_number = workshop.refusal
  @has_pressed_since = false
}

// These hear of an event before any control does.
task watch_taps_and_keys {
  window.on_pointerdown(event => press(event.target?.as<Element>() else return), capture: true)
  window.on_keydown(_ => @refused_number = "", capture: true)

  // A finger that scrolls the page isn't a tap, and gets no pointerup.
  window.on_pointerup(_ => if @has_pressed_since { @refused_number = "" }, capture: true)
}

// The ramp and the sliders act on a press before it has moved the focus, and a finger's drag never
// moves it. So a press on one of those ends the typing first.
fn press(target: Element) {
  @has_pressed_since = true
  if not target.matches("canvas, [type=range]") { return }
  @refused_number = ""
  if document.active_element is some(field) and field.matches("[inputmode]") { field.blur() }
}

pub view Refusal() {
  latest = if game.is_editing and workshop.refusal != @refused_number {
    workshop.refusal
  } else {
    ""
  }

  // A tap on "Share" or "Copy" opens a dialog, which mustn't cover the words.
  <div class="refusal-holder">
    <p class="refusal" role="alert" popover="manual" on.mount={Window.show_above_modals(element)}>
      {"{@refused_number} {latest}".trim()}
    </p>
  </div>
}
