// Why the workshop refused something, and for how long the page says so. A reason is on show:
//
// - in the workshop, until the maker next comes in, chooses a piece, flips or makes a change; and
// - anywhere, if it was for a typed number, until the next tap or key. The tap that ends the typing
//   goes on to do its own job, and the words have to outlast that.
import browser
import ./limits { Limit }

pub type Reason = breaks(Limit) | not_whole

// What a typed number's reason is waiting for. A finger that scrolls the page is pressed but never
// lifted, so that isn't a tap.
type Wait = press | lift

// What keeps a reason on show. A reason is a key, so it's never said twice.
data Stay { is_latest: Bool = true, wait: Wait? = none }

var reasons = Map<Reason, Stay>()

// The maker has done something that wasn't refused.
pub fn clear() {
  for _, edit stay in @reasons { stay.is_latest = false }
}

// The maker has asked for a change, which broke this limit or none.
pub fn report_change(broken: Limit?) {
  clear()
  if broken is some(limit) {
    @reasons.get_or_insert(:breaks(limit), Stay {}).is_latest = true
  }
}

// The maker has typed a number, which was refused for this reason or none.
pub fn report_typed(refused: Reason?) {
  @reasons = Map()
  if refused is some(reason) { @reasons[reason] = Stay { wait: :press } }
}

fn stop_waiting() {
  for _, edit stay in @reasons { stay.wait = none }
}

// These hear of an event before any control does.
task watch_taps_and_keys {
  window.on_pointerdown(event => press(event.target?.as<Element>() else return), capture: true)
  window.on_pointerup(_ => lift(), capture: true)
  window.on_keydown(_ => stop_waiting(), capture: true)
}

fn press(target: Element) {
  for _, edit stay in @reasons {
    if stay.wait is some(:press) { stay.wait = :lift }
  }

  // The ramp and the sliders act on a press before it has moved the focus, and a finger's drag
  // never moves it. So a press on one of those counts at once, and ends any typing first.
  if not target.matches("canvas, [type=range]") { return }
  stop_waiting()
  if document.active_element is some(field) and field.matches("[inputmode]") { field.blur() }
}

fn lift() {
  if @reasons.any((_, stay) => stay.wait is some(:lift)) { stop_waiting() }
}

fn words(reason: Reason) -> Str {
  match reason {
    :breaks(limit) => limit.words
    :not_whole => "The numbers have to be whole."
  }
}

pub view Refusal(is_editing: Bool) {
  shown = @reasons.filter((_, stay) => stay.wait is not none or (stay.is_latest and is_editing))

  // A tap on "Share" or "Copy" opens a dialog, which mustn't cover the words.
  <div class="refusal-holder">
    <p class="refusal" role="alert" popover="manual" on.mount={Window.show_above_modals(element)}>
      {shown.keys().map(reason => words(reason)).join(" ")}
    </p>
  </div>
}
