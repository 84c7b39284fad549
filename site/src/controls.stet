// Sliders that do what dragging on the ramp does, a notch at a time.
import ./aim { Aim, full_power, widest_lean }
import ./cannon
import ./paint/costumes { color_of }
import ./play
import ./session { Session }

pub view AimControls(session: Session) {
  aim = session.aims[session.chosen]

  <div class="controls">
    <div class="cast" role="group" aria-label="Head to aim">
      for i, head in session.puzzle.heads key i {
        <button
          aria-pressed={i == session.chosen}
          style.color={color_of(head.who)}
          on.click={play.change(it => it.choose_head(i))}
        >
          {head.who.title}
        </button>
      }
    </div>
    <Slider
      label="Direction"
      reading={describe_angle(aim.lean)}
      low={-widest_lean}
      high={widest_lean}
      setting={aim.lean}
      on.slide={play.change(it => it.set_aim(Aim.clamped(value, aim.power)))}
    />
    <Slider
      label="Push"
      reading="{aim.power}%"
      low={0}
      high={full_power}
      setting={aim.power}
      on.slide={play.change(it => it.set_aim(Aim.clamped(aim.lean, value)))}
    />
  </div>
}

pub view CannonControls(session: Session) {
  widest = cannon.widest_swing(session.puzzle.door)

  <div class="controls">
    <Slider
      label="Cannon"
      reading={describe_angle(session.swing)}
      low={-widest}
      high={widest}
      setting={session.swing}
      on.slide={play.change(it => it.swing_to(value))}
    />
  </div>
}

fn describe_angle(degrees: Int) -> Text {
  if degrees == 0 { return "straight" }
  if degrees < 0 { "{-degrees}° left" } else { "{degrees}° right" }
}

// While a slider has the focus, the arrow keys are its own and not the page's.
view Slider(label: Str, reading: Str, low: Int, high: Int, setting: Int, on.slide: Int) {
  <div class="slider">
    <span aria-hidden="true">{label}</span>
    <input
      type="range"
      aria-label={label}
      aria-valuetext={reading}
      min={low}
      max={high}
      value={setting}
      on.keydown={if event.key.starts_with("Arrow") { event.stop_propagation() }}
      on.input={on.slide(value)}
    />
    <span class="reading" aria-hidden="true">{reading}</span>
  </div>
}
