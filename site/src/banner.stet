// The announcements that appear over the top of the ramp.
import ./game
import ./session { Session }

pub view Banner(session: Session) {
  match session.phase() {
    none => <p class="caption">"Drag the dashed outlines into an arch across the door"</p>
    some(:jammed(_)) => <div class="banner"><strong>"Jammed!"</strong></div>
    some(:spilled) => <div class="banner sorry"><strong>"No arch"</strong></div>
    some(:stuck) => <div class="banner sorry"><strong>"Stuck, but no arch"</strong></div>
    some(:missed) => <div class="banner sorry"><strong>"Not the spot"</strong></div>
    some(:cleared) => <Applause session={session}/>
    some(:rolling | :shooting) => {}
  }
}

view Applause(session: Session) {
  <div class="banner applause">
    <strong>"All through!"</strong>
    if not game.is_trying {
      <ul>
        <Award is_earned={true} label="Cleared"/>
        <Award is_earned={session.shots == 1} label="First shot"/>
        <Award is_earned={not session.was_hinted} label="No hints"/>
      </ul>
    }
  </div>
}

view Award(is_earned: Bool, label: Str) {
  <li class.earned={is_earned}>
    <span role="img" aria-label={if is_earned { "Earned" } else { "Not earned" }}>
      "★"
    </span>
    {label}
  </li>
}
