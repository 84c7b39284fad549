// The words and the controls that go beside the ramp.
import icons { Icon }
import ./body { Kind }
import ./controls { AimControls, CannonControls }
import ./game
import ./play
import ./puzzle { Puzzle }
import ./round { Phase }
import ./session { Session }
import ./share { Share }

live phase = play.session?.phase()

pub view Panel() {
  session = play.session else return

  <section class="panel">
    <Actions session={session}/>
    if game.is_trying {
      <div class="actions trial">
        <button class="wide" on.click={if event.click_count <= 1 { game.open(:workshop) }}>
          <Icon name={icons.pencil}/>"Edit"
        </button>
        <Share/>
      </div>
    }
    <div class="story" role="status">
      <h2 class="title">{session.puzzle.title}</h2>
      <p>
        {if @phase is some(phase) { report(session, phase) } else { session.puzzle.advice }}
      </p>
    </div>
    if @phase is none { <AimControls session={session}/> }
    if session.is_jammed() { <CannonControls session={session}/> }
    <dl class="tally" aria-label="Through the door">
      <Count label="Heads through" kind={:head} total={session.puzzle.heads.size}/>
      <Count label="Beach balls" kind={:beach_ball} total={session.puzzle.beach_balls}/>
      <Count label="Small ball" kind={:small_ball} total={1}/>
    </dl>
  </section>
}

// The main button stays in place from phase to phase, and so it keeps the focus. The second half of
// a double click would land on its next meaning, so that's ignored.
view Actions(session: Session) {
  <div class="actions">
    <button
      class="primary"
      aria-disabled={@phase is some(:rolling | :shooting)}
      on.click={if event.click_count <= 1 { game.go_on() }}
    >
      {if @phase is some(phase) { next_step(phase) } else { "Roll" }}
    </button>
    if @phase is some(:rolling | :jammed(_) | :shooting | :missed) {
      <button on.click={play.change(it => it.aim_again())}>
        <Icon name={icons.undo_2}/>"Rebuild"
      </button>
    }
    if session.is_jammed() or (@phase is none and not game.is_trying) {
      <button aria-disabled={not session.can_hint()} on.click={play.change(it => it.hint())}>
        <Icon name={icons.lightbulb}/>"Hint"
      </button>
    }
    if @phase is some(:cleared) {
      <button on.click={game.replay()}>
        <Icon name={icons.rotate_ccw}/>"Replay"
      </button>
    }
  </div>
}

fn next_step(now: Phase) -> Text {
  match now {
    :rolling => "Rolling…"
    :spilled | :stuck => "Aim again"
    :jammed(_) => "Fire"
    :shooting => "Fired…"
    :missed => "Shoot again"
    :cleared if game.is_trying => "Back to the workshop"
    :cleared => if game.is_last_puzzle { "Back to the first" } else { "Next puzzle" }
  }
}

fn report(session: Session, now: Phase) -> Text {
  match now {
    :rolling => "Here they come, with the beach balls right behind…"
    :spilled if not can_span(session.puzzle) =>
      "Even side by side, these heads are too narrow for this door."
    :spilled => "Too many heads got through. Line their outlines up across the door."
    :stuck => "They've stopped, but no chain of touching heads links the two striped posts."
    :jammed(chain) => "{chain.size} heads link the posts. {advise_on_shot(session)}"
    :shooting => "One small ball…"
    :missed => explain_miss(session)
    :cleared => "Every head and every beach ball is in storage."
  }
}

fn can_span(puzzle: Puzzle) -> Bool {
  puzzle.heads.sum(head => 2.0 * head.radius) >= puzzle.door.gap
}

fn explain_miss(session: Session) -> Text {
  count = session.stragglers()
    else return "Not everything came through. Try another spot on the same arch."
  balls = count.with_noun("beach ball is", "beach balls are")
  "Every head is through, but {balls} still on the ramp."
}

fn advise_on_shot(session: Session) -> Text {
  match session.finding() {
    some(:searching) => "The stagehand is sizing up your arch…"
    some(:hopeless) => "The stagehand tried every shot, and none frees them. Rebuild the arch."
    some(:found(swing)) if swing == session.swing => "That's the spot. Fire!"
    else => "Now point the cannon, and knock one of them out of line."
  }
}

view Count(label: Str, kind: Kind, total: Int) {
  live passed = play.session?.round?.world.tally(kind) else 0

  <div><dt>{label}</dt><dd>"{@passed}"<small>" / {total}"</small></dd></div>
}
