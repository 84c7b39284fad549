// The words and the controls that go beside the ramp.
import icons { Icon }
import ./controls { AimControls }
import ./body { Kind }
import ./game
import ./round { Phase }

live phase = game.session.round?.phase

pub view Panel() {
  <section class="panel">
    <div class="actions">
      if @phase is none {
        <button class="primary" on.click={game.roll()}><Icon name={icons.play}/>"Roll"</button>
      } else {
        <button on.click={game.aim_again()}><Icon name={icons.undo_2}/>"Aim again"</button>
      }
    </div>
    <div class="story" role="status">
      <h2>{game.session.puzzle.title}</h2>
      <p>
        {if @phase is some(phase) { report(phase) } else { game.session.puzzle.advice }}
      </p>
    </div>
    if @phase is none { <AimControls/> }
    <dl class="tally" aria-label="Through the door">
      <Count label="Heads through" kind={:head} total={game.session.puzzle.heads.size}/>
      <Count label="Beach balls" kind={:beach_ball} total={game.session.puzzle.beach_balls}/>
    </dl>
  </section>
}

fn report(now: Phase) -> Text {
  match now {
    :rolling => "Here they come, with the beach balls right behind…"
    :spilled => "Too many heads got through. Line their outlines up across the door."
    :stuck => "They've stopped, but no chain of touching heads links the two striped posts."
    :jammed(chain) => "{chain.size} heads link the posts. Now find the spot that frees them."
    :shooting => "One small ball…"
    :missed => "Not everything came through. Try another spot on the same arch."
    :cleared => "Every head and every beach ball is in storage."
  }
}

view Count(label: Str, kind: Kind, total: Int) {
  live passed = game.session.round?.world.tally(kind) else 0

  <div><dt>{label}</dt><dd>"{@passed}"<small>" / {total}"</small></dd></div>
}
