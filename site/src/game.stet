// Where the player is, and the ways on from there. What they do is kept for that place alone.
import ./aim { Aim }
import ./design { Design }
import ./place { Place }
import ./play
import ./puzzles
import ./referee { Winnable }
import ./saves
import ./sound
import ./workshop

pub var place = Place.numbered(saves.first_unsolved)
pub live is_editing = @place is :workshop
pub live is_trying = @place is :trial(_)
pub live is_last_puzzle = next_place() == :numbered(0)

live attempt = play.session?.attempt()

task keep_attempt {
  restart on @place, @attempt

  if play.session is some(session) { saves.keep_attempt(@place, session) }
}

// A draft keeps its aims even after a win, since its maker has no hints to find them again by.
task keep_draft_aims {
  restart on play.session?.aims

  if @is_trying and play.session is some(session) {
    workshop.keep_aims(session.aims_by_character())
  }
}

pub fn open(next: Place) {
  if next is :workshop {
    if play.session is some(left) { workshop.enter(left.puzzle) }
    play.start(none)
  } else {
    play.start(saves.session_at(next) else return)
  }

  @place = next
}

pub fn receive(winnable: Winnable) { open(:shared(saves.add_shared(winnable))) }

pub fn remove(design: Design) {
  saves.remove_shared(design)
  if @place == :shared(design) { open(:numbered(saves.first_unsolved)) }
}

pub fn try_draft() {
  if workshop.draft is some(draft) { open(:trial(draft.design)) }
}

// After a win, this starts the puzzle afresh.
pub fn replay() {
  if @is_trying and play.session is some(won) {
    workshop.keep_aims(Map.of(won.puzzle.heads, head => (head.who, Aim {})))
  }

  open(copy @place)
}

// Does the one thing that comes next, which is what the main button offers.
pub fn go_on() {
  sound.wake()
  match play.session?.phase() {
    none => play.change(it => it.roll())
    some(:spilled | :stuck) => play.change(it => it.aim_again())
    some(:jammed(_)) => {
      play.change(it => it.fire())
      sound.play(:bang)
    }
    some(:missed) => play.change(it => it.rewind())
    some(:cleared) => open(next_place())
    some(:rolling | :shooting) => {}
  }
}

// Where a win leads.
fn next_place() -> Place {
  match @place {
    :numbered(number) => :numbered((number + 1) % puzzles.all.size)
    :shared(design) => {
      at = saves.shared.find_where(it => it.link.design == design) else return :numbered(0)
      if saves.shared.get(at + 1) is some(next) { :shared(next.link.design) } else { :numbered(0) }
    }
    :workshop | :trial(_) => :workshop
  }
}
