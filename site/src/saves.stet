// What the browser keeps of the visits to each place. The draft is kept by workshop.stet.
import storage
import ./attempt { Attempt }
import ./collection { Collection }
import ./design { Design }
import ./draft { Win }
import ./place { Place }
import ./progress { Progress }
import ./puzzle { Puzzle }
import ./puzzles
import ./referee { Winnable }
import ./session { Session }
import ./workshop

live stars = storage.slot("progress", Progress {})
pub live progress = @stars.value
pub live first_unsolved = @progress.first_unsolved(puzzles.all.size)

// The keys are the puzzles' numbers.
live attempts = storage.slot("attempts", Map<Int, Attempt>())

live collection = storage.slot("shared", Collection())
pub live shared = @collection.value.listed()

// Lists a link's puzzle, and returns the design that it's known by.
pub fn add_shared(winnable: Winnable) -> Design { @collection.change(it => it.add(winnable)) }

pub fn remove_shared(design: Design) { @collection.change(it => it.remove(design)) }

// Saved aims are no use if the puzzle has since been given more heads, or fewer.
fn usable(puzzle: Puzzle, kept: Attempt?) -> Attempt {
  if kept is some(it) and it.aims.size == puzzle.heads.size { it } else { Attempt(puzzle) }
}

fn kept_attempt(number: Int) -> Attempt { usable(puzzles.all[number], @attempts.value.get(number)) }

// A visit that takes up where the last one left off. It's none if there's no puzzle there to play.
pub fn session_at(place: Place) -> Session? {
  match place {
    :numbered(number) => Session(puzzles.all[number], kept_attempt(number))
    :shared(design) => {
      kept = try @collection.value.get(design)
      Session(kept.puzzle(), usable(kept.puzzle(), kept.attempt))
    }
    :trial(design) => {
      puzzle = design.puzzle(Map())
      Session(puzzle, Attempt { aims: puzzle.heads.map(head => workshop.aim_of(head.who)) })
    }
    :workshop => none
  }
}

pub fn keep_attempt(place: Place, session: Session) {
  latest = session.attempt()
  match place {
    :numbered(number) => {
      if latest != kept_attempt(number) { @attempts.change(it => it[number] = copy latest) }
    }
    :shared(design) => {
      if latest != usable(session.puzzle, @collection.value.get(design)?.attempt) {
        @collection.change(it => it.keep_attempt(design, latest))
      }
    }
    :workshop | :trial(_) => {}
  }
}

// A round's ticks leave out the wait at its jam, and any misses that were taken back.
pub fn record_win(place: Place, session: Session, ticks: Int) {
  earned = session.stars()
  match place {
    :numbered(number) => @stars.change(it => it.record(number, earned))
    :shared(design) => @collection.change(it => it.record(design, earned))
    :trial(design) => {
      aims = session.aims_by_character()
      workshop.record(Win { layout: design.layout, aims, shot: session.swing, ticks })
    }
    :workshop => {}
  }
}
