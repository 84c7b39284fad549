import ./aim { Aim }
import ./cannon { Swing }
import ./design { Aims, Design, Layout, Piece }
import ./link { Link }
import ./puzzle { Puzzle }
import ./puzzles
import ./ramp { Door }
import ./referee { Fault, Referee, Winnable }
import ./round { Round }
import ./world { ticks_per_second }

// The tests deal in Aims. This is only a short way to write some, each as a direction and a push.
pub fn aims_of(pairs: [(Int, Int)]) -> List<Aim> {
  pairs.map(((lean, power)) => Aim { lean, power })
}

pub fn answer(puzzle: Puzzle) -> List<Aim> {
  puzzle.heads.map(head => head.answer else panic("{puzzle.title} has no answer"))
}

// These jam After You, and a shot at -15 then clears it.
pub const after_you_aims = aims_of([(52, 53), (-45, 29)])

// These make a lower arch in After You, which a shot at 2 clears.
pub const low_arch_aims = aims_of([(50, 53), (-46, 39)])

// These aren't the aims that Little and Large's hints give. A shot at -18 clears their arch.
pub const little_and_large_aims = aims_of([(48, 60), (25, 19), (-59, 42)])

// It has as many heads, drums and beach balls as the limits allow, and the widest door.
pub const largest = Design {
  title: "The Largest",
  layout: Layout {
    door: 280,
    gap: 340,
    beach_balls: 135,
    pieces: [
      Piece { who: :devil, radius: 50, x: 70, y: 260 },
      Piece { who: :queen, radius: 45, x: 170, y: 210 },
      Piece { who: :cat, radius: 35, x: 280, y: 240 },
      Piece { who: :frog, radius: 45, x: 390, y: 210 },
      Piece { who: :jester, radius: 50, x: 490, y: 290 },
      Piece { who: :king, radius: 70, x: 710, y: 220 },
      Piece { radius: 20, x: 610, y: 170 },
      Piece { radius: 30, x: 600, y: 310 },
      Piece { radius: 40, x: 490, y: 190 },
    ],
  },
}

// These jam it, and a shot at -15 then clears it.
pub const largest_aims = aims_of([(38, 20), (43, 12), (37, 5), (-40, 12), (-27, 19), (20, 30)])

// The mirror image of that puzzle and that win, worked out by hand.
pub const largest_flipped = link_to(
  Design {
    title: "The Largest",
    layout: Layout {
      door: 520,
      gap: 340,
      beach_balls: 135,
      pieces: [
        Piece { who: :devil, radius: 50, x: 730, y: 260 },
        Piece { who: :queen, radius: 45, x: 630, y: 210 },
        Piece { who: :cat, radius: 35, x: 520, y: 240 },
        Piece { who: :frog, radius: 45, x: 410, y: 210 },
        Piece { who: :jester, radius: 50, x: 310, y: 290 },
        Piece { who: :king, radius: 70, x: 90, y: 220 },
        Piece { radius: 20, x: 190, y: 170 },
        Piece { radius: 30, x: 200, y: 310 },
        Piece { radius: 40, x: 310, y: 190 },
      ],
    },
  },
  aims_of([(-20, 30), (27, 19), (40, 12), (-37, 5), (-43, 12), (-38, 20)]),
  15,
)

pub fn play_out(edit round: Round) {
  for _ in 0..30 * ticks_per_second {
    if not round.is_undecided() { return }
    round.tick()
  }

  panic("the round still has no outcome after half a minute")
}

// The round once its heads have been rolled with these aims, and there's an outcome.
pub fn rolled(puzzle: Puzzle, aims: [Aim]) -> Round {
  var round = Round(puzzle, aims)
  play_out(edit round)
  round
}

// The same round once its jam has been shot at, and there's an outcome again.
pub fn shot_at(puzzle: Puzzle, aims: [Aim], swing: Swing) -> Round {
  var round = rolled(puzzle, aims)
  round.fire(swing)
  play_out(edit round)
  round
}

// Keeps its own count of the heads and beach balls that cross the sill, going by their places
// alone.
pub data Doorkeeper { door: Door, seen: Set<Int> = Set() }

// Call this after each tick. Whatever crosses has to be between the posts, and on the tally.
pub fn Doorkeeper.watch(edit self, round: Round) {
  for id, body in round.world.bodies {
    if body.kind == :small_ball or body.position.y <= 745.0 or @seen.has(id) { continue }
    expect (body.position.x - @door.x).abs() < @door.gap / 2.0 + 20.0
    @seen.add(id)
  }

  expect round.world.tally(:head) + round.world.tally(:beach_ball) == @seen.size
}

// Lets time run on in a copy of a paused round, to show that the pause holds nothing up.
pub fn expect_to_stay_put(round: Round, seconds: Int) {
  var later = copy round.world
  for _ in 0..seconds * ticks_per_second { later.tick() }
  for id, body in round.world.bodies {
    expect later.bodies[id].has_passed == body.has_passed
    if body.kind == :head and not body.has_passed {
      expect later.bodies[id].position.distance_to(body.position) < 0.5
    }
  }
}

// `aims` are the heads', from left to right.
pub fn link_to(design: Design, aims: [Aim], shot: Swing) -> Link {
  var by_character = Aims()
  for i, head in design.puzzle(Map()).heads { by_character[head.who] = aims[i] }
  Link { design, aims: by_character, shot }
}

// A copy of After You, and a win of it.
pub const first_link = link_to(Design.copy_of(puzzles.all[0]), after_you_aims, -15)

// This drum holds one beach ball back, which spoils the win of After You.
pub fn with_corner_drum(take link: Link) -> Link {
  link.design.layout.pieces.push(Piece { x: 40, y: 360, radius: 20 })
  link
}

pub fn retitled(take link: Link, title: Str) -> Link {
  link.design.title = title
  link
}

// The link that a referee lets through, once it has played the win out.
pub fn judged(fragment: Str) -> Winnable fails Fault {
  var referee = Referee(fragment)
  loop {
    if referee.work() is some(winnable) { return winnable }
  }
}
