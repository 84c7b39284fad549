import ./aim { Aim }
import ./cannon { Swing }
import ./design { Aims, Design, Layout, Piece }
import ./link { Link }
import ./puzzle { Puzzle }
import ./puzzles
import ./referee { Fault, Referee, Winnable }
import ./round { Round }
import ./world { ticks_per_second }

pub fn answer(puzzle: Puzzle) -> List<Aim> {
  puzzle.heads.map(head => head.answer else panic("{puzzle.title} has no answer"))
}

// Case 4 of the workshop's ticket, which is as large as the limits allow.
pub const largest = Design {
  title: "The Largest",
  layout: Layout {
    door: 280,
    gap: 340,
    beach_balls: 135,
    pieces: [
      Piece { who: :devil, radius: 50, x: 70, y: 260 },
      Piece { who: :queen, radius: 45, x: 170, y: 210 },
      Piece { who: :cat, radius: 35, x: 280, y: 240 },
      Piece { who: :frog, radius: 45, x: 390, y: 210 },
      Piece { who: :jester, radius: 50, x: 490, y: 290 },
      Piece { who: :king, radius: 70, x: 710, y: 220 },
      Piece { radius: 20, x: 610, y: 170 },
      Piece { radius: 30, x: 600, y: 310 },
      Piece { radius: 40, x: 490, y: 190 },
    ],
  },
}

pub const largest_aims = aims_of([(38, 20), (43, 12), (37, 5), (-40, 12), (-27, 19), (20, 30)])

// Case 5 of Flip's ticket, which gives the flipped places and aims.
pub const largest_flipped = link_to(
  Design {
    title: "The Largest",
    layout: Layout {
      door: 520,
      gap: 340,
      beach_balls: 135,
      pieces: [
        Piece { who: :devil, radius: 50, x: 730, y: 260 },
        Piece { who: :queen, radius: 45, x: 630, y: 210 },
        Piece { who: :cat, radius: 35, x: 520, y: 240 },
        Piece { who: :frog, radius: 45, x: 410, y: 210 },
        Piece { who: :jester, radius: 50, x: 310, y: 290 },
        Piece { who: :king, radius: 70, x: 90, y: 220 },
        Piece { radius: 20, x: 190, y: 170 },
        Piece { radius: 30, x: 200, y: 310 },
        Piece { radius: 40, x: 310, y: 190 },
      ],
    },
  },
  aims_of([(-20, 30), (27, 19), (40, 12), (-37, 5), (-43, 12), (-38, 20)]),
  15,
)

pub fn aims_of(pushes: [(Int, Int)]) -> List<Aim> {
  pushes.map(((lean, power)) => Aim.clamped(lean, power))
}

pub fn play_out(edit round: Round) {
  for _ in 0..30 * ticks_per_second {
    if not round.is_undecided() { return }
    round.tick()
  }

  panic("the round still has no outcome after half a minute")
}

// The round once its heads have been rolled with these aims, and there's an outcome.
pub fn rolled(puzzle: Puzzle, aims: [Aim]) -> Round {
  var round = Round(puzzle, aims)
  play_out(edit round)
  round
}

// Lets time run on in a copy of a paused round, to show that the pause holds nothing up.
pub fn expect_to_stay_put(round: Round, seconds: Int) {
  var later = copy round.world
  for _ in 0..seconds * ticks_per_second { later.tick() }
  for id, body in round.world.bodies {
    expect later.bodies[id].has_passed == body.has_passed
    if body.kind == :head and not body.has_passed {
      expect later.bodies[id].position.distance_to(body.position) < 0.5
    }
  }
}

// `aims` are the heads', from left to right.
pub fn link_to(design: Design, aims: [Aim], shot: Swing) -> Link {
  var by_character = Aims()
  for i, head in design.puzzle(Map()).heads { by_character[head.who] = aims[i] }
  Link { design, aims: by_character, shot }
}

// The win of the workshop's case 5, in a copy of After You.
pub const first_link = link_to(Design.copy_of(puzzles.all[0]), aims_of([(52, 53), (-45, 29)]), -15)

pub fn with_drum_put_back(take link: Link) -> Link {
  link.design.layout.pieces.push(Piece { x: 40, y: 360, radius: 20 })
  link
}

pub fn retitled(take link: Link, title: Str) -> Link {
  link.design.title = title
  link
}

// The link that a referee lets through, once it has played the win out.
pub fn judged(fragment: Str) -> Winnable fails Fault {
  var referee = Referee(fragment)
  loop {
    if referee.work() is some(winnable) { return winnable }
  }
}
