// A made puzzle, in the whole numbers that its maker sets. It may break the limits, since a link
// can hold anything, so see limits.stet.
import json { Json }
import ./aim { Aim }
import ./puzzle { Character, Head, Puzzle }
import ./ramp { Door, Drum }
import ./vector { Vector }
import ./world

const picture_width = whole(world.width)

// A head, or a drum if it's nobody.
pub data Piece { who: Character? = none, x: Int, y: Int, radius: Int }
pub Piece is Json

pub fn Piece.is_head(self) -> Bool { @who is not none }
pub fn Piece.place(self) -> Vector { Vector { x: F64(@x), y: F64(@y) } }

// All that affects how a puzzle plays.
pub data Layout { door: Int, gap: Int, beach_balls: Int, pieces: List<Piece> }
pub Layout is Json

// The physics adds up forces in the pieces' order, and a last digit can decide whether an arch
// stands. So layouts are played and compared from left to right, however they were put together.
pub fn Layout.in_order(self) -> Layout {
  claim is_permutation(result.pieces, @pieces)
  claim (result.door, result.gap, result.beach_balls) == (@door, @gap, @beach_balls)

  Layout { ..self, pieces: @pieces.sorted_by(piece => (piece.x, piece.y)) }
}

// The mirror image about the middle of the picture. Each piece keeps its place in the list.
pub fn Layout.flipped(self) -> Layout {
  claim is_mirror_of(self, result)

  pieces = @pieces.map(piece => Piece { ..piece, x: picture_width - piece.x })
  Layout { ..self, door: picture_width - @door, pieces }
}

// The rule for a flip.
pub spec fn is_mirror_of(before: Layout, after: Layout) -> Bool {
  after.door == 800 - before.door
    and (after.gap, after.beach_balls) == (before.gap, before.beach_balls)
    and after.pieces.size == before.pieces.size
    and (every i, piece in before.pieces {
      Piece { who, x, y, radius } = after.pieces[i]
      x == 800 - piece.x and (who, y, radius) == (piece.who, piece.y, piece.radius)
    })
}

// To match a flipped layout is the same as to match it once flipped, if no two pieces are in one
// place.
pub proof fn flip_across(won: Layout, draft: Layout) {
  require won.in_order() == draft.flipped().in_order()
  require draft.pieces.all_distinct(piece => (piece.x, piece.y))
  claim won.flipped().in_order() == draft.in_order()

  proof permutation_transitive(won.pieces, won.in_order().pieces, draft.flipped().pieces)
  proof permutation_map(won.pieces, draft.flipped().pieces, piece => Piece {
    ..piece,
    x: picture_width - piece.x,
  })

  prove is_permutation(won.flipped().pieces, draft.pieces)

  (left, right) = (won.flipped().in_order().pieces, draft.in_order().pieces)
  proof permutation_transitive(left, won.flipped().pieces, draft.pieces)
  proof permutation_transitive(left, draft.pieces, right)
  proof permutation_distinct(right, draft.pieces, piece => (piece.x, piece.y))
  proof permutation_sorted(left, right, (p, q) => (p.x, p.y) < (q.x, q.y))
}

// No two heads are the same character, so these stay with their heads when the pieces move about.
pub type Aims = Map<Character, Aim>

pub fn flipped_aims(take aims: Aims) -> Aims {
  claim are_mirrored(old aims, result)

  for _, edit aim in aims { aim.lean = -aim.lean }
  aims
}

// The order counts too, since a link is written in it.
pub spec fn are_mirrored(before: Aims, after: Aims) -> Bool {
  after.size == before.size
    and (every i, was in before.entry_list() {
      now = after.entry_list()[i]
      now.key == was.key
        and now.value.lean == -was.value.lean
        and now.value.power == was.value.power
    })
}

pub data Design { title: Text, layout: Layout }
pub Design is Json

pub fn Design.copy_of(puzzle: Puzzle) -> Design {
  heads = puzzle.heads.map(it => {
    Piece { who: it.who, x: whole(it.x), y: whole(it.y), radius: whole(it.radius) }
  })

  drums = puzzle.drums.map(it => Piece { x: whole(it.x), y: whole(it.y), radius: whole(it.radius) })
  (door, gap) = (whole(puzzle.door.x), whole(puzzle.door.gap))
  layout = Layout { door, gap, beach_balls: puzzle.beach_balls, pieces: heads + drums }
  Design { title: puzzle.title, layout }
}

// Hints before the roll give `answers`.
pub fn Design.puzzle(self, answers: Aims) -> Puzzle {
  var heads = List<Head>(), drums = List<Drum>()
  for piece in @layout.in_order().pieces {
    (x, y, radius) = (F64(piece.x), F64(piece.y), F64(piece.radius))
    match piece.who {
      some(who) => heads.push(Head { who, radius, x, y, answer: answers.get(who) })
      none => drums.push(Drum { x, y, radius })
    }
  }

  Puzzle {
    title: @title,
    advice: "Wedge the heads into an arch across the door, and then free them all with one shot.",
    door: Door { x: F64(@layout.door), gap: F64(@layout.gap) },
    heads,
    drums,
    beach_balls: @layout.beach_balls,
  }
}

fn whole(length: F64) -> Int {
  length.to_int() else panic("a puzzle's lengths are whole numbers")
}
