// A made puzzle, in the whole numbers that its maker sets. It may break the limits, since a link
// can hold anything, so see limits.stet.
import json { Json }
import ./puzzle { Character, Puzzle }
import ./vector { Vector }

// A head, or a drum if it's nobody.
pub data Piece { who: Character? = none, x: Int, y: Int, radius: Int }
pub Piece is Json

pub fn Piece.is_head(self) -> Bool { @who is not none }
pub fn Piece.place(self) -> Vector { Vector { x: F64(@x), y: F64(@y) } }

// All that affects how a puzzle plays.
pub data Layout { door: Int, gap: Int, beach_balls: Int, pieces: List<Piece> }
pub Layout is Json

pub data Design { title: Text, layout: Layout }
pub Design is Json

pub fn Design.copy_of(puzzle: Puzzle) -> Design {
  heads = puzzle.heads.map(it => {
    Piece { who: it.who, x: whole(it.x), y: whole(it.y), radius: whole(it.radius) }
  })

  drums =
    puzzle.bollards.map(it => Piece { x: whole(it.x), y: whole(it.y), radius: whole(it.radius) })
  (door, gap) = (whole(puzzle.door.x), whole(puzzle.door.gap))
  layout = Layout { door, gap, beach_balls: puzzle.beach_balls, pieces: heads + drums }
  Design { title: puzzle.title, layout }
}

fn whole(length: F64) -> Int {
  length.to_int() else panic("a puzzle's lengths are whole numbers")
}
