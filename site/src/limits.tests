import ./puzzle { Character }
import ./puzzles

const after_you = Design.copy_of(puzzles.all[0])

fn with_layout(layout: Layout) -> Limit? { broken_limit(Design { ..after_you, layout }) }

fn with_pieces(pieces: [Piece]) -> Limit? { with_layout(Layout { ..after_you.layout, pieces }) }

// The Queen is at (560, 290), and her radius is 57.
fn with_king(x: Int, y: Int, radius: Int) -> Limit? {
  with_pieces([Piece { who: :king, x, y, radius }, after_you.layout.pieces[1]])
}

fn with_drum(x: Int, y: Int, radius: Int) -> Limit? {
  with_pieces(after_you.layout.pieces + [Piece { x, y, radius }])
}

fn with_title(title: Str) -> Limit? { broken_limit(Design { ..after_you, title }) }

fn with_numbers(door: Int, gap: Int, beach_balls: Int) -> Limit? {
  with_layout(Layout { ..after_you.layout, door, gap, beach_balls })
}

fn with_counts(heads: Size, drums: Size) -> Limit? {
  with_pieces(
    List.filled_by(heads, i => Piece { who: Character.all[i], x: 60 + 80 * i, y: 200, radius: 35 })
      + List.filled_by(drums, i => Piece { x: 60 + 80 * i, y: 300, radius: 20 })
  )
}

test "each of the eight puzzles is within the limits as it stands" {
  expect puzzles.all.all(puzzle => broken_limit(Design.copy_of(puzzle)) is none)
}

test with_king {
  77, 207, 57  => none
  150, 323, 57 => none
  76, 207, 57  => some(:across)
  77, 206, 57  => some(:down)
  150, 324, 57 => some(:down)
  723, 207, 57 => none
  724, 207, 57 => some(:across)
  446, 290, 57 => none
  447, 290, 57 => some(:overlap)
  446, 290, 58 => some(:overlap)
  150, 230, 35 => none
  150, 230, 34 => some(:head_radius)
  150, 230, 70 => none
  150, 230, 71 => some(:head_radius)
}

test with_drum {
  40, 360, 20  => none
  39, 360, 20  => some(:across)
  350, 250, 19 => some(:drum_radius)
  350, 250, 40 => none
  350, 250, 41 => some(:drum_radius)
  198, 294, 23 => none
  198, 294, 24 => some(:overlap)
}

test with_numbers {
  280, 150, 27  => none
  520, 340, 135 => none
  279, 190, 54  => some(:door)
  521, 190, 54  => some(:door)
  400, 149, 54  => some(:gap)
  400, 341, 54  => some(:gap)
  400, 190, 26  => some(:beach_balls)
  400, 190, 136 => some(:beach_balls)
}

test with_counts {
  2, 0 => none
  6, 3 => none
  1, 3 => some(:heads)
  7, 0 => some(:heads)
  2, 4 => some(:drums)
}

test "a title is measured in characters, and not in bytes" {
  letter = each("a", "é", "🎪")
  expect with_title(letter) is none and with_title(letter.repeat(30)) is none
  expect with_title(letter.repeat(31)) == some(:title)
}

expect ["", "   ", "\u{a0}\u{200b}"].all(title => with_title(title) == some(:title))
expect with_pieces(after_you.layout.pieces.map(it => Piece { ..it, who: :king })) == some(:twins)

test "no number is too large to be refused" {
  huge = each(Int.max_value(), -Int.max_value())
  expect [with_king(huge, 230, 57), with_king(150, huge, 57), with_king(150, 230, huge)]
    == [some(:across), some(:down), some(:head_radius)]
}
