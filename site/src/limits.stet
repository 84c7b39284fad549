// What a made puzzle has to keep within.
import ./design { Design, Layout, Piece }

pub data Span { low: Int, high: Int }

fn Span.has(self, number: Int) -> Bool { @low <= number <= @high }

// Where a piece's middle can be, if all of it is to lie within this.
pub fn Span.inset(self, radius: Int) -> Span { Span { low: @low + radius, high: @high - radius } }

pub const doors = Span { low: 280, high: 520 }
pub const gaps = Span { low: 150, high: 340 }
pub const floods = Span { low: 27, high: 135 }
pub const across = Span { low: 20, high: 780 }
pub const down = Span { low: 150, high: 380 }
const title_lengths = Span { low: 1, high: 30 }
const head_counts = Span { low: 2, high: 6 }
const head_radii = Span { low: 35, high: 70 }
const most_drums = 3
const drum_radii = Span { low: 20, high: 40 }

pub fn radii(piece: Piece) -> Span {
  if piece.is_head() { head_radii } else { drum_radii }
}

pub table Limit | words: Str {
  title         | "A title has 1 to 30 characters, and can't be blank."
  door          | "The door's middle has to be at 280 to 520."
  gap           | "The door's gap has to be 150 to 340."
  beach_balls   | "There have to be 27 to 135 beach balls."
  heads         | "There have to be 2 to 6 heads."
  drums         | "There can be only 3 drums."
  head_radius   | "A head's radius has to be 35 to 70."
  drum_radius   | "A drum's radius has to be 20 to 40."
  across        | "A piece has to lie wholly within 20 to 780 across."
  down          | "A piece has to lie wholly within 150 to 380 down."
  twins         | "Each head has to be a different character."
  overlap       | "Two pieces may touch, but not overlap."
}

// The rule itself. The numbers are written out again, so that a slip above can't change the rule.
pub spec fn is_within_limits(design: Design) -> Bool {
  Layout { door, gap, beach_balls, pieces } = design.layout
  1 <= design.title.char_count() <= 30
    and not design.title.is_blank()
    and 280 <= door <= 520
    and 150 <= gap <= 340
    and 27 <= beach_balls <= 135
    and 2 <= pieces.count(piece => piece.who is not none) <= 6
    and pieces.count(piece => piece.who is none) <= 3
    and (every piece in pieces { fits(piece) })
    and (every later in 0..pieces.size {
      every earlier in 0..later { can_share_ramp(pieces[earlier], pieces[later]) }
    })
}

spec fn fits(piece: Piece) -> Bool {
  Piece { who, x, y, radius } = piece
  (if who is none { 20 <= radius <= 40 } else { 35 <= radius <= 70 })
    and x - radius >= 20
    and x + radius <= 780
    and y - radius >= 150
    and y + radius <= 380
}

spec fn can_share_ramp(a: Piece, b: Piece) -> Bool {
  (x, y, reach) = (a.x - b.x, a.y - b.y, a.radius + b.radius)
  (a.who is none or a.who != b.who) and x * x + y * y >= reach * reach
}

// No number is added to or multiplied until it's known to be small.
pub fn broken_limit(design: Design) -> Limit? {
  claim (result is none) == is_within_limits(design)

  Layout { door, gap, beach_balls, pieces } = design.layout
  if not title_lengths.has(design.title.char_count()) or design.title.is_blank() { return :title }
  if not doors.has(door) { return :door }
  if not gaps.has(gap) { return :gap }
  if not floods.has(beach_balls) { return :beach_balls }
  if not head_counts.has(pieces.count(piece => piece.is_head())) { return :heads }
  if pieces.count(piece => not piece.is_head()) > most_drums { return :drums }
  for i, piece in pieces {
    if misfit(piece) is some(limit) { return limit }
    for other in pieces[..i] {
      if piece.is_head() and piece.who == other.who { return :twins }
      if overlap(other, piece) { return :overlap }
    }
  }

  none
}

fn misfit(piece: Piece) -> Limit? {
  Piece { x, y, radius, .. } = piece
  if not radii(piece).has(radius) {
    return if piece.is_head() { :head_radius } else { :drum_radius }
  }

  if not across.inset(radius).has(x) { return :across }
  if not down.inset(radius).has(y) { return :down }
  none
}

fn overlap(a: Piece, b: Piece) -> Bool {
  (x, y, reach) = (a.x - b.x, a.y - b.y, a.radius + b.radius)
  x * x + y * y < reach * reach
}
