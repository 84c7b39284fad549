// What a pointer can take hold of in the workshop, and what dragging that does.
import ./design { Piece }
import ./vector { Vector }

pub const knob_radius = 14.0

// A finger is wider than a small drum is on a phone, so a press may miss by this much.
const slack = 18.0

// `piece` is as it was when it was pressed, at the point `from`.
pub data PieceHandle { index: Int, piece: Piece, from: Vector, is_resizing: Bool }

// The piece that's chosen has a knob on its rim, which resizes it.
pub fn knob(piece: Piece) -> Vector {
  piece.place() + Vector.leaning(45.0) * (F64(piece.radius) + knob_radius)
}

// The knob is painted on top, so it wins where it covers a piece.
pub fn piece_handle_at(pieces: [Piece], chosen: Int, point: Vector) -> PieceHandle? {
  misses = pieces.map(piece => point.distance_to(piece.place()) - F64(piece.radius))
  nearest = try misses.min()
  knob_miss = point.distance_to(knob(pieces[chosen])) - knob_radius
  if min(nearest, knob_miss) > slack { return none }
  is_resizing = knob_miss < max(nearest, 0.0)
  index = if is_resizing { chosen } else { try misses.find(nearest) }
  PieceHandle { index, piece: pieces[index], from: point, is_resizing }
}

// What the piece would be with the pointer at `point`, which may break a limit.
pub fn PieceHandle.dragged_to(self, point: Vector) -> Piece {
  if @is_resizing {
    growth = point.distance_to(@piece.place()) - @from.distance_to(@piece.place())
    return Piece { ..@piece, radius: @piece.radius + growth.round().to_int_clamped() }
  }

  place = @piece.place() + point - @from
  Piece { ..@piece, x: place.x.round().to_int_clamped(), y: place.y.round().to_int_clamped() }
}

test "a knob that covers a drum can be held, and so can the rest of that drum" {
  pieces = [Piece { who: :cat, x: 100, y: 200, radius: 40 }, Piece { x: 143, y: 243, radius: 20 }]
  expect piece_handle_at(pieces, 0, Vector { x: 138.0, y: 238.0 })
    is some(PieceHandle { index: 0, is_resizing: true, .. })
  expect piece_handle_at(pieces, 0, Vector { x: 153.0, y: 253.0 })
    is some(PieceHandle { index: 1, is_resizing: false, .. })
}
