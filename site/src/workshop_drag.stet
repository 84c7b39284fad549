// What a drag does in the workshop: it moves a piece, or resizes it. A spot is in the picture,
// which always shows the whole ramp there.
import ./piece_handle { PieceHandle, piece_handle_at }
import ./vector { Vector }
import ./workshop

fn handle_at(spot: Vector) -> PieceHandle? {
  piece_handle_at(workshop.pieces, workshop.chosen, spot)
}

pub fn can_begin(spot: Vector) -> Bool { handle_at(spot) is not none }

pub fn begin(spot: Vector) { workshop.hold(handle_at(spot) else return) }

// A drag stops if another piece has been chosen by some other means. Removing a piece gives its
// index to the next, so that alone doesn't say which piece is meant.
pub fn is_on() -> Bool {
  handle = workshop.held else return false
  handle.index == workshop.chosen
    and workshop.pieces.get(handle.index) is some(piece)
    and piece.who == handle.piece.who
}

pub fn move_to(spot: Vector) { workshop.alter(workshop.held?.dragged_to(spot) else return) }

pub fn undo() { workshop.alter(workshop.held?.piece else return) }
