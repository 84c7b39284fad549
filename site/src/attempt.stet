// What the browser keeps of a puzzle that has been begun, so that a player can come back to it.
import json { Json }
import ./aim { Aim }
import ./puzzle { Puzzle }

// The shots and the hints stay with the aims, or leaving would be a way to wipe them clean.
pub data Attempt { aims: List<Aim>, shots: Size = 0, was_hinted: Bool = false }
pub Attempt is Json

pub fn Attempt.new(puzzle: Puzzle) -> Attempt { Attempt { aims: puzzle.heads.map(_ => Aim {}) } }
