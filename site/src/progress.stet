// The stars that a player has earned, which the browser keeps.
import json { Json }

pub type Stars = Int where 0 <= it <= 3

// The keys are the puzzles' numbers, counted from 0.
pub data Progress { best: Map<Int, Stars> = Map() }
pub Progress is Json

pub fn Progress.stars(self, puzzle: Int) -> Stars { @best.get(puzzle) else 0 }

pub fn Progress.record(edit self, puzzle: Int, stars: Stars) {
  claim @stars(puzzle) == max(stars, old @stars(puzzle))
  claim every other: Int { other == puzzle or @stars(other) == (old self).stars(other) }

  @best[puzzle] = max(stars, @stars(puzzle))
}

// The first of `count` puzzles that has no stars, or else the very first.
pub fn Progress.first_unsolved(self, count: Int) -> Int {
  for puzzle in 0..count {
    if @stars(puzzle) == 0 { return puzzle }
  }

  0
}

expect Progress {}.first_unsolved(8) == 0
expect Progress { best: Map.of([0, 1, 3], n => (n, Stars(1))) }.first_unsolved(8) == 2
expect Progress { best: Map.of([0, 1], n => (n, Stars(1))) }.first_unsolved(2) == 0
