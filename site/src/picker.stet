// The row of puzzles, with the stars that each has earned.
import ./game
import ./puzzles

pub view Picker() {
  <nav class="picker" aria-label="Puzzles">
    for number, puzzle in puzzles.all key number {
      stars = game.progress.stars(number)
      <button
        aria-label="{puzzle.title}, {stars.with_noun("star", "stars")}"
        aria-current={number == game.puzzle_number}
        on.click={if number != game.puzzle_number { game.open(number) }}
      >
        "{number + 1}"
        <small><b>{"★".repeat(stars)}</b>{"★".repeat(3 - stars)}</small>
      </button>
    }
  </nav>
}
