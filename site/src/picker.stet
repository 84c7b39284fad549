// The row of puzzles, with the stars that each has earned, and the way in to the workshop.
import icons { Icon }
import ./game { Place }
import ./puzzles

pub view Picker() {
  <nav class="places" aria-label="Puzzles">
    <div class="picker">
      for number, puzzle in puzzles.all key number {
        stars = game.progress.stars(number)
        <button
          aria-label="{puzzle.title}, {stars.with_noun("star", "stars")}"
          aria-current={game.place == :numbered(number)}
          on.click={go_to(:numbered(number))}
        >
          "{number + 1}"
          <small><b>{"★".repeat(stars)}</b>{"★".repeat(3 - stars)}</small>
        </button>
      }
    </div>
    <button aria-current={game.is_editing or game.is_trying} on.click={go_to(:workshop)}>
      <Icon name={icons.hammer}/>"Make a puzzle"
    </button>
  </nav>
}

fn go_to(place: Place) {
  if place != game.place { game.open(place) }
}
