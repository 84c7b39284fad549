// The puzzles, with the stars that each has earned, and the way in to the workshop.
import icons { Icon }
import ./game
import ./place { Place }
import ./progress { Stars }
import ./puzzles
import ./saves

pub view Picker() {
  <nav class="places" aria-label="Puzzles">
    <div class="picker">
      for number, puzzle in puzzles.all key number {
        stars = saves.progress.stars(number)
        <button
          aria-label="{puzzle.title}, {stars.with_noun("star", "stars")}"
          aria-current={game.place == :numbered(number)}
          on.click={go_to(:numbered(number))}
        >
          "{number + 1}"
          <StarRow stars={stars}/>
        </button>
      }
    </div>
    if not saves.shared.is_empty() { <SharedList/> }
    <button aria-current={game.is_editing or game.is_trying} on.click={go_to(:workshop)}>
      <Icon name={icons.hammer}/>"Make a puzzle"
    </button>
  </nav>
}

view SharedList() {
  <ul class="shared" aria-label="Shared puzzles">
    for shared in saves.shared key shared.link.design {
      design = shared.link.design
      <li>
        <button
          aria-label="{design.title}, shared, {shared.stars.with_noun("star", "stars")}"
          aria-current={game.place == :shared(design)}
          on.click={go_to(:shared(design))}
        >
          <span class="title">{design.title}</span>
          <StarRow stars={shared.stars}/>
        </button>
        // The second half of a double click would land on the next row's button.
        <button
          aria-label="Remove {design.title}"
          on.click={if event.click_count <= 1 { game.remove(design) }}
        >
          "Remove"
        </button>
      </li>
    }
  </ul>
}

view StarRow(stars: Stars) {
  <small><b>{"★".repeat(stars)}</b>{"★".repeat(3 - stars)}</small>
}

fn go_to(place: Place) {
  if place != game.place { game.open(place) }

  // On a phone, these buttons are a long way below the ramp.
  if place is not :numbered(_) { Window.scroll_into_view("ramp") }
}
