// Confetti for a puzzle that's been cleared. It's only paint, and it isn't part of the world.
import browser
import random
import ../vector { Vector }
import ../world { height, width }
import ./brush { Pen, party_colors, placed }

const pieces = 140

pub fn paint_confetti(pen: Pen, seconds: F64) {
  // The seed is the same in every frame, so each piece keeps its path.
  var rng = random.new(1)
  for piece in 0..pieces {
    (across, delay, speed) = (rng.float(), rng.float(), rng.float())
    y = (seconds - 1.5 * delay) * (200.0 + 180.0 * speed) - 20.0
    if y < -20.0 or y > height + 20.0 { continue }

    flutter = seconds * (3.0 + 5.0 * speed) + F64(piece)
    pen.fill_style = party_colors[piece % party_colors.size]
    placed(
      pen,
      Vector { x: across * width + 18.0 * (flutter / 2.0).sin(), y },
      flutter / 3.0,
      () => {
        pen.scale(1, flutter.cos())
        pen.fill_rect(-7, -4, 14, 8)
      },
    )
  }
}
