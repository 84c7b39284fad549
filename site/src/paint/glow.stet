// The glowing lines. The more that a contact carries, the wider and brighter its line is.
import browser
import ../load_lines { LoadLine }
import ./brush { Pen, line }

// A line that carries this many heads' weights is as wide as any gets.
const heaviest = 5.0

pub fn paint_load_lines(pen: Pen, lines: [LoadLine]) {
  pen.save()
  for shown in lines { paint_layer(pen, shown, 14.0, "rgb(255 94 20)", 0.75) }
  pen.global_composite_operation = :lighter
  for shown in lines {
    if shown.load > 0.15 {
      paint_layer(pen, shown, 40.0, "rgb(255 110 30)", 0.14)
      paint_layer(pen, shown, 24.0, "rgb(255 140 40)", 0.22)
    }
  }

  pen.global_composite_operation = :source_over
  for shown in lines { paint_layer(pen, shown, 7.5, "rgb(255 250 205)", 1.0) }
  pen.restore()
}

fn paint_layer(pen: Pen, shown: LoadLine, widest: F64, color: Str, opacity: F64) {
  // The root keeps a beach ball's share visible beside a head's, which is a hundred times more.
  strength = min(shown.load / heaviest, 1.0).pow(0.35)
  pen.global_alpha = opacity * min(0.3 + 2.5 * strength, 1.0)
  line(pen, shown.from, shown.to, widest * strength, color)
}
