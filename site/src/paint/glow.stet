// The glowing lines. The more that a contact carries, the wider and brighter its line is.
import browser
import ../load_lines { LoadLine, boldness, stripe_width }
import ./brush { Pen, line }

pub fn paint_load_lines(pen: Pen, lines: [LoadLine]) {
  pen.save()
  for shown in lines {
    paint_layer(pen, shown, stripe_width, "rgb(255 94 20)", 0.75)
  }

  pen.global_composite_operation = :lighter
  for shown in lines {
    if shown.load > 0.15 {
      paint_layer(pen, shown, stripe_width, "rgb(255 110 30)", 0.14, halo: 26.0)
      paint_layer(pen, shown, stripe_width, "rgb(255 140 40)", 0.22, halo: 10.0)
    }
  }

  pen.global_composite_operation = :source_over
  for shown in lines { paint_layer(pen, shown, 7.5, "rgb(255 250 205)", 1.0) }
  pen.restore()
}

// `halo` is extra width. It stops growing at five heads' weight, or it would wash out the faces.
fn paint_layer(pen: Pen, shown: LoadLine, width: F64, color: Str, opacity: F64, halo: F64 = 0.0) {
  strength = boldness(shown.load)
  pen.global_alpha = opacity * min(0.3 + 2.5 * strength, 1.0)
  line(pen, shown.from, shown.to, width * strength + halo * min(strength, 1.0), color)
}
