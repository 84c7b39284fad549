// What sets each head apart. A head is painted with a radius of 100, and clipped to that.
import browser
import math { tau }
import ../puzzle { Character }
import ./brush { Pen, both_sides, cream, curve, disc, gold, ink, oval, polygon, red }

// The color of a head's arrow, path and outline.
pub table color_of(who: Character) -> Literal {
  :king   => "#ffd9a8"
  :queen  => "#d9a2ff"
  :jester => "#7df0d2"
  :sun    => "#ffd23f"
  :moon   => "#a9cdff"
  :devil  => "#ff8577"
  :cat    => "#ffab57"
  :frog   => "#9be564"
}

pub fn paint_costume(pen: Pen, who: Character) {
  match who {
    :king => king(pen)
    :queen => queen(pen)
    :jester => jester(pen)
    :sun => sun(pen)
    :moon => moon(pen)
    :devil => devil(pen)
    :cat => cat(pen)
    :frog => frog(pen)
  }
}

fn king(pen: Pen) {
  disc(pen, 0, 0, 100, "#f4efe6")
  oval(pen, 0, -8, 82, 56, "#f7bd94")
  pen.fill_style = "#b3243c"
  pen.fill_rect(-100, -100, 200, 56)
  both_sides(pen, () => {
    polygon(
      pen,
      [(-1, -40), (-1, -96), (22, -66), (44, -88), (60, -62), (96, -76), (96, -40)],
      gold,
    )
    disc(pen, 44, -54, 6, "#2aa7a0")
    oval(pen, 25, 33, 29, 12, "#ffffff", tilt: 0.25)
    curve(pen, [(62, 50), (58, 70), (42, 80)], 3, "#cfc6b8")
  })

  disc(pen, 0, -57, 8, red)
  oval(pen, 0, 16, 15, 14, "#ec8a72")
}

fn queen(pen: Pen) {
  disc(pen, 0, 0, 100, "#6c35a8")
  oval(pen, 0, 22, 76, 78, "#c98556")
  both_sides(pen, () => {
    for (x, y) in [(26.0, -58.0), (62.0, -42.0), (84.0, -8.0)] { disc(pen, x, y, 24, "#8748c9") }
    polygon(pen, [(-1, -60), (-1, -96), (14, -74), (34, -88), (32, -60)], gold)
    curve(pen, [(48, -18), (58, -20), (62, -28)], 4, ink)
    disc(pen, 50, 28, 15, "#dd6a62")
    disc(pen, 78, 38, 9, cream)
  })

  disc(pen, 0, -70, 6, "#2aa7a0")
  curve(pen, [(-9, 22), (0, 31), (9, 22)], 4, "#8a4f2d")
}

fn jester(pen: Pen) {
  disc(pen, 0, 0, 100, "#fbf3ea")
  for hat in ["#159c8c", "#d6336c"] {
    polygon(pen, [(0, -100), (100, -100), (100, 4), (68, -48), (0, -40)], hat)
    polygon(pen, [(32, -42), (48, -10), (32, 30), (16, -10)], hat)
    disc(pen, 84, -12, 10, gold)
    disc(pen, 58, 36, 13, "#ffb3b8")
    pen.scale(-1, 1)
  }

  disc(pen, 0, -46, 11, gold)
  disc(pen, 0, 20, 17, red)
  disc(pen, -5, 14, 5, "#ffb3b8")
}

fn sun(pen: Pen) {
  disc(pen, 0, 0, 100, "#ee6a1f")
  for _ in 0..14 {
    polygon(pen, [(-19, -70), (0, -100), (19, -70)], "#ffb627")
    pen.rotate(tau / 14.0)
  }

  disc(pen, 0, 0, 76, "#ffdc4a")
  both_sides(pen, () => disc(pen, 50, 26, 14, "#ff9d4d"))
  curve(pen, [(-9, 20), (0, 30), (9, 20)], 4, "#d9791c")
}

fn moon(pen: Pen) {
  disc(pen, 0, 0, 100, "#34479e")
  disc(pen, 16, 8, 88, "#dbe8fb")
  for (x, y) in [(-84.0, -24.0), (-66.0, -56.0), (-38.0, -78.0), (-86.0, 16.0), (-72.0, 52.0)] {
    disc(pen, x, y, 4, gold)
  }

  for (x, y, radius) in [(44.0, -56.0, 12.0), (74.0, 22.0, 10.0), (50.0, 64.0, 8.0)] {
    disc(pen, x, y, radius, "#b3c8ec")
  }

  curve(pen, [(0, 0), (22, 28), (-4, 26)], 4, "#7f98cf")
}

fn devil(pen: Pen) {
  disc(pen, 0, 0, 100, "#e0392f")
  both_sides(pen, () => {
    polygon(pen, [(-1, -100), (100, -100), (100, -20), (62, -58), (24, -62), (-1, -42)], ink)
    polygon(pen, [(32, -56), (48, -70), (50, -88), (68, -66), (58, -44)], cream)
    polygon(pen, [(-1, 76), (16, 76), (-1, 102)], ink)
    curve(pen, [(5, 30), (40, 42), (58, 20)], 6, ink)
  })

  oval(pen, 0, 16, 12, 13, "#a81f24")
}

fn cat(pen: Pen) {
  disc(pen, 0, 0, 100, "#1e7f86")
  oval(pen, 0, 22, 102, 84, "#f59a3e")
  both_sides(pen, () => {
    polygon(pen, [(18, -56), (60, -82), (88, -14)], "#f59a3e")
    polygon(pen, [(38, -54), (57, -68), (70, -36)], "#ffc4c4")
    oval(pen, 19, 38, 30, 26, cream)
    for y in [18.0, 36.0, 54.0] { curve(pen, [(44, 32), (66, y), (88, y)], 3, ink) }
  })

  polygon(pen, [(-9, -62), (9, -62), (0, -32)], "#c4621c")
  polygon(pen, [(-13, 14), (13, 14), (0, 30)], "#e0567a")
}

fn frog(pen: Pen) {
  disc(pen, 0, 0, 100, "#56b04a")
  oval(pen, 0, 84, 96, 52, "#dff3a2")
  both_sides(pen, () => {
    disc(pen, 33, -14, 30, "#7fd062")
    disc(pen, 9, 22, 4, "#27632d")
    disc(pen, 70, 22, 13, "#f29b86")
    disc(pen, 52, -62, 9, "#3a8a3c")
  })

  disc(pen, 0, -72, 13, "#3a8a3c")
}
