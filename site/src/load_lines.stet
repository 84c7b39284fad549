// The lines that show how weight finds its way down to the doorposts.
import ./body { gravity }
import ./pair { Pair }
import ./vector { Vector }
import ./world { World }

// The weight of a head of radius 50.
const head_weight = 2500.0 * gravity

// A line that carries this many heads' weights is as wide as any gets.
const heaviest = 60.0

// The width of the solid orange stripe, for a boldness of 1.
pub const stripe_width = 14.0

// `load` is the push across one contact, in heads' weights.
pub data LoadLine { from: Vector, to: Vector, load: F64 }

// What the width of each of a line's layers is multiplied by. It's 1 for five heads' weight.
pub fn boldness(load: F64) -> F64 {
  // The root keeps a beach ball's share visible beside a head's, which is a hundred times more.
  // Past five heads' weight it's a little flatter, which keeps the widest stripe under 32.
  (min(load, heaviest) / 5.0).pow(if load <= 5.0 { 0.35 } else { 0.33 })
}

// There's a line for each contact that's pushing, from center to center or to the face of a wall.
pub fn load_lines(scene: World) -> List<LoadLine> {
  scene.pairs.filter(pair => pair.contact.push > 0.0).map(pair => line_of(pair, scene))
}

fn line_of(pair: Pair, scene: World) -> LoadLine {
  body = scene.bodies[pair.body]
  to = match pair.other {
    :body(other) => scene.bodies[other].position
    :wall(other) => {
      toward = scene.walls[other].nearest(body.position) - body.position
      body.position + Vector.leaning(toward.lean()) * body.radius
    }
  }

  LoadLine { from: body.position, to, load: pair.contact.push / head_weight }
}
