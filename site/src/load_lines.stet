// The lines that show how weight finds its way down to the doorposts.
import ./body { gravity }
import ./pair { Pair }
import ./vector { Vector }
import ./world { World }

// The weight of a head of radius 50.
const head_weight = 2500.0 * gravity

// `load` is the push across one contact, in heads' weights.
pub data LoadLine { from: Vector, to: Vector, load: F64 }

// There's a line for each contact that's pushing, from center to center or to the face of a wall.
pub fn load_lines(scene: World) -> List<LoadLine> {
  scene.pairs.filter(pair => pair.contact.push > 0.0).map(pair => line_of(pair, scene))
}

fn line_of(pair: Pair, scene: World) -> LoadLine {
  body = scene.bodies[pair.body]
  to = match pair.other {
    :body(other) => scene.bodies[other].position
    :wall(other) => {
      toward = scene.walls[other].nearest(body.position) - body.position
      body.position + Vector.leaning(toward.lean()) * body.radius
    }
  }

  LoadLine { from: body.position, to, load: pair.contact.push / head_weight }
}
