// What a pointer can take hold of on the ramp, and what dragging an arrow does.
import ./aim { Aim, speed_per_power }
import ./puzzle { Head }
import ./session { Session }
import ./terms { lies_on_disk }
import ./vector { Vector }

// An arrow with no power is this long, so that it still shows a direction.
const shortest_arrow = 20.0
const length_per_power = 1.7
const tip_reach = 34.0

// `offset` leads from the pointer to the middle of the outline, which can be held at any point.
pub type Grip = arrow | outline(offset: Vector)

pub data Handle { head: Int, grip: Grip }

pub fn arrow_tip(head: Head, aim: Aim) -> Vector {
  length = head.radius + shortest_arrow + length_per_power * F64(aim.power)
  head.mark() + Vector.leaning(F64(aim.lean)) * length
}

spec fn is_on_face(point: Vector, head: Head) -> Bool {
  lies_on_disk(point, Vector { x: head.x, y: head.y }, head.radius)
}

// Where handles overlap, a face comes first, then an arrow's tip, and then an outline.
pub fn handle_at(session: Session, point: Vector) -> Handle? {
  // A press on a face takes the head whose face it is, however the others are aimed.
  claim if any head in session.puzzle.heads { is_on_face(point, head) } {
    result is some(Handle { head, grip: :arrow }) and is_on_face(point, session.puzzle.heads[head])
  }

  heads = session.puzzle.heads
  if heads.find_where(head => point.distance_to(head.mark()) < head.radius) is some(i) {
    return Handle { head: i, grip: :arrow }
  }

  reaches = List.filled_by(heads.size, i => point.distance_to(arrow_tip(heads[i], session.aims[i])))
  if reaches.min() is some(nearest) and nearest < tip_reach {
    return Handle { head: try reaches.find(nearest), grip: :arrow }
  }

  outlines = session.forecast.outlines
  i = try outlines.find_where(outline => point.distance_to(outline.position) < outline.radius)
  Handle { head: i, grip: :outline(outlines[i].position - point) }
}

// It's none while the pointer is on the head itself, so a tap chooses a head and keeps its aim.
pub fn arrow_aim(head: Head, point: Vector) -> Aim? {
  pull = point - head.mark()
  if pull.length() < head.radius { return none }
  power = max(pull.length() - head.radius - shortest_arrow, 0.01) / length_per_power
  Aim.nearest(pull * (power * speed_per_power / pull.length()))
}

test "an arrow that's dragged to its own tip keeps its aim" (aim: Aim) {
  head = Head { who: :cat, radius: 40.0, x: 300.0, y: 200.0, answer: Aim {} }
  expect arrow_aim(head, arrow_tip(head, aim)) == aim
}
