// What a pointer can take hold of while the heads are being aimed, and what dragging an arrow does.
import ./aim { Aim, speed_per_power }
import ./puzzle { Head }
import ./session { Session }
import ./terms { lies_on_disk }
import ./vector { Vector }

// An arrow with no power is this long, so that it still shows a direction.
const shortest_arrow = 20.0
const length_per_power = 1.7

pub const tip_radius = 19.0
pub const shaft_width = 12.0

// A finger is wider than an arrow is on a phone, so a press may miss by this much.
const slack = 15.0

// `offset` leads from the pointer to the middle of the outline, which can be held at any point.
pub type HeadGrip = arrow | outline(offset: Vector)

pub data HeadHandle { head: Int, grip: HeadGrip }

pub fn arrow_tip(head: Head, aim: Aim) -> Vector {
  length = head.radius + shortest_arrow + length_per_power * F64(aim.power)
  head.start() + Vector.leaning(F64(aim.lean)) * length
}

spec fn is_on_face(point: Vector, head: Head) -> Bool {
  lies_on_disk(point, Vector { x: head.x, y: head.y }, head.radius)
}

// Where they overlap, a face comes first, then an arrow's tip, then its shaft, and then an outline.
// A press that only comes near an arrow never takes it from a face or an arrow that's right there.
pub fn head_handle_at(session: Session, point: Vector) -> HeadHandle? {
  // A press on a face takes the head whose face it is, however the others are aimed.
  claim if any head in session.puzzle.heads { is_on_face(point, head) } {
    result is some(HeadHandle { head, grip: :arrow })
      and is_on_face(point, session.puzzle.heads[head])
  }

  heads = session.puzzle.heads
  tips = List.filled_by(heads.size, i => arrow_tip(heads[i], session.aims[i]))
  shafts = List.filled_by(heads.size, i => nearest_along(heads[i].start(), tips[i], point))
  taken = face_at(heads, point)
    else nearest_head(tips, point, tip_radius)
    else nearest_head(shafts, point, shaft_width / 2.0)
    else nearest_head(tips, point, tip_radius + slack, unless_behind: heads)
  if taken is some(head) { return HeadHandle { head, grip: :arrow } }

  outlines = session.forecast.outlines
  if outlines.find_where(it => point.distance_to(it.position) < it.radius) is some(head) {
    return HeadHandle { head, grip: :outline(outlines[head].position - point) }
  }

  head = try nearest_head(shafts, point, shaft_width / 2.0 + slack, unless_behind: heads)
  HeadHandle { head, grip: :arrow }
}

fn face_at(heads: [Head], point: Vector) -> Int? {
  heads.find_where(head => point.distance_to(head.start()) < head.radius)
}

// Each head has one of the spots. This is the head whose spot is nearest, if that's within reach.
fn nearest_head(spots: [Vector], point: Vector, reach: F64, unless_behind: [Head] = []) -> Int? {
  var found: Int? = none, nearest = reach
  for head, spot in spots {
    distance = point.distance_to(spot)
    if distance < nearest and face_at(unless_behind, spot) is none {
      (found, nearest) = (some(head), distance)
    }
  }

  found
}

fn nearest_along(from: Vector, to: Vector, point: Vector) -> Vector {
  along = to - from
  from + along * ((point - from).dot(along) / along.dot(along)).clamp(0.0, 1.0)
}

// It's none while the pointer is on the head itself, so a tap chooses a head and keeps its aim.
pub fn arrow_aim(head: Head, point: Vector) -> Aim? {
  pull = point - head.start()
  if pull.length() < head.radius { return none }
  power = max(pull.length() - head.radius - shortest_arrow, 0.01) / length_per_power
  Aim.nearest(pull * (power * speed_per_power / pull.length()))
}

test "an arrow that's dragged to its own tip keeps its aim" (aim: Aim) {
  head = Head { who: :cat, radius: 40.0, x: 300.0, y: 200.0, answer: Aim {} }
  expect arrow_aim(head, arrow_tip(head, aim)) == aim
}
