import random
import ./attempt { Attempt }
import ./helpers { largest }
import ./puzzles

fn aimed_at_random(edit rng: random.Rng) -> Session {
  puzzle = puzzles.all.get(rng.below(puzzles.all.size + 1)) else largest.puzzle(Map())
  aims = puzzle.heads.map(_ => Aim.clamped(rng.between(-90, 90), rng.between(0, 100)))
  Session(puzzle, Attempt { aims })
}

// The head whose part is nearest, if that's nearer than `reach`.
fn owner(distances: [F64], reach: F64) -> Int? {
  nearest = try distances.min()
  if nearest < reach { distances.find(nearest) } else { none }
}

// Whose face or arrow is at a point, in the README's order. A tip is painted with a radius of 19,
// and the rest of an arrow is 12 wide.
fn painted_at(session: Session, point: Vector, slack: F64 = 0.0) -> Int? {
  var faces = List<F64>(), tips = List<F64>(), shafts = List<F64>()
  for i, head in session.puzzle.heads {
    faces.push(point.distance_to(head.start()) - head.radius)
    tip = arrow_tip(head, session.aims[i])
    tips.push(point.distance_to(tip))
    (along, offset) = (Vector.leaning(F64(session.aims[i].lean)), point - head.start())
    is_beside = 0.0 <= offset.dot(along) <= tip.distance_to(head.start())
    shafts.push(if is_beside { offset.dot(along.turned()).abs() } else { F64.infinity() })
  }

  owner(faces, 0.0) else owner(tips, 19.0 + slack) else owner(shafts, 6.0 + slack)
}

test "a press on any part of any arrow takes the head that shows there" (seed: u32) {
  var rng = random.new(seed)
  session = aimed_at_random(edit rng)
  for i, head in session.puzzle.heads {
    arrow = arrow_tip(head, session.aims[i]) - head.start()
    for _ in 0..100 {
      aside = Vector.leaning(360.0 * rng.float()) * (20.0 * rng.float())
      point = head.start() + arrow * rng.float() + aside
      if painted_at(session, point) is some(shown) {
        expect head_handle_at(session, point) == HeadHandle { head: shown, grip: :arrow }
      }
    }
  }
}

test "an outline is taken where no arrow is, and the bare ramp takes nothing" (seed: u32) {
  var rng = random.new(seed)
  session = aimed_at_random(edit rng)
  (heads, outlines) = (session.puzzle.heads, session.forecast.outlines)
  tips = List.filled_by(heads.size, i => arrow_tip(heads[i], session.aims[i]))
  for _ in 0..300 {
    point = Vector { x: 800.0 * rng.float(), y: 150.0 + 600.0 * rng.float() }
    if painted_at(session, point) is not none or tips.any(tip => point.distance_to(tip) < 34.0) {
      continue
    }

    if outlines.find_where(it => point.distance_to(it.position) < it.radius) is some(head) {
      expect head_handle_at(session, point)
        == HeadHandle { head, grip: :outline(outlines[head].position - point) }
    } else if painted_at(session, point, slack: 15.0) is none {
      expect head_handle_at(session, point) is none
    }
  }
}

// In The Side Door, the Devil is at (110, 230) and the Queen at (270, 230). Their radius is 52.
fn taken_at(x: F64, y: F64, devil: Aim) -> Int? {
  session = Session(puzzles.all[3], Attempt { aims: [devil, Aim {}, Aim {}] })
  head_handle_at(session, Vector { x, y })?.head
}

test "a press may just miss an arrow, but not the part of one that's behind a face" {
  expect taken_at(110.0 + 20.0, 305.0, Aim {}) == 0
    and taken_at(110.0 + 22.0, 305.0, Aim {}) is none
  expect taken_at(110.0, 353.0 + 33.0, Aim {}) == 0
    and taken_at(110.0, 353.0 + 35.0, Aim {}) is none

  // His arrow ends at 304 across, and the Queen's face at 322.
  expect taken_at(324.0, 230.0, Aim { lean: 90, power: 72 }) is none
}
