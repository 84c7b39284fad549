import ./body { Load }
import ./vector { Vector }

fn post(part: Part, x: F64) -> Wall {
  Wall { part, from: Vector { x, y: 0.0 }, to: Vector { x, y: 400.0 }, radius: 10.0 }
}

// The posts' faces are at 0 and 297, so three heads in a row are just too wide to pass.
const posts = [post(:left_post, -10.0), post(:right_post, 307.0)]

fn head(x: F64, y: F64 = 0.0) -> Body { Body(:head, 50.0, Vector { x, y }) }

fn with_keystone(keystone: Body) -> List<Body> { [head(248.0), head(49.0), keystone] }

test "an arch is listed from the left post to the right" {
  expect find_arch(with_keystone(head(148.5)), posts) == [1, 2, 0]
}

test "a gap of a hair's breadth isn't an arch" {
  expect find_arch(with_keystone(head(149.01)), posts) is none
  expect find_arch([head(50.01), head(149.0), head(248.0)], posts) is none
  expect find_arch([head(49.0), head(148.0), head(246.99)], posts) is none
  expect find_arch([], posts) is none
}

test "a chain that's sliding or turning isn't an arch" {
  sliding = Body(:head, 50.0, Vector { x: 148.5 }, velocity: Vector { y: 3.0 })
  expect find_arch(with_keystone(sliding), posts) is none

  var turning = head(148.5)
  turning.move(Load { torque: 4e8 })
  expect turning.velocity.length() < 1.0
  expect find_arch(with_keystone(turning), posts) is none
}

// One step of this torque leaves a head turning at about this speed, measured at its rim.
fn turning_keystone(rim_speed: F64) -> Body {
  var keystone = head(148.5)
  keystone.move(Load { torque: 7.5e7 * rim_speed })
  expect (keystone.spin * 50.0).is_near(rim_speed, 1e-6)
  keystone
}

test "a head rests at just under 2 units a second, and not at just over, whichever way it goes" {
  speed = each(-2.01, -1.99, 1.99, 2.01)
  velocity = Vector { x: 0.6, y: 0.8 } * speed
  sliding = Body(:head, 50.0, Vector { x: 148.5 }, velocity: velocity)
  for keystone in [sliding, turning_keystone(speed)] {
    expect (find_arch(with_keystone(keystone), posts) is not none) == (speed.abs() < 2.0)
  }
}

test "a post has a round end, which a head has to overlap" {
  // The head is 36 to the right of the post's end and 48 beyond it, so that they'd just meet.
  for (nudge, is_touching) in [(-0.01, true), (0.01, false)] {
    expect leans_on(head(26.0, y: 448.0 + nudge), :left_post, posts) == is_touching
    expect leans_on(head(26.0, y: -48.0 - nudge), :left_post, posts) == is_touching
  }
}

test "a ball isn't a link, and a fence isn't a doorpost" {
  expect find_arch(with_keystone(Body(:beach_ball, 50.0, Vector { x: 148.5 })), posts) is none
  expect find_arch(with_keystone(head(148.5)), [posts[0], post(:fence, 307.0)]) is none
  expect find_arch(with_keystone(head(148.5)), [post(:fence, -10.0), posts[1]]) is none
}

// On this grid, heads touch if their squares share a side.
test "an arch is found whenever squares lead across a grid" (is_filled: [Bool; 12]) {
  squares = List.filled_by(12, i => i).filter(i => is_filled[i]).map(i => (i % 3, i / 3))
  var wet = squares.filter(square => square.0 == 0)
  for _ in squares {
    wet = squares.filter(((x, y)) => wet.any(((u, v)) => (x - u).abs() + (y - v).abs() <= 1))
  }

  heads = squares.map(((x, y)) => head(49.5 + 99.0 * F64(x), y: 99.0 * F64(y)))
  expect (find_arch(heads, posts) is not none) == wet.any(square => square.0 == 2)
}
