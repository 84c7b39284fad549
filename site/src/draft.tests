import ./helpers { first_link, judged, largest, largest_aims, largest_flipped, link_to }
import ./puzzles

fn after_you() -> Draft {
  var draft = Draft(Design.copy_of(puzzles.all[0]))
  draft.set_aims(Map.of(puzzles.all[0].heads, head => (head.who, head.answer else Aim {})))
  draft
}

test "neither of two heads can be removed, and the Queen can't become a second King" {
  var draft = after_you()
  expect draft.change(:remove(each(0, 1))) == some(:heads)
  expect draft.change(:alter(1, Piece { ..draft.design.layout.pieces[1], who: :king }))
    == some(:twins)
  expect draft == after_you()
}

test "heads and drums can be added up to the limits, and no further" {
  var draft = after_you()
  for _ in 0..4 { expect draft.change(:add(draft.new_head())) is none }
  for _ in 0..3 { expect draft.change(:add(draft.new_drum())) is none }
  for full in [draft, Draft(largest)] {
    var same = copy full
    expect same.change(:add(same.new_head())) == some(:heads)
    expect same.change(:add(same.new_drum())) == some(:drums)
    expect same == full
  }
}

test "a new head finds the gaps that five of the largest leave, though it barely fits" {
  stagger = each(0, 5, 20, 45)
  pieces = List.filled_by(5, i => {
    y = if i % 2 == 0 { 265 - stagger } else { 265 + stagger }
    Piece { who: Character.all[i], x: 120 + 140 * i, y, radius: 70 }
  })

  var draft = Draft(Design { ..largest, layout: Layout { ..largest.layout, pieces } })
  for _ in 0..3 { expect draft.change(:add(draft.new_drum())) is none }
  expect draft.change(:add(draft.new_head())) is none
}

type Step =
  | aim(u8, Aim)
  | add_head
  | add_drum
  | remove(u8)
  | recast(u8, Character)
  | move(u8, i8, i8)

test "each head keeps its aim through any edits, and a new one starts at 0, 30" (
  steps: [Step; 12],
) {
  set_time_limit(2m)

  // The model has an aim for each piece, which goes wherever the piece does.
  var draft = Draft(Design.copy_of(puzzles.all[6])), model = List.filled(6, Aim {})
  for step in steps {
    pieces = copy draft.design.layout.pieces
    match step {
      :aim(pick, aim) => if pieces[Int(pick) % pieces.size].who is some(who) {
        draft.set_aims(Map.of([who], it => (it, aim)))
        model[Int(pick) % pieces.size] = aim
      }
      :add_head => if draft.change(:add(draft.new_head())) is none { model.push(Aim {}) }
      :add_drum => if draft.change(:add(draft.new_drum())) is none { model.push(Aim {}) }
      :remove(pick) => {
        at = Int(pick) % pieces.size
        if draft.change(:remove(at)) is none { _ = model.remove(at) }
      }
      :recast(pick, who) => {
        at = Int(pick) % pieces.size
        if pieces[at].is_head() { _ = draft.change(:alter(at, Piece { ..pieces[at], who })) }
      }
      :move(pick, x, y) => {
        at = Int(pick) % pieces.size
        moved = Piece { ..pieces[at], x: pieces[at].x + Int(x), y: pieces[at].y + Int(y) }
        _ = draft.change(:alter(at, moved))
      }
    }

    for i, piece in draft.design.layout.pieces {
      if piece.who is some(who) { expect draft.aim_of(who) == model[i] }
    }
  }
}

test "a saved draft that breaks a limit isn't read" {
  saved = json.encode(after_you())
  expect json.try_decode<Draft>(saved) == after_you()
  expect json.try_decode<Draft>(saved.replace(`"gap":190`, `"gap":341`)) is none
}

fn won(take draft: Draft, ticks: Int) -> Draft {
  draft.record(Win { layout: draft.design.layout, aims: draft.aims, shot: -15, ticks })
  draft
}

expect won(after_you(), 7200).offer() == :ready(first_link)
expect won(after_you(), 7201).offer() == :too_slow

test "any edit but the title's takes Share away, until it's undone" {
  king = after_you().design.layout.pieces[0]
  (change, undoing) = each(
    (Change.door(401), Change.door(400)),
    (Change.gap(191), Change.gap(190)),
    (Change.beach_balls(55), Change.beach_balls(54)),
    (Change.alter(0, Piece { ..king, x: 151 }), Change.alter(0, king)),
    (Change.alter(0, Piece { ..king, y: 231 }), Change.alter(0, king)),
    (Change.alter(0, Piece { ..king, radius: 58 }), Change.alter(0, king)),
    (Change.alter(0, Piece { ..king, who: :cat }), Change.alter(0, king)),
    (Change.add(Piece { x: 40, y: 360, radius: 20 }), Change.remove(2)),
  )

  var draft = won(after_you(), 500)
  expect draft.change(change) is none and draft.offer() == :unwon
  expect draft.change(undoing) is none and draft.offer() == :ready(first_link)
}

test "a head that's removed and put back gets Share back, with the aim that won" {
  var draft = won(after_you(), 500)
  king = copy draft.design.layout.pieces[0]
  for change in [
    Change.add(Piece { who: :cat, x: 350, y: 250, radius: 35 }),
    :remove(0),
    :add(king),
    :remove(1),
  ] {
    expect draft.change(change) is none
  }

  expect draft.aim_of(:king) == Aim {} and draft.offer() == :ready(first_link)
}

test "a flipped draft is the one that would be built by hand, and a second flip undoes it" {
  var draft = Draft(largest)
  draft.set_aims(link_to(largest, largest_aims, -15).aims)
  before = json.encode(draft)
  draft.flip()
  expect draft.design == largest_flipped.design
  for who, aim in largest_flipped.aims { expect draft.aim_of(who) == aim }
  draft.flip()
  expect json.encode(draft) == before
}

fn waiting(draft: Draft) -> Link { draft.unchecked_link() else panic("no link is waiting") }

expect flipped(won(after_you(), 7201)).offer() is :too_slow

test "a verdict on a flipped win counts for that win alone" {
  var draft = flipped(won(after_you(), 500))
  link = waiting(draft)
  passed = judged(link.fragment())
  draft.confirm(judged(first_link.fragment()))
  draft.reject(first_link)
  expect draft.offer() == :unchecked(link)
  draft.confirm(passed)
  expect draft.offer() == :ready(link)

  draft.flip()
  draft.record(Win { layout: draft.design.layout, aims: draft.aims, shot: 7, ticks: 500 })
  draft.flip()
  draft.confirm(passed)
  expect draft.offer() == :unchecked(Link { ..link, shot: -7 })
}

test "a draft that's its own mirror image has its win flipped and checked all the same" {
  pieces = [
    Piece { who: :king, x: 400, y: 200, radius: 50 },
    Piece { who: :queen, x: 400, y: 320, radius: 50 },
  ]

  var draft = after_you()
  draft.design.layout.pieces = pieces
  link = waiting(flipped(won(draft, 500)))
  expect link.design == draft.design and link.shot == 15
  expect link.aims.get(:king) == Aim { lean: -52, power: 53 }
}

test "a saved win that was tampered with doesn't stop a flip" {
  var draft = after_you()
  layout = Layout { ..draft.design.layout, door: Int.min_value() }
  draft.record(Win { layout, aims: draft.aims, shot: -15, ticks: 500 })
  expect flipped(draft).offer() is :unwon
}
