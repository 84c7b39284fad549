import ./aim { Aim }
import ./helpers { after_you_aims, answer, first_link, judged, link_to, low_arch_aims, retitled }

const second_win = link_to(first_link.design, low_arch_aims, 2)

fn receive(edit collection: Collection, link: Link) -> Design {
  collection.add(judged(link.fragment()))
}

test "links that differ only in the win or the pieces' order are one puzzle, with the first hints" {
  var collection = Collection(), reordered = copy second_win
  reordered.design.layout.pieces.reverse()
  for link in [first_link, second_win, reordered] {
    expect receive(edit collection, link) == first_link.design
  }

  expect collection.listed().map(it => answer(it.puzzle())) == [after_you_aims]
}

test "a puzzle that's removed comes back just as it was, and one with another title is left alone" {
  var collection = Collection()
  design = receive(edit collection, first_link)
  other = receive(edit collection, retitled(first_link, "After you"))
  attempt = Attempt { aims: [Aim { lean: 5 }, Aim {}], shots: 3, was_hinted: true }
  collection.keep_attempt(design, attempt)
  for stars in [Stars(2), 1] { collection.record(design, stars) }
  before = copy collection
  expect before.listed().map(it => (it.stars, it.attempt)) == [(2, some(attempt)), (0, none)]

  collection.remove(design)
  expect collection.listed().map(it => it.link.design) == [other]
  _ = receive(edit collection, second_win)
  expect collection == before
}

test "a saved puzzle that breaks a limit isn't read" {
  var collection = Collection()
  _ = receive(edit collection, first_link)
  saved = json.encode(collection)
  expect json.try_decode<Collection>(saved) == collection
  expect json.try_decode<Collection>(saved.replace(`"gap":190`, `"gap":341`)) is none
}
