// The puzzles that friends have shared, and how the player has got on with each. The browser keeps
// it.
import json { Json }
import ./attempt { Attempt }
import ./design { Design }
import ./limits { broken_limit }
import ./link { Link }
import ./progress { Stars }
import ./puzzle { Puzzle }
import ./referee { Winnable }

// `link` is the first that brought this puzzle. A removed one is kept, since its link may come
// again.
pub data Shared { link: Link, attempt: Attempt? = none, stars: Stars = 0, is_listed: Bool = true }
  where broken_limit(link.design) is none

pub Shared is Json

pub fn Shared.puzzle(self) -> Puzzle { @link.design.puzzle(@link.aims) }

// A puzzle is known by the design in its first link.
pub type Collection { pub readonly all: List<Shared> = [] }
  // No puzzle is ever dropped, or given other hints, or loses a star.
  claim every method {
    every i, before in old @all {
      @all.get(i) is some(after)
        and identical(after.link, before.link)
        and after.stars >= before.stars
    }
  }
  // Only a link that has been seen to win brings in a puzzle.
  claim every method except [add] { @all.size == old @all.size }

pub Collection is Json

pub fn Collection.new() -> Collection { Collection {} }

pub fn Collection.listed(self) -> List<Shared> { @all.filter(it => it.is_listed) }

pub fn Collection.get(self, design: Design) -> Shared? {
  @all.first_where(it => it.link.design == design)
}

// Lists the link's puzzle, and returns the design that it's known by.
pub fn Collection.add(edit self, winnable: Winnable) -> Design {
  spec sent = winnable.link
  claim is_same_puzzle(result, sent.design)
  claim any shared in @all { shared.link.design == result and shared.is_listed }
  claim every i, before in old @all {
    identical(@all[i], before)
      or (before.link.design == result and identical(@all[i], Shared { ..before, is_listed: true }))
  }

  claim if any before in old @all { is_same_puzzle(before.link.design, sent.design) } {
    @all.size == old @all.size
  } else {
    identical(@all, old @all + [Shared { link: sent }])
  }

  if @all.find_where(it => is_same_puzzle(it.link.design, winnable.link.design)) is some(known) {
    @all[known].is_listed = true
    return @all[known].link.design
  }

  @all.push(Shared { link: winnable.link })
  winnable.link.design
}

fn is_same_puzzle(a: Design, b: Design) -> Bool {
  a.title == b.title and a.layout.in_order() == b.layout.in_order()
}

spec fn spares_others(before: [Shared], after: [Shared], design: Design) -> Bool {
  every i, shared in before {
    shared.link.design == design or identical(after.get(i), some(shared))
  }
}

pub fn Collection.keep_attempt(edit self, design: Design, attempt: Attempt) {
  claim spares_others(old @all, @all, design)

  if @find(design) is some(i) { @all[i].attempt = attempt }
}

pub fn Collection.record(edit self, design: Design, stars: Stars) {
  claim spares_others(old @all, @all, design)

  if @find(design) is some(i) { @all[i].stars = max(stars, @all[i].stars) }
}

pub fn Collection.remove(edit self, design: Design) {
  claim spares_others(old @all, @all, design)
  claim every i, before in old @all {
    identical(@all[i], Shared { ..before, is_listed: @all[i].is_listed })
  }

  if @find(design) is some(i) { @all[i].is_listed = false }
}

fn Collection.find(self, design: Design) -> Int? { @all.find_where(it => it.link.design == design) }
