// The puzzle that a player is making, which the browser keeps.
import json { Json }
import ./aim { Aim }
import ./cannon { Swing }
import ./design {
  Aims, Design, Layout, Piece, are_mirrored, flip_across, flipped_aims, is_mirror_of,
}
import ./limits { Limit, broken_limit, is_within_limits }
import ./link { Link, longest_win }
import ./puzzle { Character }
import ./referee { Winnable }

// `ticks` is how long the roll and the winning shot took between them.
pub data Win { layout: Layout, aims: Aims, shot: Swing, ticks: Int }
pub Win is Json

fn Win.flipped(self) -> Win {
  Win { ..self, layout: @layout.flipped(), aims: flipped_aims(@aims), shot: -@shot }
}

// The beach balls are stacked off center, so a mirror image doesn't play out just the same, and
// about one win in fifteen is lost in it. A flipped win is unchecked until a referee has played it.
pub type Offer = unwon | too_slow | unchecked(Link) | lost_in_flip | ready(Link)

// The `where` is tested when a saved draft is read, so even one that was tampered with keeps to it.
pub type Draft {
  pub readonly design: Design,
  aims: Aims = Map(),
  // It's kept as it was played, so a second flip brings back the very same link.
  last_win: Win? = none,
  // Whether there has been an odd number of flips since that win.
  is_flipped: Bool = false,
  // Whether that win's mirror image wins too. It's none until that has been checked.
  wins_flipped: Bool? = none,
} where broken_limit(design) is none
  // Only a win or a flip changes which layout has been won, so undoing an edit brings Share back.
  claim every method except [record] { identical(@last_win, old @last_win) }
  claim every method except [record, flip] { @is_flipped == old @is_flipped }
  // Only a referee's word lets a flipped win be shared.
  claim every method except [record, confirm, reject] { @wins_flipped == old @wins_flipped }

pub Draft is Json

// An index is one of the layout's pieces.
pub type Change =
  | title(Text)
  | door(Int)
  | gap(Int)
  | beach_balls(Int)
  | add(Piece)
  | alter(index: Int, into: Piece)
  | remove(index: Int)

pub fn Draft.new(take design: Design) -> Draft {
  require broken_limit(design) is none
  claim every who: Character { result.aim_of(who) == Aim { lean: 0, power: 30 } }
  claim result.offer() is :unwon

  Draft { design }
}

pub fn Draft.aim_of(self, who: Character) -> Aim { @aims.get(who) else Aim {} }

pub fn Draft.set_aims(edit self, aims: Aims) {
  for who, aim in aims { @aims[who] = aim }
}

pub fn Draft.record(edit self, take win: Win) {
  claim identical(@win(), some(win)) and not @is_flipped and @wins_flipped is none

  @last_win = win
  @is_flipped = false
  @wins_flipped = none
}

// The last win, as it has flipped with the draft.
fn Draft.win(self) -> Win? {
  played = try @last_win
  if @is_flipped { played.flipped() } else { played }
}

// The draft's layout, facing the way that it did at the last win.
fn Draft.unflipped(self) -> Layout {
  if @is_flipped { @design.layout.flipped() } else { @design.layout }
}

pub fn Draft.offer(self) -> Offer {
  claim (result is not :unwon) == (@last_win?.layout.in_order() == some(@unflipped().in_order()))

  // A link has the draft's title, and everything else from the win, which took at most two minutes.
  claim if result is not :unwon and @win() is some(win) {
    match result {
      :ready(link) | :unchecked(link) => win.ticks <= 7200
        and link.design.title == @design.title
        and link.design.layout == win.layout.in_order()
        and link.design.layout == @design.layout.in_order()
        and link.aims == win.aims
        and link.shot == win.shot
      :lost_in_flip => win.ticks <= 7200
      :too_slow => win.ticks > 7200
      :unwon => true
    }
  }

  // No link is given for a win that nobody has seen, and none is held back once somebody has.
  claim match result {
    :ready(_) => not @is_flipped or @wins_flipped == some(true)
    :unchecked(_) => @is_flipped and @wins_flipped is none
    :lost_in_flip => @is_flipped and @wins_flipped == some(false)
    :unwon | :too_slow => true
  }

  // A saved win could hold any numbers, so it's flipped only once it's known to be the draft's.
  played = @last_win else return :unwon
  if played.layout.in_order() != @unflipped().in_order() { return :unwon }
  win = @win() else return :unwon
  layout = win.layout.in_order()
  if @is_flipped {
    proof flip_across(played.layout, @design.layout)
  }

  if win.ticks > longest_win { return :too_slow }
  link = Link { design: Design { title: @design.title, layout }, aims: win.aims, shot: win.shot }
  if not @is_flipped { return :ready(link) }
  wins = @wins_flipped else return :unchecked(link)
  if wins { :ready(link) } else { :lost_in_flip }
}

// The flipped win's link, while that's waiting for a referee.
pub fn Draft.unchecked_link(self) -> Link? {
  if @offer() is :unchecked(link) { link } else { none }
}

// A verdict counts only for the link that's waiting, since another tab may have changed the draft.
pub fn Draft.confirm(edit self, winnable: Winnable) {
  claim if old @offer() is :unchecked(link) and link == winnable.link {
    identical(self, Draft { ..old self, wins_flipped: true })
  } else {
    identical(self, old self)
  }

  if @unchecked_link() == winnable.link { @wins_flipped = true }
}

pub fn Draft.reject(edit self, refused: Link) {
  claim if old @offer() is :unchecked(link) and link == refused {
    identical(self, Draft { ..old self, wins_flipped: false })
  } else {
    identical(self, old self)
  }

  if @unchecked_link() == refused { @wins_flipped = false }
}

// Makes the change, or else returns the limit that it would break.
pub fn Draft.change(edit self, change: Change) -> Limit? {
  spec wanted = changed(old @design, change)
  claim (result is none) == is_within_limits(wanted)
  claim if result is none { identical(@design, wanted) } else { identical(self, old self) }

  design = changed(@design, change)
  if broken_limit(design) is some(limit) { return limit }
  match change {
    :add(Piece { who: some(who), .. }) => @aims[who] = Aim {}
    :alter(index, Piece { who: some(who), .. }) => {
      if @design.layout.pieces.get(index)?.who is some(was) { @aims[who] = @aim_of(was) }
    }
    else => {}
  }

  @design = design
  none
}

// A piece that's not there any more, as when another tab has removed it, is left that way.
fn changed(take design: Design, change: Change) -> Design {
  edit layout = design.layout
  match change {
    :title(title) => design.title = title
    :door(door) => layout.door = door
    :gap(gap) => layout.gap = gap
    :beach_balls(count) => layout.beach_balls = count
    :add(piece) => layout.pieces.push(piece)
    :alter(index, piece) => if 0 <= index < layout.pieces.size { layout.pieces[index] = piece }
    :remove(index) => if 0 <= index < layout.pieces.size { _ = layout.pieces.remove(index) }
  }

  design
}

// The limits are the same on both sides, so this is never refused.
pub fn Draft.flip(edit self) {
  claim @design.title == old @design.title and is_mirror_of(old @design.layout, @design.layout)
  claim every who: Character {
    @aim_of(who).lean == -(old self).aim_of(who).lean
      and @aim_of(who).power == (old self).aim_of(who).power
  }

  claim (@win() is none) == (old @win() is none)
  claim if old @win() is some(before) and @win() is some(after) {
    is_mirror_of(before.layout, after.layout)
      and are_mirrored(before.aims, after.aims)
      and after.shot == -before.shot
      and after.ticks == before.ticks
  }

  @design.layout = @design.layout.flipped()
  @aims = flipped_aims(@aims)
  @is_flipped = not @is_flipped
}

// A claim can't make a call that edits, so this flips a copy.
fn flipped(take draft: Draft) -> Draft {
  draft.flip()
  draft
}

pub proof fn flips_back(draft: Draft) {
  claim identical(flipped(flipped(draft)), draft)

  proof maps_go_by_entries()
  prove identical(flipped(flipped(draft)).aims.entry_list(), draft.aims.entry_list())
}

// Whether a win is of the draft as it stands is the same on both sides, so no flip loses one.
pub proof fn keeps_its_win(draft: Draft) {
  claim (flipped(draft).offer() is :unwon) == (draft.offer() is :unwon)
  claim (flipped(draft).offer() is :too_slow) == (draft.offer() is :too_slow)
}

pub proof fn flips_within_limits(design: Design) {
  require is_within_limits(design)
  claim is_within_limits(Design { ..design, layout: design.layout.flipped() })
}

// The first character that isn't on the ramp yet.
pub fn Draft.new_head(self) -> Piece {
  who = Character.all.first_where(it => not @design.layout.pieces.any(piece => piece.who == it))
    else panic("there are more characters than a puzzle has heads")
  @roomiest(Piece { who, x: 0, y: 0, radius: 0 })
}

pub fn Draft.new_drum(self) -> Piece { @roomiest(Piece { x: 0, y: 0, radius: 0 }) }

// A new piece is as small as it may be, and every place is tried, so it fits if any would.
fn Draft.roomiest(self, blank: Piece) -> Piece {
  (across, down, radius) = (limits.across, limits.down, limits.radii(blank).low)
  var best = blank, most_room = -F64.infinity()
  for x in across.low + radius..=across.high - radius {
    for y in down.low + radius..=down.high - radius {
      piece = Piece { ..blank, x, y, radius }
      var room = F64(min(min(x - across.low, across.high - x), min(y - down.low, down.high - y)))
      for other in @design.layout.pieces {
        room = min(room, piece.place().distance_to(other.place()) - F64(other.radius))
      }

      if room > most_room { (best, most_room) = (piece, room) }
    }
  }

  best
}
