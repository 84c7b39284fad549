// The puzzle that a player is making, which the browser keeps.
import json { Json }
import ./aim { Aim }
import ./cannon { Swing }
import ./design { Aims, Design, Layout, Piece, flipped_aims }
import ./limits { Limit, broken_limit, is_within_limits }
import ./link { Link, longest_win }
import ./puzzle { Character }

// `ticks` is how long the roll and the winning shot took between them.
pub data Win { layout: Layout, aims: Aims, shot: Swing, ticks: Int }
pub Win is Json

pub type Offer = unwon | too_slow | ready(Link)

// The `where` is tested when a saved draft is read, so even one that was tampered with keeps to it.
pub type Draft { pub readonly design: Design, aims: Aims = Map(), last_win: Win? = none }
  where broken_limit(design) is none
  // Only a win changes which layout has been won, so undoing an edit brings Share back.
  claim every method except [record] { identical(@last_win, old @last_win) }

pub Draft is Json

// An index is one of the layout's pieces.
pub type Change =
  | title(Text)
  | door(Int)
  | gap(Int)
  | beach_balls(Int)
  | add(Piece)
  | alter(index: Int, into: Piece)
  | remove(index: Int)

pub fn Draft.new(take design: Design) -> Draft {
  require broken_limit(design) is none
  claim every who: Character { result.aim_of(who) == Aim { lean: 0, power: 30 } }
  claim result.offer() is :unwon

  Draft { design }
}

pub fn Draft.aim_of(self, who: Character) -> Aim { @aims.get(who) else Aim {} }

pub fn Draft.set_aims(edit self, aims: Aims) {
  for who, aim in aims { @aims[who] = aim }
}

pub fn Draft.record(edit self, take win: Win) { @last_win = win }

pub fn Draft.offer(self) -> Offer {
  claim (result is not :unwon) == (@last_win?.layout.in_order() == some(@design.layout.in_order()))

  // A link has the draft's title, and everything else from the win, which took at most two minutes.
  claim if @last_win is some(win) {
    match result {
      :ready(link) => win.ticks <= 7200
        and link.design.title == @design.title
        and link.design.layout == win.layout.in_order()
        and link.aims == win.aims
        and link.shot == win.shot
      :too_slow => win.ticks > 7200
      :unwon => true
    }
  }

  win = @last_win else return :unwon
  layout = @design.layout.in_order()
  if win.layout.in_order() != layout { return :unwon }
  if win.ticks > longest_win { return :too_slow }
  :ready(Link { design: Design { title: @design.title, layout }, aims: win.aims, shot: win.shot })
}

// Makes the change, or else returns the limit that it would break.
pub fn Draft.change(edit self, change: Change) -> Limit? {
  spec wanted = changed(old @design, change)
  claim (result is none) == is_within_limits(wanted)
  claim if result is none { identical(@design, wanted) } else { identical(self, old self) }

  design = changed(@design, change)
  if broken_limit(design) is some(limit) { return limit }
  match change {
    :add(Piece { who: some(who), .. }) => @aims[who] = Aim {}
    :alter(index, Piece { who: some(who), .. }) => {
      if @design.layout.pieces.get(index)?.who is some(was) { @aims[who] = @aim_of(was) }
    }
    else => {}
  }

  @design = design
  none
}

// A piece that's not there any more, as when another tab has removed it, is left that way.
fn changed(take design: Design, change: Change) -> Design {
  edit layout = design.layout
  match change {
    :title(title) => design.title = title
    :door(door) => layout.door = door
    :gap(gap) => layout.gap = gap
    :beach_balls(count) => layout.beach_balls = count
    :add(piece) => layout.pieces.push(piece)
    :alter(index, piece) => if 0 <= index < layout.pieces.size { layout.pieces[index] = piece }
    :remove(index) => if 0 <= index < layout.pieces.size { _ = layout.pieces.remove(index) }
  }

  design
}

// The limits are the same on both sides, so this is never refused.
pub fn Draft.flip(edit self) {
  @design.layout = @design.layout.flipped()
  @aims = flipped_aims(@aims)
}

// The first character that isn't on the ramp yet.
pub fn Draft.new_head(self) -> Piece {
  who = Character.all.first_where(it => not @design.layout.pieces.any(piece => piece.who == it))
    else panic("there are more characters than a puzzle has heads")
  @roomiest(Piece { who, x: 0, y: 0, radius: 0 })
}

pub fn Draft.new_drum(self) -> Piece { @roomiest(Piece { x: 0, y: 0, radius: 0 }) }

// A new piece is as small as it may be, and every place is tried, so it fits if any would.
fn Draft.roomiest(self, blank: Piece) -> Piece {
  (across, down, radius) = (limits.across, limits.down, limits.radii(blank).low)
  var best = blank, most_room = -F64.infinity()
  for x in across.low + radius..=across.high - radius {
    for y in down.low + radius..=down.high - radius {
      piece = Piece { ..blank, x, y, radius }
      var room = F64(min(min(x - across.low, across.high - x), min(y - down.low, down.high - y)))
      for other in @design.layout.pieces {
        room = min(room, piece.place().distance_to(other.place()) - F64(other.radius))
      }

      if room > most_room { (best, most_room) = (piece, room) }
    }
  }

  best
}
