// The workshop's state: the draft, and the piece that's chosen or held.
import storage
import ./aim { Aim }
import ./design { Aims, Design, Piece }
import ./draft { Change, Draft, Offer, Win }
import ./limits { Limit }
import ./piece_handle { PieceHandle }
import ./puzzle { Character, Puzzle }
import ./refusal { Reason }
import ./vetting { check }

// The numbers that a maker sets. The last three are the chosen piece's.
pub table Field | label: Str {
  door          | "Door's middle"
  gap           | "Door's gap"
  beach_balls   | "Beach balls"
  across        | "Across"
  down          | "Down"
  radius        | "Radius"
}

const no_draft: Draft? = none

live saved = storage.slot("draft", no_draft)
pub live draft = @saved.value
pub live pieces: List<Piece> = @draft?.design.layout.pieces else []
pub live offer: Offer = @draft?.offer() else :unwon

// A piece may have been removed since it was picked, even by another tab.
var picked = 0
pub live chosen = if @picked < @pieces.size { @picked } else { 0 }

// What the latest press on the ramp took hold of.
pub var held: PieceHandle? = none

// The draft begins as a copy of this puzzle, if there's none yet.
pub fn enter(puzzle: Puzzle) {
  if @draft is none { start_from(puzzle) }
  refusal.clear()
}

pub fn start_from(puzzle: Puzzle) {
  @saved.set(Draft(Design.copy_of(puzzle)))
  choose(0)
}

pub fn choose(index: Int) {
  @picked = index
  refusal.clear()
}

pub fn hold(take handle: PieceHandle) {
  choose(handle.index)
  @held = handle
}

// Makes the change, or else returns the limit that it would break.
fn apply(wanted: Change) -> Limit? {
  @saved.change(it => if edit it is some(draft) { draft.change(wanted) } else { none })
}

pub fn change(wanted: Change) { refusal.report_change(apply(wanted)) }

pub fn alter(piece: Piece) { change(:alter(@chosen, piece)) }

pub fn slide(field: Field, number: Int) { change(setting(field, number) else return) }

pub fn type_in(field: Field, typed: Str) {
  number = typed.trim().to_int() else return refusal.report_typed(:not_whole)
  broken = apply(setting(field, number) else return)
  refusal.report_typed(broken.map(limit => Reason.breaks(limit)))
}

fn setting(field: Field, number: Int) -> Change? {
  piece = try @pieces.get(@chosen)
  match field {
    :door => :door(number)
    :gap => :gap(number)
    :beach_balls => :beach_balls(number)
    :across => :alter(@chosen, Piece { ..piece, x: number })
    :down => :alter(@chosen, Piece { ..piece, y: number })
    :radius => :alter(@chosen, Piece { ..piece, radius: number })
  }
}

// This lets go of any piece that's held, or its drag would take it back to the other side.
pub fn flip() {
  @saved.change(it => if edit it is some(draft) { draft.flip() })
  @held = none
  refusal.clear()
}

live unchecked_link = @draft?.unchecked_link()

// A flipped win gets the very check that a friend's page will give it. This starts with the page,
// so a reload can't leave one unchecked.
task check_flipped_win {
  restart on @unchecked_link

  link = copy @unchecked_link else return
  winnable = await check(link.fragment()) catch _ {
    return @saved.change(it => if edit it is some(draft) { draft.reject(link) })
  }

  @saved.change(it => if edit it is some(draft) { draft.confirm(winnable) })
}

pub fn add_head() {
  if @draft is some(draft) { add(draft.new_head()) }
}

pub fn add_drum() {
  if @draft is some(draft) { add(draft.new_drum()) }
}

fn add(piece: Piece) {
  broken = apply(:add(piece))
  refusal.report_change(broken)
  if broken is none { @picked = @pieces.size - 1 }
}

pub fn aim_of(who: Character) -> Aim { @draft?.aim_of(who) else Aim {} }

pub fn keep_aims(aims: Aims) {
  if aims.all((who, aim) => aim_of(who) == aim) { return }
  @saved.change(it => if edit it is some(draft) { draft.set_aims(aims) })
}

pub fn record(win: Win) {
  @saved.change(it => if edit it is some(draft) { draft.record(win) })
}
