// The workshop's state: the draft, the piece that's chosen, and the last change that was refused.
import storage
import ./aim { Aim }
import ./design { Aims, Design, Piece }
import ./draft { Change, Draft, Offer, Win }
import ./puzzle { Character, Puzzle }
import ./vetting { check }

const no_draft: Draft? = none

live saved = storage.slot("draft", no_draft)
pub live draft = @saved.value
pub live pieces: List<Piece> = @draft?.design.layout.pieces else []
pub live offer: Offer = @draft?.offer() else :unwon

// A piece may have been removed since it was picked, even by another tab.
var picked = 0
pub live chosen = if @picked < @pieces.size { @picked } else { 0 }

// It's empty unless the latest change was refused.
pub var refusal = ""

// How often the draft has been flipped, so that a drag can tell that its piece has gone.
pub var flips = 0

// The draft begins as a copy of this puzzle, if there's none yet.
pub fn enter(puzzle: Puzzle) {
  if @draft is none { start_from(puzzle) }
  @refusal = ""
}

pub fn start_from(puzzle: Puzzle) {
  @saved.set(Draft(Design.copy_of(puzzle)))
  choose(0)
}

pub fn choose(index: Int) {
  @picked = index
  @refusal = ""
}

// Removing a piece gives its index to the next, so that alone doesn't say which piece is meant.
pub fn is_chosen(index: Int, who: Character?) -> Bool {
  index == @chosen and @pieces.get(index) is some(piece) and piece.who == who
}

pub fn change(wanted: Change) {
  broken = @saved.change(it => if edit it is some(draft) { draft.change(wanted) } else { none })
  @refusal = broken?.words else ""
}

pub fn flip() {
  @saved.change(it => if edit it is some(draft) { draft.flip() })
  @flips += 1
  @refusal = ""
}

live unchecked_link = @draft?.unchecked_link()

// A flipped win gets the very check that a friend's page will give it. This starts with the page,
// so a reload can't leave one unchecked.
task check_flipped_win {
  restart on @unchecked_link

  link = copy @unchecked_link else return
  winnable = await check(link.fragment()) catch _ {
    return @saved.change(it => if edit it is some(draft) { draft.reject(link) })
  }

  @saved.change(it => if edit it is some(draft) { draft.confirm(winnable) })
}

pub fn refuse_fraction() { @refusal = "The numbers have to be whole." }

pub fn alter(piece: Piece) { change(:alter(@chosen, piece)) }

pub fn add_head() {
  if @draft is some(draft) { add(draft.new_head()) }
}

pub fn add_drum() {
  if @draft is some(draft) { add(draft.new_drum()) }
}

fn add(piece: Piece) {
  change(:add(piece))
  if @refusal.is_empty() { @picked = @pieces.size - 1 }
}

pub fn aim_of(who: Character) -> Aim { @draft?.aim_of(who) else Aim {} }

pub fn keep_aims(aims: Aims) {
  if aims.all((who, aim) => aim_of(who) == aim) { return }
  @saved.change(it => if edit it is some(draft) { draft.set_aims(aims) })
}

pub fn record(win: Win) {
  @saved.change(it => if edit it is some(draft) { draft.record(win) })
}
