// The workshop's controls, which go beside the ramp. Each sets the draft to the exact number.
import icons { Icon }
import widgets/dialog
import ./design { Piece }
import ./game
import ./limits { Span }
import ./paint/costumes { color_of }
import ./puzzle { Character }
import ./puzzles
import ./saves
import ./share { Share }
import ./workshop { Field }

pub view Workbench() {
  design = workshop.draft?.design else return

  <section class="panel workbench" aria-label="Workshop">
    <div class="actions">
      <button class="primary" on.click={if event.click_count <= 1 { game.try_draft() }}>
        "Try it"
      </button>
      <Share/>
    </div>
    <div class="controls">
      <Pieces/>
      if workshop.pieces.get(workshop.chosen) is some(piece) { <PieceSettings piece={piece}/> }
    </div>
    <div class="controls">
      <TitleField title={design.title}/>
      <Setting field={:door} span={limits.doors} number={design.layout.door}/>
      <Setting field={:gap} span={limits.gaps} number={design.layout.gap}/>
      <Setting field={:beach_balls} span={limits.floods} number={design.layout.beach_balls}/>
    </div>
    <Copier/>
  </section>
}

view Copier() {
  var picked = 0
  live originals = puzzles.all + saves.shared.map(it => it.puzzle())
  live number = if @picked < @originals.size { @picked } else { 0 }

  fn ask() {
    original = copy @originals[@number]
    question = "Replace your draft with a copy of “{original.title}”?"
    detail = "Your draft will be lost, with its aims and its win."
    if await dialog.confirm(question, detail: detail, accept: "Replace", is_destructive: true) {
      workshop.start_from(original)
    }
  }

  <div class="controls">
    <div class="setting">
      <span aria-hidden="true">"Start from"</span>
      <select aria-label="Puzzle to copy" value={@number} on.change={@picked = value}>
        for i, original in @originals key i {
          <option value={i}>
            {if i < puzzles.all.size { original.title } else { "{original.title} (shared)" }}
          </option>
        }
      </select>
      <button on.click={await ask()}>"Copy"</button>
    </div>
  </div>
  <dialog.ConfirmDialog/>
}

fn name_of(pieces: [Piece], index: Int) -> Text {
  pieces[index].who?.title else "Drum {pieces[..=index].count(piece => not piece.is_head())}"
}

view Pieces() {
  <div class="tools">
    <button aria-label="Add a head" on.click={workshop.add_head()}>
      <Icon name={icons.plus}/>"Head"
    </button>
    <button aria-label="Add a drum" on.click={workshop.add_drum()}>
      <Icon name={icons.plus}/>"Drum"
    </button>
    <button aria-label="Remove this piece" on.click={workshop.change(:remove(workshop.chosen))}>
      <Icon name={icons.trash_2}/>"Remove"
    </button>
    <button on.click={workshop.flip()}><Icon name={icons.arrow_left_right}/>"Flip"</button>
  </div>
  <div class="cast" role="group" aria-label="Piece to change">
    for i, piece in workshop.pieces key i {
      <button
        aria-pressed={i == workshop.chosen}
        style.color={if piece.who is some(who) { color_of(who) } else { "#f0dfbd" }}
        on.click={workshop.choose(i)}
      >
        {name_of(workshop.pieces, i)}
      </button>
    }
  </div>
}

// Each piece gets fields of its own, so what's being typed in one can't be handed on to the next.
view PieceSettings(piece: Piece) {
  owner = (workshop.chosen, piece.who)

  <Setting key={owner} field={:across} span={limits.across.inset(piece.radius)} number={piece.x}/>
  <Setting key={owner} field={:down} span={limits.down.inset(piece.radius)} number={piece.y}/>
  <Setting key={owner} field={:radius} span={limits.radii(piece)} number={piece.radius}/>
  if piece.who is some(who) {
    <label class="setting">
      "Character"
      <select value={who} on.change={workshop.alter(Piece { ..piece, who: value })}>
        for choice in Character.all { <option value={choice.name}>{choice.title}</option> }
      </select>
    </label>
  }
}

// A number is taken once it has been typed in full, since its first digits may break a limit.
view Setting(field: Field, span: Span, number: Int) {
  <div class="setting">
    <span aria-hidden="true">{field.label}</span>
    <input
      type="range"
      aria-label="{field.label} slider"
      min={span.low}
      max={span.high}
      value={number}
      on.keydown={if event.key.starts_with("Arrow") { event.stop_propagation() }}
      on.input={workshop.slide(field, value)}
    />
    <input
      inputmode="numeric"
      autocomplete="off"
      aria-label={field.label}
      value="{number}"
      on.change={workshop.type_in(field, value)}
    />
  </div>
}

// The field has to hold a title that's refused, or it couldn't be cleared to type another.
// Meanwhile the draft has the title that it had before the typing began.
view TitleField(title: Str) {
  var typed: Text? = none
  var before = ""

  <label class="setting">
    "Title"
    <input
      autocomplete="off"
      value={@typed else Text(title)}
      on.input={
        if @typed is none { @before = title }
        @typed = value
        workshop.change(:title(@before))
        workshop.change(:title(value))
      }
      on.keydown.enter={@typed = none}
      on.blur={@typed = none}
    />
  </label>
}
