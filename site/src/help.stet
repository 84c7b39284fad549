// The instructions.
import icons { Icon }
import widgets/dialog
import widgets/shortcuts
import ./keys

pub view Help() {
  var is_open = false

  <button class="ghost" on.click={@is_open = true}>
    <Icon name={icons.circle_help}/>"How to play"
  </button>
  if @is_open {
    <dialog.Dialog aria-label="Instructions" on.close={@is_open = false}>
      <h2>"The parade is over"</h2>
      <ol>
        <li>
          <strong>"Jam the door. "</strong>
          "Drag each head's arrow, or its dashed outline, which shows where it will be when the "
          "beach balls are let go. It's a jam when resting heads touch in a chain from one "
          "striped post to the other."
        </li>
        <li>
          <strong>"Free them all. "</strong>
          "The wider a glowing line is, the more load it carries. Point the cannon so as to knock "
          "a head out of the widest line. If you miss, you can shoot at the same arch again."
        </li>
      </ol>
      <shortcuts.Sheet commands={keys.commands}/>
      <button class="primary" on.click={@is_open = false}>"Back to the ramp"</button>
    </dialog.Dialog>
  }
}
