// The instructions.
import icons { Icon }
import widgets/dialog
import widgets/shortcuts
import ./keys

pub view Help() {
  var is_open = false

  <button class="ghost" on.click={@is_open = true}>
    <Icon name={icons.circle_help}/>"How to play"
  </button>
  if @is_open {
    <dialog.Dialog aria-label="Instructions" on.close={@is_open = false}>
      // Otherwise the focus would go to the button, and scroll these past the reader.
      <h2 tabindex="-1" autofocus>"The parade is over"</h2>
      <ol>
        <li>
          <strong>"Jam the door. "</strong>
          "Drag each head's arrow, or its dashed outline, which shows where it will be when the "
          "beach balls are let go. It's a jam when resting heads touch in a chain from one "
          "striped post to the other."
        </li>
        <li>
          <strong>"Free them all. "</strong>
          "The wider a glowing line is, the more load it carries. Point the cannon so as to knock "
          "a head out of the widest line. If you miss, you can shoot at the same arch again."
        </li>
      </ol>
      <shortcuts.Sheet commands={keys.play_commands}/>
      <h2>"The workshop"</h2>
      <ol>
        <li>
          <strong>"Make a puzzle. "</strong>
          "Your one draft begins as a copy of the open puzzle, and this browser keeps it. Drag its "
          "heads and drums about inside the dashed line, or set any number exactly. If a change "
          "would break a limit, you're told which."
        </li>
        <li>
          <strong>"Try it. "</strong>
          "It plays like any puzzle, but earns no stars, and has hints only at a jam. Edit goes back "
          "at any time, and each head keeps its aim."
        </li>
        <li>
          <strong>"Share it. "</strong>
          "Win with a roll and a shot that take two minutes at most, and Share gives you a link. "
          "After any change but a new title or a flip, you have to win again."
        </li>
        <li>
          <strong>"Flip it. "</strong>
          "Flip mirrors your draft left to right, with its aims and your last win, so you can share "
          "it from the other side too. The page checks that win first, since the beach balls fall a "
          "little differently there. If it no longer works, win again or flip back."
        </li>
        <li>
          <strong>"Open a friend's link. "</strong>
          "The page checks that it can be won, and lists it after the eight, with stars of its own. "
          "Its hints are its maker's aims. If you remove it, its link brings it back as it was."
        </li>
      </ol>
      <shortcuts.Sheet commands={keys.workshop_commands}/>
      <button class="primary" on.click={@is_open = false}>"Back to the ramp"</button>
    </dialog.Dialog>
  }
}
