// A puzzle in which carnival heads are wedged into an arch, and then freed with one shot.
import ./game
import ./help { Help }
import ./keys
import ./opening { Opening }
import ./panel { Panel }
import ./picker { Picker }
import ./refusal { Refusal }
import ./sound { SoundButton }
import ./stage { Stage }
import ./workbench { Workbench }

view Page() {
  <main class="game dark" on.keydown={keys.press(event)}>
    <h1>"Heads " <small>"in the"</small> " Doorway"</h1>
    <Picker/>
    <Stage/>
    if game.is_editing { <Workbench/> } else { <Panel/> }
    <footer><Help/><SoundButton/></footer>
    <Refusal is_editing={game.is_editing}/>
    <Opening/>
  </main>
}
