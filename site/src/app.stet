// A puzzle in which carnival heads are wedged into an arch, and then freed with one shot.
import ./picker { Picker }
import ./panel { Panel }
import ./stage { Stage }

view Page() {
  <main class="game dark">
    <h1>"Heads " <small>"in the"</small> " Doorway"</h1>
    <Picker/>
    <Stage/>
    <Panel/>
  </main>
}
