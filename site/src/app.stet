// A jigsaw on a globe: put a planet's continents back into the landmass that they broke from.
import widgets/shortcuts
import widgets/tooltips
import ./state/commands
import ./views/notebook { Notebook }
import ./views/stage { Stage }

var keys = shortcuts.Listener()

view Page() {
  <main
    class="game"
    on.keydown={if @keys.press(event, commands.heard) is some(chosen) { commands.run(chosen) }}
  >
    <Stage/>
    <Notebook/>
    <tooltips.Tooltips/>
  </main>
}
