// A jigsaw on a globe: put a planet's continents back into the landmass that they broke from.
import widgets/shortcuts
import widgets/tooltips
import ./state/commands
import ./views/notebook { Notebook }
import ./views/stage { Stage }

var keys = shortcuts.Listener()

fn press(event: KeyEvent) {
  chosen = @keys.press(event, commands.heard) else return

  // Holding M or P down would make the page flash.
  if not (event.repeat and chosen is :switch_view | :pin) { commands.run(chosen) }
}

view Page() {
  <main class="game" on.keydown={press(event)}>
    <Stage/>
    <Notebook/>
    <tooltips.Tooltips/>
  </main>
}
