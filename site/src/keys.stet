// The keyboard's shortcuts, and the button that lists them.
import icons { Icon }
import math { pi }
import widgets/dialog
import widgets/shortcuts
import ./classroom { Command }
import ./rules/paper { Vector, vector }
import ./session

live all: List<shortcuts.Command<Command>> = [
  shortcut("t", "Tap the paper", :tap(paper.center)),
  shortcut("s", "Sprinkle the whole sheet", :sweep(:shaker)),
  shortcut("f", "Fix the whole sheet with the spray", :sweep(:spray)),
  shortcut("p", "Pour the loose filings back", :pour_back),
  shortcut("n", "Hang the print, and lay a new sheet", :new_sheet),
  shortcut("left", "Slide a magnet left", slide(-4.0, 0.0)),
  shortcut("right", "Slide it right", slide(4.0, 0.0)),
  shortcut("up", "Slide it up", slide(0.0, -4.0)),
  shortcut("down", "Slide it down", slide(0.0, 4.0)),
  shortcut("r", "Rotate it", :nudge(Vector.zero(), pi / 12.0)),
  shortcut("m", "Go on to the next magnet", :next_magnet),
]

var listener = shortcuts.Listener()

fn shortcut(keys: shortcuts.Keys, label: Str, id: Command) -> shortcuts.Command<Command> {
  shortcuts.Command { id, label, keys }
}

// The arrows go by the screen, even when the bench is turned to fit it.
fn slide(x: F64, y: F64) -> Command { :nudge(session.direction_of(vector(x, y)), 0.0) }

pub fn press(event: KeyEvent) {
  if @listener.press(event, @all) is some(command) { session.send(command) }
}

pub view KeysButton() {
  var is_open = false

  <button class="ghost" on.click={@is_open = true}><Icon name={icons.keyboard}/>"Keys"</button>
  if @is_open {
    <dialog.Dialog aria-label="Keyboard shortcuts" on.close={@is_open = false}>
      <shortcuts.Sheet commands={@all}/>
      <button on.click={@is_open = false}>"Close"</button>
    </dialog.Dialog>
  }
}
