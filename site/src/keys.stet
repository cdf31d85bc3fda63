// The keyboard's shortcuts, the button that lists them, and its way to the shelf.
import icons { Icon }
import math { pi }
import widgets/dialog
import widgets/shortcuts
import ./classroom { Command }
import ./hands
import ./rules/paper { Vector, vector }
import ./session

live all: List<shortcuts.Command<Command>> = [
  shortcut("t", "Tap the paper", :tap(paper.center)),
  shortcut("s", "Sprinkle the whole sheet", :sweep(:shaker)),
  shortcut("f", "Fix the whole sheet with the spray", :sweep(:spray)),
  shortcut("p", "Pour the loose filings back", :pour_back),
  shortcut("n", "Hang the print, and lay a new sheet", :new_sheet),
  shortcut("h", "Take the print home, as a picture", :take_home),
  shortcut("left", "Slide a magnet left", slide(-4.0, 0.0)),
  shortcut("right", "Slide it right", slide(4.0, 0.0)),
  shortcut("up", "Slide it up", slide(0.0, -4.0)),
  shortcut("down", "Slide it down", slide(0.0, 4.0)),
  shortcut("r", "Rotate it", :nudge(Vector.zero(), pi / 12.0)),
  shortcut("m", "Go on to the next magnet", :next_magnet),
  shortcut("shift+left", "Move the shaker, spray, lens or compass left", aim(-4.0, 0.0)),
  shortcut("shift+right", "Move it right", aim(4.0, 0.0)),
  shortcut("shift+up", "Move it up", aim(0.0, -4.0)),
  shortcut("shift+down", "Move it down", aim(0.0, 4.0)),
  shortcut("u", "Use it there", :press_tool),
  shortcut("c", "Set a compass down there", :use_compass),
  shortcut("x", "Take away the compass there", :take_away_compass),
  shortcut("d", "Trace in pencil", :trace),
]

var listener = shortcuts.Listener()

// The code of the key that's working a tool, once that has begun to repeat.
var held_key: Text? = none

fn shortcut(keys: shortcuts.Keys, label: Str, id: Command) -> shortcuts.Command<Command> {
  shortcuts.Command { id, label, keys }
}

// The arrows go by the screen, even when the bench is turned to fit it.
fn slide(x: F64, y: F64) -> Command { :nudge(session.direction_of(vector(x, y)), 0.0) }

fn aim(x: F64, y: F64) -> Command { :aim(session.direction_of(vector(x, y))) }

// A repeat isn't a fresh press, so it starts no spray on a sheet that has come to the bench since.
pub fn press(event: KeyEvent) {
  command = @listener.press(event, @all) else return
  if command is :press_tool {
    session.send(if event.repeat { :repeat_tool } else { :press_tool })
    @held_key = if event.repeat { event.code } else { none }
    lift_tool_soon()
  } else if not (event.repeat and command is :sweep(:spray)) {
    session.send(command)
  }
}

// A quick press is left to give its whole puff, since it may come and go between two steps.
pub fn release(event: KeyEvent) {
  if @held_key == event.code { session.send(:lift(hands.keyboard)) }
}

// A key that's let go in another window is never reported, so the tool stops by itself.
action lift_tool_soon() {
  restart if running

  await sleep(200ms)
  session.send(:lift(hands.keyboard))
}

pub view KeysButton() {
  var is_open = false

  <button class="ghost" on.click={@is_open = true}><Icon name={icons.keyboard}/>"Keys"</button>
  if @is_open {
    <dialog.Dialog aria-label="Keyboard shortcuts" on.close={@is_open = false}>
      <shortcuts.Sheet commands={@all}/>
      <button on.click={@is_open = false}>"Close"</button>
    </dialog.Dialog>
  }
}

// A pointer presses the prints themselves, so these show only while one has the focus.
pub view ShelfButtons() {
  <div class="shelf-buttons" role="group" aria-label="The shelf" tabindex="-1">
    "Fetch print"
    for index in 0..session.status.hung_count {
      <button
        class="small"
        aria-label="Fetch print {index + 1}"
        on.click={session.send(:fetch_print(index))}
      >
        "{index + 1}"
      </button>
    }
  </div>
}
