// The mouse, pens and fingers on the canvas. A mouse's button may come up unheard, as it does while
// the browser asks about leaving, so it's let go at the first sign of that.
import browser
import ./session

// The mouse or pen that last pressed the canvas.
var mouse: Int? = none

pub fn press(event: PointerEvent) {
  if event.button != 0 { return }
  if not event.touch { @mouse = event.id }
  session.send(:press(event.id, session.place_of(event)))
}

pub fn move(event: PointerEvent) {
  lift_if_up(event)
  session.send(:move(event.id, session.place_of(event)))
}

pub fn leave(event: PointerEvent) {
  lift_if_up(event)
  session.send(:leave)
}

fn lift_if_up(event: PointerEvent) {
  heard = browser.event_of(event.handle)?.as<MouseEvent>() else panic("it's a pointer's event")
  if (heard.buttons & 1) == 0 { session.send(:lift(event.id)) }
}

task lift_at_blur {
  loop {
    await Window.wait_for(["blur"])
    if @mouse is some(id) { session.send(:lift(id)) }
  }
}
