// The page.
import browser
import router
import site
import widgets/toasts
import ./device
import ./downloads
import ./inbox
import ./keys { ShelfButtons }
import ./panel { Panel }
import ./pointers
import ./session

const config = site.Config { wasm: ["site/src/engine"] }

// Starting over throws the prints away, so only the action that asks first may do it.
claim never uses session.start_over except [panel.ask_to_start_over]

// So does leaving the page.
task ask_before_leaving {
  run while session.has_prints_to_lose

  await router.ask_before_leaving("Leave the lesson? Your prints will be thrown away.")
}

// Just one action downloads pictures. It takes them in turn, and begins again if the GPU is lost.
claim never uses Files.download except [downloads.download]

// Nothing else can tell the lesson that a picture is no longer owed.
claim never uses inbox.note_download except [downloads.download]

// How far a magnet turns for each pixel that the wheel would scroll.
const wheel_radians = 0.0025

view Page() {
  <main class="dark" on.keydown={keys.press(event)} on.keyup={keys.release(event)}>
    <Panel/>
    <canvas
      class.with-hand={session.status.tool == :hand}
      class.can-grab={session.status.can_grab}
      role="img"
      aria-label="A sheet of paper on a bench, with magnets under it and iron filings on top"
      on.pointerdown={pointers.press(event)}
      on.pointermove={pointers.move(event)}
      on.pointerup={session.send(:lift(event.id))}
      on.pointercancel={session.send(:lift(event.id))}
      on.pointerleave={pointers.leave(event)}
      on.wheel.prevent={session.send(
        :turn_magnet(session.place_of(event), event.dy * wheel_radians)
      )}
      on.mount={await session.run(element)}
    ></canvas>
    if session.status.hung_count > 0 { <ShelfButtons/> }
    <p class="caption" role="status">{session.status.caption}</p>
    if session.status.has_nowhere_to_hang {
      <p class="shelf-full" role="alert">
        "The shelf is full. Press Take home to keep this print."
      </p>
    }
    <toasts.ToastList/>
    if device.has_gpu == false {
      <p class="no-gpu" role="alert">"This page needs a browser that has WebGPU."</p>
    }
  </main>
}
