// Makes prints, and finds them on the bench and the shelf.
import test_tabs { BrowserTab, wait }
import ../../../rules/paper { Vector, vector }
import ./colors { is_inked }
import ./window { figures, open_bare_bench, press_at, shows, touch_at }

// With the shelf in view, the picture is 263 mm high and not 222. This gives the place in the
// usual picture at which a place on the bench then appears.
pub fn beside_shelf(at: Vector) -> Vector {
  vector(140.0 + (at.x - 140.0) * 222.0 / 263.0, (at.y + 11.0) * 222.0 / 263.0 - 11.0)
}

// Where a place on a hung print appears, while five or fewer hang.
pub fn on_shelf(index: Int, at: Vector) -> Vector {
  beside_shelf(vector(F64(index) * 57.4, 207.0) + at * 0.18)
}

pub fn press_print(tab: BrowserTab, index: Int) {
  press_at(tab, on_shelf(index, paper.center))
  tab.pointer_up()
}

// Sprinkles filings on one place, and sprays them.
pub fn print_spot(tab: BrowserTab, ink: Str, at: Vector, time: Duration) {
  for tool in ["Shaker", ink] {
    tab.click(tool)
    press_at(tab, at)
    wait(time)
    tab.pointer_up()
  }

  tab.click("Hand")
}

// Each ink has a place of its own on the sheet, so a print's picture tells which print it is.
pub const spots: [(Str, Vector)] = [
  ("Rose", vector(85.0, 78.0)),
  ("Jade", vector(195.0, 78.0)),
  ("Violet", vector(85.0, 122.0)),
  ("Saffron", vector(195.0, 122.0)),
]

pub fn spots_seen(tab: BrowserTab, place_of: fn(Vector) -> Vector) -> Text {
  var seen = ""
  for (ink, at) in spots {
    if shows(tab, place_of(at), is_inked) { seen.add(ink) }
  }

  seen
}

// The spots that show on the bench, and then in each of the first four places on the shelf.
pub fn prints_seen(tab: BrowserTab) -> List<Text> {
  var seen: List<Text> = [spots_seen(tab, beside_shelf)]
  for index in 0..4 { seen.push(spots_seen(tab, at => on_shelf(index, at))) }
  seen
}

// Makes a rose print with more marks than are drawn again in this many frames, and a jade top
// layer.
pub fn print_thickly(tab: BrowserTab, frames: Int) {
  for finger in 1..=10 {
    tab.click(if finger < 10 { "Shaker" } else { "Rose" })
    touch_at(tab, vector(85.0, 78.0), finger: finger)
  }

  wait(100ms + 1700ms * frames)
  for finger in 1..=10 { tab.finger_up(finger: finger) }
  expect (figures(tab)[2].replace(",", "").to_int() else 0) > 32_000 * frames
  print_spot(tab, "Jade", vector(195.0, 78.0), 300ms)
}

// A test's tab draws three frames after each step, so it takes a very thick print to keep a picture
// waiting. This one isn't whole until more than this many frames after it's fetched.
pub fn fetch_thick_print(frames: Int) -> BrowserTab {
  tab = open_bare_bench()
  print_thickly(tab, frames)
  tab.click("New sheet")
  tab.set_gpu_drawing(true)
  tab.press_in("Fetch print 1", "enter")
  tab
}
