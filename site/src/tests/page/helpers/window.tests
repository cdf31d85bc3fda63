// Opens the page, works it and reads it. A place is in millimeters from the paper's top left
// corner.
import test_tabs { BrowserTab, TestColor, css, open_blank_tab, wait }
import ../../../rules/paper { Vector, vector }

// ## Opening

pub const canvas = css("canvas")

// The canvas is 604 by 444, which is two pixels for each millimeter, with 11 mm of bench all round.
pub fn open_first_screen(is_motion_reduced: Bool = false) -> BrowserTab {
  tab = open_blank_tab()
  tab.set_reduced_motion(is_motion_reduced)
  tab.add_gpu()
  tab.resize(868, 492)
  tab.visit("/")
  tab.set_frame_rate(30)
  tab.set_gpu_drawing(false)
  wait(100ms)
  tab
}

pub fn open_bench() -> BrowserTab {
  tab = open_first_screen()
  tab.click("Hand")
  tab
}

pub fn open_bare_bench() -> BrowserTab {
  tab = open_bench()
  tab.click("Start over")
  tab.click("New lesson")
  wait(200ms)
  tab
}

// Lets time pass without drawing, which is slow in a test, and then draws a frame.
pub fn run_for(tab: BrowserTab, time: Duration) {
  wait(time)
  tab.set_gpu_drawing(true)
  wait(34ms)
  tab.set_gpu_drawing(false)
}

// ## Looking

// Where a place on the paper is on that canvas, while the shelf is out of view.
fn pixel_of(at: Vector) -> Vector { (at + 11.0) * 2.0 }

pub fn color_of_pixel(tab: BrowserTab, pixel: Vector) -> TestColor {
  tab.color_at(canvas, pixel.x, pixel.y)
}

pub fn color_at(tab: BrowserTab, at: Vector) -> TestColor { color_of_pixel(tab, pixel_of(at)) }

// Whether a patch 6 mm across has such a color anywhere. One pixel might hit or miss a filing.
pub fn shows(tab: BrowserTab, at: Vector, is_wanted: fn(TestColor) -> Bool) -> Bool {
  for k in 0..49 {
    if is_wanted(color_at(tab, at + vector(F64(k % 7 - 3), F64(k / 7 - 3)))) { return true }
  }

  false
}

pub fn figures(tab: BrowserTab) -> List<Text> { tab.texts(css(".figures dd")) }

pub fn notices(tab: BrowserTab) -> Text { tab.texts(css(".toast")).join("|") }

pub fn hung_count(tab: BrowserTab) -> Int { tab.count(css(".shelf-buttons button")) }

pub fn asks_before_leaving(tab: BrowserTab) -> Bool {
  tab.reload()
  tab.browser_messages() == ["Leave site?"]
}

// ## Working

pub fn move_to(tab: BrowserTab, at: Vector) {
  pixel = pixel_of(at)
  tab.point_at(canvas, pixel.x, pixel.y)
}

pub fn press_at(tab: BrowserTab, at: Vector) {
  move_to(tab, at)
  tab.pointer_down()
}

pub fn touch_at(tab: BrowserTab, at: Vector, finger: Int = 1) {
  pixel = pixel_of(at)
  tab.finger_down(canvas, pixel.x, pixel.y, finger: finger)
}

pub fn drag(tab: BrowserTab, from: Vector, to: Vector) {
  press_at(tab, from)
  move_to(tab, to)
  tab.pointer_up()
}

pub const twelve_places: List<Vector> =
  List.filled_by(12, k => vector(F64(k % 6 + 1) * 40.0, if k < 6 { 30.0 } else { 170.0 }))

pub fn set_down(tab: BrowserTab, places: [Vector]) {
  tab.click("Compass")
  for at in places { drag(tab, at, at) }
}

pub fn press_keys(tab: BrowserTab, keys: Str) {
  for key in keys.words() { tab.press(key) }
}

// The keys move a tool 4 mm at a press, and it starts from the middle of the paper.
pub fn aim_by_keys(tab: BrowserTab, direction: Str, presses: Int) {
  for _ in 0..presses { tab.press("shift+{direction}") }
}

// ## Windows of other sizes

// Where the paper is in a window of any size, while the shelf is out of view.
pub data View { middle: Vector, turn: Vector, scale: F64 }

pub fn View.of(tab: BrowserTab) -> View {
  box = tab.bounding_box(canvas)
  View {
    middle: vector(box.width, box.height) / 2.0,
    turn: if box.height > box.width { vector(0.0, 1.0) } else { vector(1.0, 0.0) },
    scale: min(max(box.width, box.height) / 302.0, min(box.width, box.height) / 222.0),
  }
}

pub fn View.pixel_of(self, at: Vector) -> Vector {
  @middle + (at - paper.center).rotate(@turn) * @scale
}

pub fn View.color_at(self, tab: BrowserTab, at: Vector) -> TestColor {
  color_of_pixel(tab, @pixel_of(at))
}

// Resizes the window, and draws a frame in it.
pub fn view_in(tab: BrowserTab, window: (Int, Int)) -> View {
  tab.resize(window.0, window.1)
  run_for(tab, 0s)
  View.of(tab)
}
