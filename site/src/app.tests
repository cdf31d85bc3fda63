// The first screen, and the page as a whole. tests/page has a file for each other subject.
import test_tabs { BrowserTab, css, open_tab, wait }
import ./rules/paper { Vector, vector }
import ./tests/page/helpers/colors {
  is_blue, is_blue_pencil, is_iron, is_jade, is_paper, is_red, is_wood,
}
import ./tests/page/helpers/downloaded { expect_patch, picture_from, saved_color }
import ./tests/page/helpers/prints { beside_shelf, press_print, print_spot, prints_seen }
import ./tests/page/helpers/reading { points }
import ./tests/page/helpers/window {
  canvas, color_at, figures, move_to, open_bare_bench, open_bench, press_at, run_for, shows,
  touch_at,
}

with test_tabs

test "the paper lies on the bench, with a magnet showing through it and filings on top" {
  set_time_limit(10m)
  tab = open_bench()
  run_for(tab, 0s)
  expect is_wood(color_at(tab, vector(-5.0, 100.0))) and shows(tab, vector(5.0, 100.0), is_paper)
  expect shows(tab, vector(165.0, 100.0), is_red) and shows(tab, vector(115.0, 100.0), is_blue)
  expect shows(tab, vector(5.0, 100.0), is_iron)
}

test "a browser with no GPU is told so" {
  expect open_tab("/").is_visible("This page needs a browser that has WebGPU.")
}

test "a print is still there after the GPU goes and comes back behind a hidden tab" {
  set_time_limit(10m)
  tab = open_bare_bench()
  print_spot(tab, "Jade", vector(95.0, 120.0), 300ms)
  tab.hide()
  tab.lose_gpu(missing_for: 1s)
  wait(5s)
  tab.show()
  run_for(tab, 100ms)
  expect shows(tab, vector(95.0, 120.0), is_jade)
}

test "the lesson goes on as it was, however much of the GPU's absence the tab is hidden for" {
  set_time_limit(20m)
  tab = open_bare_bench()
  print_spot(tab, "Rose", vector(85.0, 78.0), 300ms)
  tab.click("New sheet")
  wait(1s)
  print_spot(tab, "Jade", beside_shelf(vector(195.0, 78.0)), 300ms)
  before = figures(tab)
  for is_hidden_at_loss in [false, true] {
    for is_hidden_at_return in [false, true] {
      if is_hidden_at_loss { tab.hide() }
      tab.lose_gpu(missing_for: 1s)
      wait(500ms)
      if is_hidden_at_return { tab.hide() } else { tab.show() }
      wait(2s)
      tab.show()
      run_for(tab, 100ms)
      expect prints_seen(tab) == ["Jade", "Rose", "", "", ""] and figures(tab) == before
    }
  }

  press_print(tab, 0)
  run_for(tab, 0s)
  expect prints_seen(tab) == ["Rose", "Jade", "", "", ""]
}

test "a shaker that's let go while the GPU is away has stopped when it's back" {
  set_time_limit(10m)
  tab = open_bare_bench()
  tab.click("Shaker")
  touch_at(tab, vector(85.0, 78.0))
  wait(100ms)
  tab.lose_gpu(missing_for: 1s)
  wait(100ms)
  tab.finger_up()
  before = figures(tab)
  wait(3s)
  expect figures(tab) == before
}

test "whatever four fingers hold when the GPU goes, it's put down once they've let go" {
  set_time_limit(10m)
  tab = open_bare_bench()
  holds = [
    ("Hand", vector(140.0, 100.0)),
    ("Shaker", vector(30.0, 60.0)),
    ("Spray", vector(200.0, 180.0)),
    ("Lens", vector(220.0, 50.0)),
  ]
  for index, (tool, at) in holds {
    tab.click(tool)
    touch_at(tab, at, finger: index + 1)
  }

  tab.click("Hand")
  run_for(tab, 0s)
  expect tools_seen(tab) == ["shaker", "spray", "lens"]
  tab.lose_gpu(missing_for: 1s)
  wait(100ms)
  for index, _ in holds { tab.finger_up(finger: index + 1) }
  wait(3s)

  press_at(tab, vector(140.0, 100.0))
  move_to(tab, vector(25.0, 160.0))
  run_for(tab, 0s)
  expect tools_seen(tab) == [] and is_blue(color_at(tab, vector(-7.0, 160.0)))
}

// Which of the tools that those fingers hold cover the paper: the jar, the can and the lens's rim.
fn tools_seen(tab: BrowserTab) -> List<Text> {
  places: List<(Text, Vector)> = [
    ("shaker", vector(60.0, 32.0)), ("spray", vector(242.0, 143.0)), ("lens", vector(252.0, 18.0)),
  ]
  places.filter(((_, at)) => not is_paper(color_at(tab, at))).map(place => place.0)
}

// How much the brightness goes up and down along some short lines near a place.
fn roughness(tab: BrowserTab, at: Vector, stride: Vector) -> Int {
  var total = 0
  for k in 0..100 {
    from = at + vector(F64(k % 10), F64(k / 10))
    total += (color_at(tab, from).r - color_at(tab, from + stride).r).abs()
  }

  total
}

test "on the first screen, the whiskers are drawn along the field" {
  set_time_limit(10m)
  tab = open_bench()
  run_for(tab, 0s)
  for (at, along, across) in [
    (vector(135.0, 50.0), vector(1.0, 0.0), vector(0.0, 1.0)),
    (vector(210.0, 60.0), vector(0.5, -0.5), vector(0.5, 0.5)),
  ] {
    expect roughness(tab, at, along) * 2 < roughness(tab, at, across)
  }
}

test "the controls fit a window of 1100 by 700, and none is cut off on a phone" {
  set_time_limit(10m)
  tab = open_bench()
  tab.resize(1100, 700)
  (first, last) = (tab.bounding_box(css("h1")), tab.bounding_box("Start over"))
  expect first.y >= 0.0 and last.y + last.height <= 700.0 - 14.0
  for window in [(1100, 700), (390, 800)] {
    tab.resize(window.0, window.1)
    for target in [
      css("aside"),
      css(".tools button", text: "Compass"),
      css(".plotting"),
      css(".clearing"),
      css(".clearing button", text: "Take home"),
    ] {
      expect not tab.overflows_horizontally(target)
    }
  }

  tab.resize(1100, 700)
  tab.click("Keys")
  (list, close) = (tab.bounding_box(css("dl.shortcuts")), tab.bounding_box("Close"))
  expect list.y >= 20.0 and close.y + close.height <= 680.0
}

// The page hears the button go down in the middle of the canvas, and never hears it come up.
fn press_and_lose_release(tab: BrowserTab) {
  move_to(tab, vector(140.0, 100.0))
  tab.fire_event(canvas, "pointerdown")
  wait(100ms)
}

test "once the mouse is seen with its button up, no tool works and nothing follows it" {
  set_time_limit(20m)
  is_by_way_of_panel = each(false, true)
  tab = open_bench()

  // The Hand takes the bar, and the second time the compass that then lies over it.
  for tool in ["Rose", "Shaker", "Hand", "Compass", "Hand"] {
    tab.click(tool)
    press_and_lose_release(tab)
    before = figures(tab)
    if is_by_way_of_panel { tab.hover(css("h1")) } else { move_to(tab, vector(250.0, 60.0)) }
    wait(100ms)
    move_to(tab, vector(250.0, 40.0))
    wait(100ms)
    expect figures(tab) == before and tab.attribute("One bar", "aria-pressed") == "true"
  }

  run_for(tab, 1s)
  expect points(tab, paper.center, 180.0)
  before = figures(tab)
  tab.click("Rose")
  press_at(tab, vector(250.0, 60.0))
  wait(100ms)
  expect figures(tab)[2] != before[2]
}

fn keep_repeating(tab: BrowserTab, key: Str, time: Duration) {
  for _ in 0..time.ms() / 100 {
    tab.key_repeat(key)
    wait(100ms)
  }
}

// One traced print hangs, and the sheet on the bench is sprinkled all over.
fn open_with_hung_outline() -> BrowserTab {
  tab = open_bench()
  for button in ["Trace", "New sheet", "Rose"] { tab.click(button) }
  wait(1s)
  tab
}

test "a spray that's held with U leaves a fetched print alone, until U is pressed afresh" {
  set_time_limit(20m)
  tab = open_with_hung_outline()
  move_to(tab, beside_shelf(vector(60.0, 60.0)))
  tab.key_down("u")
  keep_repeating(tab, "u", 300ms)
  sprayed = figures(tab)[2]
  press_print(tab, 0)
  keep_repeating(tab, "u", 1s)
  move_to(tab, beside_shelf(vector(220.0, 60.0)))
  keep_repeating(tab, "u", 1s)
  expect sprayed != "0" and figures(tab)[2] == sprayed

  tab.key_up("u")
  tab.press("u")
  wait(300ms)
  picture = picture_from(tab, "Save")
  expect is_blue_pencil(saved_color(picture, vector(140.0, 90.0)))
  expect_patch(picture, vector(220.0, 60.0), is_red)
}

test "no key that's held down sprays the next sheet, however that comes to the bench" {
  set_time_limit(20m)
  key = each("u", "f")
  tab = open_with_hung_outline()
  changes: List<List<Text>> = [
    ["Fetch print 1"],
    ["New sheet"],
    ["Take home"],
    ["Watch the teacher"],
    ["Start over", "New lesson"],
  ]
  for buttons in changes {
    before = figures(tab)[2]
    sprinkle_under_spray(tab)
    tab.key_down(key)
    keep_repeating(tab, key, 300ms)
    expect figures(tab)[2] != before
    for button in buttons { tab.press_in(button, "enter") }
    wait(34ms)

    before_next = figures(tab)[2]
    sprinkle_under_spray(tab)
    keep_repeating(tab, key, 300ms)
    expect figures(tab)[2] == before_next
    tab.key_up(key)
  }
}

// Leaves the Spray over fresh filings, near where Spray all begins.
fn sprinkle_under_spray(tab: BrowserTab) {
  tab.click("Shaker")
  press_at(tab, vector(50.0, 20.0))
  wait(34ms)
  tab.pointer_up()
  tab.click("Rose")
}

test "a Shaker that's held with U carries on over the next sheet, and any tool stops as U comes up" {
  set_time_limit(20m)
  tab = open_bare_bench()
  for tool in ["Shaker", "Rose"] {
    tab.click(tool)
    tab.key_down("u")
    keep_repeating(tab, "u", 100ms)
    if tool == "Shaker" {
      for button in ["Trace", "New sheet"] { tab.click(button) }

      // A key waits this long before it begins to repeat.
      wait(500ms)
      paused = figures(tab)
      keep_repeating(tab, "u", 300ms)
      expect figures(tab) != paused
    }

    tab.key_up("u")
    before = figures(tab)
    wait(300ms)
    expect figures(tab) == before
  }
}
