// The first screen, and the page as a whole. tests/page has a file for each other subject.
import test_tabs { BrowserTab, css, open_tab, wait }
import ./rules/paper { Vector, vector }
import ./tests/page/helpers/colors { is_blue, is_iron, is_jade, is_paper, is_red, is_wood }
import ./tests/page/helpers/prints { beside_shelf, press_print, print_spot, prints_seen }
import ./tests/page/helpers/window {
  color_at, figures, move_to, open_bare_bench, open_bench, press_at, run_for, shows, touch_at,
}

with test_tabs

test "the paper lies on the bench, with a magnet showing through it and filings on top" {
  set_time_limit(10m)
  tab = open_bench()
  run_for(tab, 0s)
  expect is_wood(color_at(tab, vector(-5.0, 100.0))) and shows(tab, vector(5.0, 100.0), is_paper)
  expect shows(tab, vector(165.0, 100.0), is_red) and shows(tab, vector(115.0, 100.0), is_blue)
  expect shows(tab, vector(5.0, 100.0), is_iron)
}

test "a browser with no GPU is told so" {
  expect open_tab("/").is_visible("This page needs a browser that has WebGPU.")
}

test "a print is still there after the GPU goes and comes back behind a hidden tab" {
  set_time_limit(10m)
  tab = open_bare_bench()
  print_spot(tab, "Jade", vector(95.0, 120.0), 300ms)
  tab.hide()
  tab.lose_gpu(missing_for: 1s)
  wait(5s)
  tab.show()
  run_for(tab, 100ms)
  expect shows(tab, vector(95.0, 120.0), is_jade)
}

test "the lesson goes on as it was, however much of the GPU's absence the tab is hidden for" {
  set_time_limit(20m)
  tab = open_bare_bench()
  print_spot(tab, "Rose", vector(85.0, 78.0), 300ms)
  tab.click("New sheet")
  wait(1s)
  print_spot(tab, "Jade", beside_shelf(vector(195.0, 78.0)), 300ms)
  before = figures(tab)
  for is_hidden_at_loss in [false, true] {
    for is_hidden_at_return in [false, true] {
      if is_hidden_at_loss { tab.hide() }
      tab.lose_gpu(missing_for: 1s)
      wait(500ms)
      if is_hidden_at_return { tab.hide() } else { tab.show() }
      wait(2s)
      tab.show()
      run_for(tab, 100ms)
      expect prints_seen(tab) == ["Jade", "Rose", "", "", ""] and figures(tab) == before
    }
  }

  press_print(tab, 0)
  run_for(tab, 0s)
  expect prints_seen(tab) == ["Rose", "Jade", "", "", ""]
}

test "a shaker that's let go while the GPU is away has stopped when it's back" {
  set_time_limit(10m)
  tab = open_bare_bench()
  tab.click("Shaker")
  touch_at(tab, vector(85.0, 78.0))
  wait(100ms)
  tab.lose_gpu(missing_for: 1s)
  wait(100ms)
  tab.finger_up()
  before = figures(tab)
  wait(3s)
  expect figures(tab) == before
}

test "whatever four fingers hold when the GPU goes, it's put down once they've let go" {
  set_time_limit(10m)
  tab = open_bare_bench()
  holds = [
    ("Hand", vector(140.0, 100.0)),
    ("Shaker", vector(30.0, 60.0)),
    ("Spray", vector(200.0, 180.0)),
    ("Lens", vector(220.0, 50.0)),
  ]
  for index, (tool, at) in holds {
    tab.click(tool)
    touch_at(tab, at, finger: index + 1)
  }

  tab.click("Hand")
  run_for(tab, 0s)
  expect tools_seen(tab) == ["shaker", "spray", "lens"]
  tab.lose_gpu(missing_for: 1s)
  wait(100ms)
  for index, _ in holds { tab.finger_up(finger: index + 1) }
  wait(3s)

  press_at(tab, vector(140.0, 100.0))
  move_to(tab, vector(25.0, 160.0))
  run_for(tab, 0s)
  expect tools_seen(tab) == [] and is_blue(color_at(tab, vector(-7.0, 160.0)))
}

// Which of the tools that those fingers hold cover the paper: the jar, the can and the lens's rim.
fn tools_seen(tab: BrowserTab) -> List<Text> {
  places: List<(Text, Vector)> = [
    ("shaker", vector(60.0, 32.0)), ("spray", vector(242.0, 143.0)), ("lens", vector(252.0, 18.0)),
  ]
  places.filter(((_, at)) => not is_paper(color_at(tab, at))).map(place => place.0)
}

// How much the brightness goes up and down along some short lines near a place.
fn roughness(tab: BrowserTab, at: Vector, stride: Vector) -> Int {
  var total = 0
  for k in 0..100 {
    from = at + vector(F64(k % 10), F64(k / 10))
    total += (color_at(tab, from).r - color_at(tab, from + stride).r).abs()
  }

  total
}

test "on the first screen, the whiskers are drawn along the field" {
  set_time_limit(10m)
  tab = open_bench()
  run_for(tab, 0s)
  for (at, along, across) in [
    (vector(135.0, 50.0), vector(1.0, 0.0), vector(0.0, 1.0)),
    (vector(210.0, 60.0), vector(0.5, -0.5), vector(0.5, 0.5)),
  ] {
    expect roughness(tab, at, along) * 2 < roughness(tab, at, across)
  }
}

test "the controls fit a window of 1100 by 700, and none is cut off on a phone" {
  set_time_limit(10m)
  tab = open_bench()
  tab.resize(1100, 700)
  (first, last) = (tab.bounding_box(css("h1")), tab.bounding_box("Start over"))
  expect first.y >= 0.0 and last.y + last.height <= 700.0 - 14.0
  for window in [(1100, 700), (390, 800)] {
    tab.resize(window.0, window.1)
    for target in [
      css("aside"),
      css(".tools button", text: "Compass"),
      css(".plotting"),
      css(".clearing"),
      css(".clearing button", text: "Take home"),
    ] {
      expect not tab.overflows_horizontally(target)
    }
  }

  tab.resize(1100, 700)
  tab.click("Keys")
  (list, close) = (tab.bounding_box(css("dl.shortcuts")), tab.bounding_box("Close"))
  expect list.y >= 20.0 and close.y + close.height <= 680.0
}
