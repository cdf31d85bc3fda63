// The first screen, and the page as a whole. tests/page has a file for each other subject.
import test_tabs { BrowserTab, css, open_tab, wait }
import ./rules/paper { Vector, vector }
import ./tests/page/helpers/colors { is_blue, is_iron, is_paper, is_red, is_wood }
import ./tests/page/helpers/downloaded { picture_from, places_in }
import ./tests/page/helpers/window {
  color_at, figures, open_bench, open_first_screen, run_for, shows,
}

with test_tabs

// How much the brightness goes up and down along some short lines near a place.
fn roughness(tab: BrowserTab, at: Vector, stride: Vector) -> Int {
  var total = 0
  for k in 0..100 {
    from = at + vector(F64(k % 10), F64(k / 10))
    total += (color_at(tab, from).r - color_at(tab, from + stride).r).abs()
  }

  total
}

test "the paper lies on the bench, with a magnet showing through it and filings on top" {
  set_time_limit(10m)
  tab = open_bench()
  run_for(tab, 0s)
  expect is_wood(color_at(tab, vector(-5.0, 100.0))) and shows(tab, vector(5.0, 100.0), is_paper)
  expect shows(tab, vector(165.0, 100.0), is_red) and shows(tab, vector(115.0, 100.0), is_blue)
  expect shows(tab, vector(5.0, 100.0), is_iron)
}

test "on the first screen, the whiskers are drawn along the field" {
  set_time_limit(10m)
  tab = open_bench()
  run_for(tab, 0s)
  for (at, along, across) in [
    (vector(135.0, 50.0), vector(1.0, 0.0), vector(0.0, 1.0)),
    (vector(210.0, 60.0), vector(0.5, -0.5), vector(0.5, 0.5)),
  ] {
    expect roughness(tab, at, along) * 2 < roughness(tab, at, across)
  }
}

test "README.md's first lesson gives its figures, and a rose print to take home" {
  set_time_limit(10m)
  tab = open_first_screen()
  for button in ["Start over", "New lesson"] { tab.click(button) }
  wait(200ms)
  expect figures(tab) == ["300,000", "0", "0", "300,000"]
  tab.click("Sprinkle all")
  wait(5100ms)
  expect figures(tab) == ["285,282", "14,718", "0", "300,000"]
  for _ in 0..3 {
    tab.click("Tap the paper")
    wait(1s)
  }

  for button in ["Rose", "Spray all"] { tab.click(button) }
  wait(5100ms)
  expect figures(tab) == ["285,282", "0", "14,718", "300,000"]
  expect places_in(picture_from(tab, "Take home"), is_red).size > 1000
  expect tab.downloads()[0].name == "filings-on-paper.png" and tab.is_disabled("Take home")
}

test "a browser with no GPU is told so" {
  expect open_tab("/").is_visible("This page needs a browser that has WebGPU.")
}

test "the controls fit a window of 1100 by 700, and none is cut off on a phone" {
  set_time_limit(10m)
  tab = open_bench()
  tab.resize(1100, 700)
  (first, last) = (tab.bounding_box(css("h1")), tab.bounding_box("Start over"))
  expect first.y >= 0.0 and last.y + last.height <= 700.0 - 14.0
  for window in [(1100, 700), (390, 800)] {
    tab.resize(window.0, window.1)
    for target in [
      css("aside"),
      css(".tools button", text: "Compass"),
      css(".plotting"),
      css(".clearing"),
      css(".clearing button", text: "Take home"),
    ] {
      expect not tab.overflows_horizontally(target)
    }
  }

  tab.resize(1100, 700)
  tab.click("Keys")
  (list, close) = (tab.bounding_box(css("dl.shortcuts")), tab.bounding_box("Close"))
  expect list.y >= 20.0 and close.y + close.height <= 680.0
}
