// Trace, and the pencil that it leaves on a sheet.
import test_tabs { BrowserTab, TestColor, wait }
import ../../rules/paper { Vector, vector }
import ./helpers/colors { brightness, is_bare, is_blue_pencil, is_jade, is_red }
import ./helpers/downloaded { picture_from, places_in, saved_color }
import ./helpers/prints { beside_shelf, on_shelf, press_print }
import ./helpers/reading {
  arch_at, bar_with_letters, compasses_seen, expect_figure, letter_at, letters, penciled, points,
}
import ./helpers/window {
  aim_by_keys, color_at, drag, figures, move_to, notices, open_bare_bench, run_for, set_down, shows,
  twelve_places, view_in,
}

with test_tabs

// These are in the ink's own hue, but darker.
fn is_rose_pencil(color: TestColor) -> Bool {
  is_red(color) and color.b > color.g and color.r < 200
}

fn is_jade_pencil(color: TestColor) -> Bool { is_jade(color) and color.g < 140 }

// Reads the arch and the outline in a large window and on a phone.
fn expect_tracing(tab: BrowserTab) {
  for window in [(1100, 700), (390, 800)] {
    seen = view_in(tab, window)
    for figure in bar_with_letters(turn: seen.turn) + arch_at(60.0) {
      expect_figure(figure, at => seen.color_at(tab, at))
    }
  }
}

// Reads a magnet's letters, and those of its outline or their absence, in both sizes of window.
fn expect_lettering(tab: BrowserTab, own: [Vector], traced: [Vector], is_in_outline: Bool) {
  for window in [(1100, 700), (390, 800)] {
    seen = view_in(tab, window)
    expect own.map(at => letter_at(tab, at)) == ["N", "S"]
    for index, at in traced {
      figure = penciled(letters[index], at, turn: seen.turn)
      if is_in_outline {
        // Neither the pencil nor its pale edge is there, but only the magnet's own tint.
        shades = (figure.drawn + figure.bare).map(place => brightness(seen.color_at(tab, place)))
        expect shades.all(shade => 160 < shade < 215)
      } else {
        expect_figure(figure, place => seen.color_at(tab, place))
      }
    }
  }

  tab.resize(868, 492)
}

test "pencil in two colors outlasts its magnet, hangs on the shelf and is saved without the compasses" {
  set_time_limit(20m)
  tab = open_bare_bench()
  set_down(tab, [vector(140.0, 50.0), vector(220.0, 100.0)])
  for button in ["Rose", "Trace", "Jade", "Trace"] { tab.click(button) }
  run_for(tab, 0s)
  expect is_rose_pencil(color_at(tab, vector(270.0, 100.0)))
    and notices(tab).contains("on this sheet already")
  drag(tab, vector(140.0, 50.0), vector(140.0, 20.0))
  for button in ["Trace", "Horseshoe"] { tab.click(button) }
  run_for(tab, 2500ms)
  expect points(tab, vector(140.0, 20.0), 0.0)
    and is_rose_pencil(color_at(tab, vector(140.0, 50.0)))

  tab.click("New sheet")
  run_for(tab, 6s)
  on_line = vector(260.0, 100.0)
  expect shows(tab, on_shelf(0, on_line), is_red) and not shows(tab, beside_shelf(on_line), is_red)
  expect figures(tab) == ["300,000", "0", "0", "300,000"]
  places = [beside_shelf(vector(140.0, 20.0)), beside_shelf(vector(220.0, 100.0))]
  expect compasses_seen(tab, places) == 2

  press_print(tab, 0)
  wait(34ms)
  tab.lose_gpu(missing_for: 1s)
  picture = picture_from(tab, "Save")
  for figure in bar_with_letters() + arch_at(50.0) + arch_at(20.0) {
    expect_figure(figure, at => saved_color(picture, at))
  }

  for at in [vector(140.0, 90.0), vector(140.0, 50.0), vector(220.0, 100.0), vector(279.0, 100.0)] {
    expect is_rose_pencil(saved_color(picture, at))
  }

  // The straight line's last arrow is wide on its left.
  expect is_jade_pencil(saved_color(picture, vector(140.0, 20.0)))
  expect is_rose_pencil(saved_color(picture, vector(251.6, 101.3)))
  expect is_bare(saved_color(picture, vector(256.0, 101.3)))

  // There's no horseshoe below the bar, and no compass beside either line.
  marked = places_in(picture, color => not is_bare(color))
  expect marked.filter(at => at.y > 111.0 or (at.x > 200.0 and (at.y - 100.0).abs() > 3.0)) == []
  expect marked.filter(at => at.y < 17.0) == []
}

test "the page says why a tracing is refused" {
  set_time_limit(10m)
  tab = open_bare_bench()
  set_down(tab, twelve_places)
  for _ in 0..4 {
    tab.click("Trace")
    tab.press("right")
  }

  wait(34ms)
  expect notices(tab) == ""
  for (button, time, words) in [
    ("Compass", 0s, "a sheet holds sixty"),
    ("Repel", 0s, "still moving"),
    ("Clear the magnets", 1500ms, "no magnets"),
  ] {
    tab.click(button)
    wait(time)
    tab.click("Trace")
    wait(34ms)
    expect notices(tab).contains(words)
  }
}

test "a tracing by the keys alone can be read among filings, and over a print in the same ink" {
  set_time_limit(20m)
  tab = open_bare_bench()
  aim_by_keys(tab, "up", 10)
  tab.press("c")
  run_for(tab, 1s)
  expect points(tab, vector(140.0, 60.0), 180.0)
  for key in ["d", "x", "shift+up", "shift+up", "shift+up", "s"] { tab.press(key) }
  wait(5100ms)
  for _ in 0..3 {
    tab.press("t")
    wait(1s)
  }

  // The outline's letters show once the bar has left it.
  for _ in 0..10 { tab.press("down") }
  expect_tracing(tab)
  tab.press("f")
  wait(5100ms)
  expect figures(tab)[1] == "0"
  expect_tracing(tab)

  tab.click("Keys")
  for words in ["Set a compass down there", "Take away the compass there", "Trace in pencil"] {
    expect tab.is_visible(words)
  }
}

test "a magnet in its own outline shows one N and one S, and each has its own once they part" {
  set_time_limit(20m)
  tab = open_bare_bench()
  for (arrangement, own, traced, slide) in [
    (
      "One bar",
      [vector(154.0, 100.0), vector(126.0, 100.0)],
      [vector(167.5, 100.0), vector(112.5, 100.0)],
      vector(0.0, 40.0),
    ),
    (
      "Horseshoe",
      [vector(116.0, 123.0), vector(164.0, 123.0)],
      [vector(116.0, 107.0), vector(164.0, 107.0)],
      vector(-80.0, 0.0),
    ),
  ] {
    tab.click(arrangement)
    wait(1500ms)
    tab.click("Trace")
    expect_lettering(tab, own, traced, is_in_outline: true)
    drag(tab, own[0], own[0] + slide)
    expect_lettering(tab, own.map(at => at + slide), traced, is_in_outline: false)
    tab.click("Take home")
  }
}

test "the lens shows an outline's letter only once the magnet has left it" {
  set_time_limit(10m)
  tab = open_bare_bench()
  for button in ["Trace", "Lens"] { tab.click(button) }
  move_to(tab, vector(167.5, 100.0))
  run_for(tab, 0s)
  expect is_red(color_at(tab, vector(167.5, 100.0)))
  tab.press("down")
  run_for(tab, 0s)
  expect is_blue_pencil(color_at(tab, vector(167.5, 100.0)))
}
