// Moving and adding magnets, and reading their letters.
import test_tabs { BrowserTab, css, wait }
import ../../rules/paper { Vector, vector }
import ../../rules/print { Ink }
import ./helpers/colors { brightness, is_blue, is_iron, is_paper, is_red, is_wood }
import ./helpers/prints { print_spot }
import ./helpers/reading { letter_at }
import ./helpers/window {
  canvas, color_at, drag, move_to, open_bare_bench, open_bench, press_at, run_for, shows,
}

with test_tabs

test "a magnet can be dragged until it sticks out on the bench, and turned by the wheel" {
  set_time_limit(10m)
  tab = open_bench()
  press_at(tab, vector(140.0, 100.0))
  move_to(tab, vector(25.0, 40.0))
  tab.pointer_up()
  run_for(tab, 0s)
  expect is_blue(color_at(tab, vector(-7.0, 40.0))) and shows(tab, vector(50.0, 37.0), is_red)
  expect not shows(tab, vector(165.0, 100.0), is_red)

  tab.scroll_by(canvas, 0.0, 1257.0)
  run_for(tab, 0s)
  expect is_red(color_at(tab, vector(-7.0, 40.0)))
}

test "the horseshoe glides in with its poles upward, and the caption explains it" {
  set_time_limit(10m)
  tab = open_bench()
  tab.click("Horseshoe")
  run_for(tab, 1500ms)
  expect shows(tab, vector(116.0, 108.0), is_red) and shows(tab, vector(164.0, 108.0), is_blue)
  expect shows(tab, vector(140.0, 120.0), is_paper) and shows(tab, vector(130.0, 150.0), is_red)
  expect tab.has_text(css(".caption"), "Between a horseshoe's poles")
}

test "the buttons add bars until there are six, and work again once one is dragged off the paper" {
  set_time_limit(10m)
  tab = open_bare_bench()
  adders = ["Add a bar", "Add a horseshoe"]
  for at in [
    vector(55.0, 42.0), vector(225.0, 42.0), vector(55.0, 158.0), vector(225.0, 158.0),
    vector(140.0, 42.0),
  ] {
    expect adders.all(button => tab.is_enabled(button))
    tab.click("Add a bar")
    run_for(tab, 0s)
    expect [14.0, -14.0].map(x => letter_at(tab, at + vector(x, 0.0))) == ["N", "S"]
  }

  expect adders.all(button => tab.is_disabled(button))
  drag(tab, vector(55.0, 42.0), vector(-8.0, 42.0))
  run_for(tab, 0s)
  expect is_wood(color_at(tab, vector(-8.0, 42.0))) and is_paper(color_at(tab, vector(80.0, 42.0)))
  expect adders.all(button => tab.is_enabled(button))
}

// ## Letters

// Reads a magnet's letters in a large window and on a phone.
fn expect_letters(tab: BrowserTab, north: Vector, south: Vector) {
  for window in [(1100, 700), (390, 800)] {
    tab.resize(window.0, window.1)
    run_for(tab, 0s)
    expect [letter_at(tab, north), letter_at(tab, south)] == ["N", "S"]
  }

  tab.resize(868, 492)
  run_for(tab, 0s)
}

test "the bar's letters can be read on the first screen" {
  set_time_limit(10m)
  tab = open_bench()
  expect_letters(tab, vector(154.0, 100.0), vector(126.0, 100.0))
  for x in [104.0, 113.0, 167.0, 176.0] { expect shows(tab, vector(x, 100.0), is_iron) }
}

test "the horseshoe's letters can be read through a rose print and a full sprinkling" {
  set_time_limit(10m)
  tab = open_bench()
  for step in [
    ("Repel", 1500ms), ("Tap the paper", 1s), ("Rose", 0s), ("Hand", 0s), ("Spray all", 5100ms),
    ("Horseshoe", 1500ms), ("Sprinkle all", 5100ms), ("Tap the paper", 1s), ("Tap the paper", 1s),
  ] {
    tab.click(step.0)
    wait(step.1)
  }

  expect_letters(tab, vector(116.0, 123.0), vector(164.0, 123.0))

  // The tufts still show, and the rest of the magnet is a pale shape with filings on top.
  expect shows(tab, vector(116.0, 90.0), is_iron) and shows(tab, vector(164.0, 90.0), is_iron)
  expect shows(tab, vector(150.0, 150.0), color => is_blue(color) and brightness(color) > 170)
  expect shows(tab, vector(150.0, 150.0), is_iron)
}

test "no depth of ink or of filings buries either magnet's letters" {
  set_time_limit(40m)
  (arrangement, north, south) = each(
    ("One bar", vector(154.0, 100.0), vector(126.0, 100.0)),
    ("Horseshoe", vector(116.0, 123.0), vector(164.0, 123.0)),
  )
  tab = open_bare_bench()
  tab.click(arrangement)
  wait(1500ms)

  // Each layer is about three times as thick as a full sprinkling.
  for ink in Ink.all {
    for at in [north, south] { print_spot(tab, ink.label, at, 300ms) }
    expect_letters(tab, north, south)
  }

  tab.click("Shaker")
  for at in [north, south] {
    press_at(tab, at)
    wait(1s)
    tab.pointer_up()
  }

  tab.click("Hand")
  expect_letters(tab, north, south)
}
