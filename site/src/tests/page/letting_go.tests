// A tool that's held by the mouse or a key stops when it should.
import test_tabs { BrowserTab, css, wait }
import ../../rules/paper { vector }
import ./helpers/colors { is_blue_pencil, is_red }
import ./helpers/downloaded { expect_patch, picture_from, saved_color }
import ./helpers/prints { beside_shelf, press_print }
import ./helpers/reading { points }
import ./helpers/window { canvas, figures, move_to, open_bare_bench, open_bench, press_at, run_for }

with test_tabs

// The page hears the button go down in the middle of the canvas, and never hears it come up.
fn press_and_lose_release(tab: BrowserTab) {
  move_to(tab, vector(140.0, 100.0))
  tab.fire_event(canvas, "pointerdown")
  wait(100ms)
}

fn keep_repeating(tab: BrowserTab, key: Str, time: Duration) {
  for _ in 0..time.ms() / 100 {
    tab.key_repeat(key)
    wait(100ms)
  }
}

// One traced print hangs, and the sheet on the bench is sprinkled all over.
fn open_with_hung_outline() -> BrowserTab {
  tab = open_bench()
  for button in ["Trace", "New sheet", "Rose"] { tab.click(button) }
  wait(1s)
  tab
}

// Leaves the Spray over fresh filings, near where Spray all begins.
fn sprinkle_under_spray(tab: BrowserTab) {
  tab.click("Shaker")
  press_at(tab, vector(50.0, 20.0))
  wait(34ms)
  tab.pointer_up()
  tab.click("Rose")
}

test "once the mouse is seen with its button up, no tool works and nothing follows it" {
  set_time_limit(20m)
  is_by_way_of_panel = each(false, true)
  tab = open_bench()

  // The Hand takes the bar, and the second time the compass that then lies over it.
  for tool in ["Rose", "Shaker", "Hand", "Compass", "Hand"] {
    tab.click(tool)
    press_and_lose_release(tab)
    before = figures(tab)
    if is_by_way_of_panel { tab.hover(css("h1")) } else { move_to(tab, vector(250.0, 60.0)) }
    wait(100ms)
    move_to(tab, vector(250.0, 40.0))
    wait(100ms)
    expect figures(tab) == before and tab.attribute("One bar", "aria-pressed") == "true"
  }

  run_for(tab, 1s)
  expect points(tab, paper.center, 180.0)
  before = figures(tab)
  tab.click("Rose")
  press_at(tab, vector(250.0, 60.0))
  wait(100ms)
  expect figures(tab)[2] != before[2]
}

test "a spray that's held with U leaves a fetched print alone, until U is pressed afresh" {
  set_time_limit(20m)
  tab = open_with_hung_outline()
  move_to(tab, beside_shelf(vector(60.0, 60.0)))
  tab.key_down("u")
  keep_repeating(tab, "u", 300ms)
  sprayed = figures(tab)[2]
  press_print(tab, 0)
  keep_repeating(tab, "u", 1s)
  move_to(tab, beside_shelf(vector(220.0, 60.0)))
  keep_repeating(tab, "u", 1s)
  expect sprayed != "0" and figures(tab)[2] == sprayed

  tab.key_up("u")
  tab.press("u")
  wait(300ms)
  picture = picture_from(tab, "Save")
  expect is_blue_pencil(saved_color(picture, vector(140.0, 90.0)))
  expect_patch(picture, vector(220.0, 60.0), is_red)
}

test "no key that's held down sprays the next sheet, however that comes to the bench" {
  set_time_limit(20m)
  key = each("u", "f")
  tab = open_with_hung_outline()
  changes: List<List<Text>> = [
    ["Fetch print 1"],
    ["New sheet"],
    ["Take home"],
    ["Watch the teacher"],
    ["Start over", "New lesson"],
  ]
  for buttons in changes {
    before = figures(tab)[2]
    sprinkle_under_spray(tab)
    tab.key_down(key)
    keep_repeating(tab, key, 300ms)
    expect figures(tab)[2] != before
    for button in buttons { tab.press_in(button, "enter") }
    wait(34ms)

    before_next = figures(tab)[2]
    sprinkle_under_spray(tab)
    keep_repeating(tab, key, 300ms)
    expect figures(tab)[2] == before_next
    tab.key_up(key)
  }
}

test "a Shaker that's held with U carries on over the next sheet, and any tool stops as U comes up" {
  set_time_limit(20m)
  tab = open_bare_bench()
  for tool in ["Shaker", "Rose"] {
    tab.click(tool)
    tab.key_down("u")
    keep_repeating(tab, "u", 100ms)
    if tool == "Shaker" {
      for button in ["Trace", "New sheet"] { tab.click(button) }

      // A key waits this long before it begins to repeat.
      wait(500ms)
      paused = figures(tab)
      keep_repeating(tab, "u", 300ms)
      expect figures(tab) != paused
    }

    tab.key_up("u")
    before = figures(tab)
    wait(300ms)
    expect figures(tab) == before
  }
}
