// When the teacher demonstrates, and standing back.
import test_tabs { BrowserTab, css, wait }
import ../../rules/paper { vector }
import ./helpers/window { figures, move_to, open_first_screen }

with test_tabs

fn caption(tab: BrowserTab) -> Text { tab.texts(css(".caption")).join("|") }

test "the teacher goes on past a hovering pointer, and stands back at a press" {
  set_time_limit(10m)
  tab = open_first_screen()
  expect tab.has_text(css(".caption"), "Each tap frees the filings")
  move_to(tab, vector(20.0, 20.0))
  wait(6600ms)
  expect tab.has_text(css(".caption"), "tip to tail") and tab.is_visible("Let me try")

  tab.pointer_down()
  wait(70ms)
  expect tab.has_text(css(".caption"), "drag a magnet")
  tab.pointer_up()
  tab.click("Watch the teacher")
  wait(100ms)
  expect tab.has_text(css(".caption"), "Friction holds the rest")
}

test "Let me try stops the teacher's spray partway, and gives the pupil the Hand" {
  set_time_limit(10m)
  tab = open_first_screen()
  wait(25s)
  tab.click("Let me try")
  expect tab.attribute("Hand", "aria-pressed") == "true" and tab.is_visible("Watch the teacher")
  expect caption(tab)
    == "Drag a magnet, or swing it by its end. Then tap the bare paper to free the filings."

  before = figures(tab)
  expect before[1] != "0" and before[2] != "0"
  wait(6s)
  expect figures(tab) == before
}

test "a browser that asks for reduced motion gets no teacher, then or later" {
  set_time_limit(10m)
  tab = open_first_screen(is_motion_reduced: true)
  for time in [0s, 20s] {
    wait(time)
    expect tab.is_visible("Watch the teacher") and not tab.is_visible("Let me try")
    expect caption(tab)
      == "The field loops from a magnet's north pole round to its south. Tap the paper, or drag a magnet."
    expect figures(tab) == ["285,000", "15,000", "0", "300,000"]
  }
}
