// The compasses and their needles.
import test_tabs { BrowserTab, css, wait }
import ../../rules/paper { Vector, vector }
import ./helpers/colors { is_paper }
import ./helpers/reading { compasses_seen, points }
import ./helpers/window { color_at, notices, open_bare_bench, run_for, set_down, twelve_places }

with test_tabs

fn has_no_direction(tab: BrowserTab, middle: Vector) -> Bool {
  face = List.filled_by(24, k => color_at(tab, middle + paper.direction(F64(k)) * 4.5))
  face.all(color => color.r == color.b and 140 < color.r < 180)
}

test "compasses show which way the field runs, follow the bar round, and go gray without it" {
  set_time_limit(10m)
  needles = [
    (vector(140.0, 50.0), 180.0), (vector(220.0, 100.0), 0.0), (vector(60.0, 100.0), 0.0),
    (vector(200.0, 60.0), 64.0), (vector(10.0, 10.0), -56.0),
  ]
  tab = open_bare_bench()
  set_down(tab, needles.map(needle => needle.0))
  run_for(tab, 1s)
  expect tab.has_text(css(".caption"), "Press the paper to set a compass down")
  for (at, degrees) in needles {
    expect points(tab, at, degrees) and not points(tab, at, degrees + 180.0)
  }

  for _ in 0..12 { tab.press("r") }
  run_for(tab, 1s)
  for (at, degrees) in needles { expect points(tab, at, degrees + 180.0) }

  tab.click("Clear the magnets")
  run_for(tab, 1500ms)
  for (at, _) in needles { expect has_no_direction(tab, at) }

  tab.click("Put compasses away")
  run_for(tab, 0s)
  for (at, _) in needles { expect is_paper(color_at(tab, at + 3.0)) }
}

test "the page says why a thirteenth compass is refused, and Start over clears the twelve" {
  set_time_limit(10m)
  tab = open_bare_bench()
  set_down(tab, twelve_places)
  wait(100ms)
  expect notices(tab) == ""
  for _ in 0..2 {
    set_down(tab, [vector(60.0, 100.0)])
    run_for(tab, 100ms)
    expect notices(tab).contains("All twelve compasses are out") and tab.count(css(".toast")) == 1
  }

  expect compasses_seen(tab, twelve_places) == 12 and is_paper(color_at(tab, vector(60.0, 100.0)))
  wait(6s)
  expect notices(tab) == ""

  tab.click("Start over")
  tab.click("New lesson")
  run_for(tab, 200ms)
  expect compasses_seen(tab, twelve_places) == 0
}
