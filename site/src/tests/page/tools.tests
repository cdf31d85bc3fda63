// The Shaker, the Spray and the Lens, and the buttons that treat the whole sheet.
import test_tabs { BrowserTab, TestColor, css, wait }
import ../../rules/paper { Vector, vector }
import ./helpers/colors { is_blue, is_gold, is_iron, is_jade, is_paper, is_red }
import ./helpers/downloaded { picture_from, places_in }
import ./helpers/window {
  color_at, figures, move_to, open_bench, open_first_screen, press_at, run_for, shows,
}

with test_tabs

// The color at each millimeter of a square that's 30 mm across.
fn patch_at(tab: BrowserTab, at: Vector) -> List<TestColor> {
  List.filled_by(900, k => color_at(tab, at + vector(F64(k % 30 - 15), F64(k / 30 - 15))))
}

test "the shaker is drawn over the paper, and the figures follow the filings out of it" {
  set_time_limit(10m)
  tab = open_bench()
  expect figures(tab) == ["285,000", "15,000", "0", "300,000"]
  tab.click("Shaker")
  press_at(tab, vector(40.0, 170.0))
  run_for(tab, 2s)
  expect figures(tab) == ["282,000", "18,000", "0", "300,000"]
  expect tab.has_text(css(".caption"), "The paper can't hold any more.")
  expect not shows(tab, vector(70.0, 142.0), is_paper)
}

test "a pinch in one corner shows there, and the tuft at a pole looks just as it did" {
  set_time_limit(10m)
  tab = open_bench()
  run_for(tab, 3500ms)
  (corner, tuft) = (patch_at(tab, vector(15.0, 15.0)), patch_at(tab, vector(105.0, 100.0)))
  tab.click("Shaker")
  press_at(tab, vector(5.0, 5.0))
  wait(100ms)
  tab.pointer_up()
  tab.click("Hand")
  run_for(tab, 1s)
  is_corner_alike = patch_at(tab, vector(15.0, 15.0)) == corner
  is_tuft_alike = patch_at(tab, vector(105.0, 100.0)) == tuft
  expect is_tuft_alike and not is_corner_alike
}

test "the spray prints in its color, and the print is still there after the GPU is lost" {
  set_time_limit(10m)
  tab = open_bench()
  tab.click("Jade")
  press_at(tab, vector(95.0, 120.0))
  run_for(tab, 200ms)
  expect is_jade(color_at(tab, vector(137.0, 83.0)))
  tab.pointer_up()
  tab.click("Hand")
  run_for(tab, 0s)
  expect shows(tab, vector(95.0, 120.0), is_jade) and not shows(tab, vector(95.0, 80.0), is_jade)

  tab.lose_gpu(missing_for: 1s)
  run_for(tab, 2100ms)
  expect shows(tab, vector(95.0, 120.0), is_jade)
}

test "Spray all keeps its ink to the end, though another is chosen on the way" {
  set_time_limit(10m)
  tab = open_first_screen()
  for button in ["Rose", "Spray all"] { tab.click(button) }
  wait(2500ms)
  tab.click("Jade")
  wait(2600ms)
  expect figures(tab) == ["285,000", "0", "15,000", "300,000"]
  picture = picture_from(tab, "Save")
  expect places_in(picture, is_red).count(at => at.y > 150.0) > 100
  expect places_in(picture, is_jade) == []
}

test "the buttons pour the filings back, and sprinkle and spray the whole sheet" {
  set_time_limit(10m)
  tab = open_bench()
  tab.click("Pour back")
  run_for(tab, 2100ms)
  expect figures(tab) == ["300,000", "0", "0", "300,000"] and tab.is_disabled("Spray all")
  expect not shows(tab, vector(5.0, 100.0), is_iron)

  // At this place in a letter, an N has its left upright and an S has a gap.
  expect is_paper(color_at(tab, vector(150.5, 100.5)))
    and is_blue(color_at(tab, vector(122.5, 100.5)))

  // The ring has spread about 50 mm by now, and shades the paper just inside that.
  tab.click("Tap the paper")
  run_for(tab, 100ms)
  expect color_at(tab, vector(140.0, 61.0)).r < color_at(tab, vector(140.0, 20.0)).r - 10

  tab.click("Sprinkle all")
  wait(5100ms)
  sprinkled = figures(tab)[1]
  tab.click("Spray all")
  wait(5100ms)
  expect sprinkled.size == 6 and figures(tab)[1..] == ["0", sprinkled, "300,000"]
}

test "the lens shows the filings' poles, and the links between them" {
  set_time_limit(10m)
  tab = open_bench()
  tab.click("Tap the paper")
  tab.click("Lens")
  move_to(tab, vector(140.0, 50.0))
  run_for(tab, 1200ms)
  expect is_gold(color_at(tab, vector(172.0, 18.0)))

  // The field here runs to the left, so a bead has a north tip on its right and a south on its
  // left.
  places = List.filled_by(900, k => vector(125.0 + F64(k % 30), 35.0 + F64(k / 30)))
  aside = vector(2.0, 0.0)
  beads = places.filter(at => is_gold(color_at(tab, at)))
  expect beads.count(at => is_red(color_at(tab, at + aside)))
    > beads.count(at => is_red(color_at(tab, at - aside)))
  expect beads.count(at => is_blue(color_at(tab, at - aside)))
    > beads.count(at => is_blue(color_at(tab, at + aside)))
  expect tab.has_text(css(".caption"), "Each filing is a tiny magnet")
}
