// Hanging prints on the shelf, and fetching them back.
import test_tabs { BrowserTab, TestColor, css, wait }
import ../../arrangements { Arrangement }
import ../../rules/paper { vector }
import ./helpers/colors { is_bare, is_blue, is_blue_pencil, is_jade, is_paper, is_wood }
import ./helpers/downloaded { picture_from, places_in, saved_color }
import ./helpers/prints {
  beside_shelf, on_shelf, press_print, print_spot, prints_seen, spots, spots_seen,
}
import ./helpers/window {
  asks_before_leaving, canvas, color_at, figures, hung_count, notices, open_bare_bench, open_bench,
  press_at, press_keys, run_for, shows,
}

with test_tabs

fn has_jade_tinge(color: TestColor) -> Bool { color.g > color.r + 8 and color.g > 150 }

// Whether the paper's right edge is where it lies with the whole shelf in view.
fn has_room_for_shelf(tab: BrowserTab) -> Bool {
  (edge, margin) = (beside_shelf(vector(280.0, 20.0)), vector(4.0, 0.0))
  shows(tab, edge - margin, is_paper) and not shows(tab, edge + margin, is_paper)
}

test "a new sheet puts the print on the shelf, and a press brings it back" {
  set_time_limit(10m)
  tab = open_bench()
  tab.click("Jade")
  press_at(tab, vector(95.0, 120.0))
  wait(200ms)
  tab.pointer_up()
  tab.click("Hand")
  tab.click("New sheet")
  run_for(tab, 1s)
  (at, small) = (beside_shelf(vector(95.0, 120.0)), beside_shelf(vector(17.0, 228.5)))
  expect shows(tab, small, has_jade_tinge) and not shows(tab, at, has_jade_tinge)

  press_at(tab, small)
  tab.pointer_up()
  run_for(tab, 0s)
  expect shows(tab, at, is_jade) and not shows(tab, small, has_jade_tinge)
  expect is_wood(color_at(tab, small)) and has_room_for_shelf(tab)
  run_for(tab, 1s)
  expect has_room_for_shelf(tab)

  tab.click("New sheet")
  run_for(tab, 400ms)
  expect has_room_for_shelf(tab)
  run_for(tab, 600ms)
  expect shows(tab, small, has_jade_tinge) and not shows(tab, at, has_jade_tinge)
}

test "each print keeps its own picture as it goes between the shelf and the bench" {
  set_time_limit(10m)
  tab = open_bare_bench()
  for index, (ink, at) in spots[..3] {
    print_spot(tab, ink, if index == 0 { at } else { beside_shelf(at) }, 300ms)
    tab.click("New sheet")
    wait(1s)
  }

  press_print(tab, 0)
  run_for(tab, 0s)
  expect prints_seen(tab) == ["Rose", "Jade", "Violet", "", ""]
  expect is_wood(color_at(tab, on_shelf(2, paper.center)))

  press_print(tab, 1)
  run_for(tab, 0s)
  expect prints_seen(tab) == ["Violet", "Jade", "Rose", "", ""]

  tab.click("New sheet")
  print_spot(tab, "Saffron", beside_shelf(spots[3].1), 300ms)
  tab.click("New sheet")
  run_for(tab, 1s)
  expect prints_seen(tab) == ["", "Jade", "Rose", "Violet", "Saffron"]

  for ink in ["Jade", "Rose", "Violet", "Saffron"] {
    press_print(tab, 0)
    run_for(tab, 1s)
    expect spots_seen(tab, beside_shelf) == ink
    tab.click("New sheet")
  }
}

test "the keys alone can fetch the print from each place on the shelf" {
  set_time_limit(20m)
  tab = open_bare_bench()
  for index, (ink, at) in spots[..3] {
    print_spot(tab, ink, if index == 0 { at } else { beside_shelf(at) }, 300ms)
    tab.press("n")
    wait(1s)
  }

  // The first leaves the shelf, and each of the others changes places with the one before.
  for (place, ink) in [(3, "Violet"), (1, "Rose"), (2, "Jade")] {
    tab.press_in("Fetch print {place}", "enter")
    run_for(tab, 0s)
    expect spots_seen(tab, beside_shelf) == ink
  }
}

test "a print that's fetched and taken home leaves the others on the shelf, in their order" {
  set_time_limit(20m)
  tab = open_bare_bench()
  for arrangement in ["One bar", "Horseshoe", "Repel"] {
    tab.click(arrangement)
    wait(1500ms)
    tab.click("Trace")
    tab.click("New sheet")
  }

  wait(1s)
  press_print(tab, 1)
  wait(34ms)
  picture = picture_from(tab, "Take home")
  marked = places_in(picture, color => not is_bare(color))
  expect is_blue_pencil(saved_color(picture, vector(140.0, 160.0)))
  expect marked.filter(at => Arrangement.horseshoe.magnets()[0].distance_to(at) > 2.0) == []

  // One bar's outline crosses the middle of its sheet, and Repel's lie to either side.
  run_for(tab, 0s)
  seen = List.filled_by(
    2,
    index => [140.0, 60.0].map(x => shows(tab, on_shelf(index, vector(x, 90.0)), is_blue)),
  )
  expect seen == [[true, false], [false, true]] and hung_count(tab) == 2
  expect asks_before_leaving(tab)
}

// ## A full shelf

// The last sheet has been traced, and can't be hung.
fn open_full_shelf() -> BrowserTab {
  tab = open_bare_bench()
  for _ in 0..20 { press_keys(tab, "d n") }
  tab.click("Trace")
  tab
}

fn expect_both_readable(tab: BrowserTab, window: (Int, Int)) {
  tab.resize(window.0, window.1)
  (notice, line) = (tab.bounding_box(css(".toast")), tab.bounding_box(css(".shelf-full")))
  expect not notice.overlaps(line)
  for box in [notice, line] {
    expect box.x >= 0.0 and box.x + box.width <= F64(window.0)
    expect box.y >= 0.0 and box.y + box.height <= F64(window.1)
  }
}

test "the page says that the shelf is full just while a print has nowhere to hang" {
  set_time_limit(40m)
  tab = open_bare_bench()
  notice = "The shelf is full. Press Take home to keep this print."
  for _ in 0..20 {
    print_spot(tab, "Jade", vector(85.0, 78.0), 34ms)
    expect not tab.is_visible(notice)
    tab.click("New sheet")
  }

  wait(34ms)
  expect not tab.is_visible(notice)
  print_spot(tab, "Rose", vector(85.0, 78.0), 34ms)
  expect tab.is_visible(notice) and tab.is_disabled("New sheet")
  for button in ["Hand", "Shaker", "Lens", "Watch the teacher"] {
    tab.click(button)
    wait(34ms)
    expect tab.is_visible(notice)
  }

  // On a phone, it can be seen without scrolling the panel.
  tab.resize(390, 800)
  expect tab.bounding_box(css("p", text: notice)).overlaps(tab.bounding_box(canvas))
}

test "twenty sheets with only an outline fill the shelf" {
  set_time_limit(20m)
  tab = open_bare_bench()
  for _ in 0..21 {
    expect not tab.is_visible(css(".shelf-full"))
    tab.press("n")
    tab.click("Trace")
    wait(34ms)
  }

  expect tab.is_visible(css(".shelf-full")) and tab.is_disabled("New sheet")
  expect tab.count(css(".shelf-buttons button")) == 20 and figures(tab)[2] == "0"
}

test "the line about a full shelf suggests Take home, which makes room" {
  set_time_limit(20m)
  tab = open_full_shelf()
  expect tab.has_text(css(".shelf-full"), "Take home")
  tab.click("Take home")
  wait(34ms)
  expect not tab.is_visible(css(".shelf-full")) and tab.is_disabled("Take home")
  expect hung_count(tab) == 20

  tab.press_in("Fetch print 1", "enter")
  wait(34ms)
  tab.click("Take home")
  wait(34ms)
  expect hung_count(tab) == 19
  tab.click("Trace")
  tab.click("New sheet")
  wait(100ms)
  expect hung_count(tab) == 20 and tab.downloads().size == 2
}

test "on a phone, a notice and the line about a full shelf can both be read" {
  set_time_limit(20m)
  tab = open_full_shelf()
  tab.click("Trace")
  expect notices(tab).contains("That's all on this sheet already")
  expect_both_readable(tab, (390, 800))
}

test "no notice covers the line about a full shelf, in a window of any shape" {
  set_time_limit(20m)
  tab = open_full_shelf()
  for (button, time, words) in [
    ("Hand", 0s, "on this sheet already"),
    ("Repel", 0s, "still moving"),
    ("Clear the magnets", 1500ms, "no magnets"),
  ] {
    tab.click(button)
    wait(time)
    tab.click("Trace")
    expect notices(tab).contains(words)
    for window in [
      (320, 568), (568, 320), (390, 800), (800, 390), (768, 1024), (900, 600), (1001, 700),
      (1100, 700),
    ] {
      expect_both_readable(tab, window)
    }
  }
}
