// The pictures that Save and Take home download.
import test_tabs { becomes_true, wait }
import ../../rules/paper { vector }
import ./helpers/colors { is_bare, is_blue_pencil, is_iron, is_jade, is_paper, is_red }
import ./helpers/downloaded {
  download, expect_downloads, expect_patch, is_in_patch, picture_from, places_in, saved_color,
}
import ./helpers/png { Picture }
import ./helpers/prints { beside_shelf, fetch_thick_print, print_spot, print_thickly }
import ./helpers/reading {
  arch_at, bar_outline, bar_with_letters, expect_figure, letter_at, points,
}
import ./helpers/window {
  asks_before_leaving, color_at, figures, hung_count, notices, open_bare_bench, open_bench,
  press_at, press_keys, run_for, set_down,
}

with test_tabs

// The middle of the leftmost millimeter that's in a bar's outline.
fn outline_begins_at(picture: Picture) -> F64? {
  places_in(picture, is_blue_pencil).map(at => at.x).min()
}

test "starting over asks first, and a picture of the sheet can be saved" {
  set_time_limit(10m)
  tab = open_bench()
  tab.click("Start over")
  tab.click("Cancel")
  wait(100ms)
  expect figures(tab) == ["285,000", "15,000", "0", "300,000"]
  tab.click("Start over")
  tab.click("New lesson")
  wait(200ms)
  expect figures(tab) == ["300,000", "0", "0", "300,000"]

  tab.set_gpu_drawing(true)
  tab.click("Save")
  expect becomes_true(1s, () => tab.downloads().size == 1)

  // A blank picture would compress to far less.
  expect tab.downloads()[0].name == "filings-on-paper.png"
    and tab.downloads()[0].body.size > 300_000
}

test "a saved picture has the sheet's inks and loose filings in their places, and nothing else" {
  set_time_limit(10m)
  (rose, jade, loose) = (vector(85.0, 78.0), vector(195.0, 78.0), vector(50.0, 160.0))
  tab = open_bare_bench()
  print_spot(tab, "Saffron", vector(195.0, 122.0), 300ms)
  tab.click("New sheet")
  wait(1s)
  print_spot(tab, "Rose", beside_shelf(rose), 300ms)
  print_spot(tab, "Jade", beside_shelf(jade), 300ms)

  // The spray misses a few at its edge, so those go back first.
  tab.click("Pour back")
  wait(2100ms)
  tab.click("Shaker")
  press_at(tab, beside_shelf(loose))
  wait(300ms)
  tab.pointer_up()

  picture = picture_from(tab, "Save")
  expect (picture.width, picture.height) == (1960, 1400)
  expect_patch(picture, rose, is_red)
  expect_patch(picture, jade, is_jade)
  expect_patch(picture, loose, is_iron)

  // So there's no bench, magnet or letter, and nothing of the print on the shelf.
  marked = places_in(picture, color => not is_bare(color))
  expect marked.filter(at => not [rose, jade, loose].any(one => is_in_patch(at, one))) == []
}

test "Take home downloads a traced sheet and lays a clean one, with all else left where it was" {
  set_time_limit(20m)
  tab = open_bare_bench()
  expect tab.is_disabled("Take home")
  tab.press("h")
  expect_downloads(tab, 0)

  set_down(tab, [vector(140.0, 50.0)])
  tab.click("Trace")
  run_for(tab, 1s)
  expect is_blue_pencil(color_at(tab, vector(140.0, 90.0)))
  picture = picture_from(tab, "Take home")
  for figure in bar_with_letters() + arch_at(50.0) {
    expect_figure(figure, at => saved_color(picture, at))
  }

  run_for(tab, 1s)
  expect tab.is_disabled("Take home") and tab.is_disabled("New sheet") and hung_count(tab) == 0
  expect not is_blue_pencil(color_at(tab, vector(140.0, 90.0)))
    and is_paper(color_at(tab, vector(278.0, 198.0)))
  expect letter_at(tab, vector(154.0, 100.0)) == "N" and points(tab, vector(140.0, 50.0), 180.0)

  tab.click("Trace")
  is_alike = picture_from(tab, "Take home") == picture
  expect is_alike and notices(tab) == "" and not asks_before_leaving(tab)
}

test "on a phone, Take home gives the very picture that Save does, and no filing stirs" {
  set_time_limit(20m)
  tab = open_bench()
  print_spot(tab, "Jade", vector(60.0, 50.0), 100ms)
  tab.click("Trace")
  wait(3500ms)
  (saved, before) = (picture_from(tab, "Save"), figures(tab))
  tab.resize(390, 800)
  picture = picture_from(tab, "Take home")
  is_alike = picture == saved
  expect is_alike and tab.downloads()[1].name == "filings-on-paper.png"
  expect_figure(bar_outline, at => saved_color(picture, at))
  expect places_in(picture, is_iron).size > 1000
  expect figures(tab) == before and before[2] != "0" and before[3] == "300,000"

  // Away from the print, the clean sheet's picture is the same four seconds later.
  wait(4s)
  later = picture_from(tab, "Save")
  is_still = later.bytes[1960 * 4 * 800..] == picture.bytes[1960 * 4 * 800..]
  expect is_still and places_in(later, is_jade) == []
}

test "by the keys alone, each print gives one picture, however fast they're pressed" {
  set_time_limit(20m)
  tab = open_bare_bench()
  for (keys, count) in [("d h h", 1), ("d h right d h", 3)] {
    tab.set_gpu_drawing(true)
    press_keys(tab, keys)
    expect_downloads(tab, count)
  }

  expect List.filled_by(3, index => outline_begins_at(download(tab, index)))
    == [100.5, 100.5, 104.5]
  tab.click("Keys")
  expect tab.is_visible("Take the print home, as a picture")
}

// ## While the GPU is away

test "a picture that's asked for while the GPU is away has the top layer of a thick print" {
  set_time_limit(10m)
  tab = open_bare_bench()
  print_thickly(tab, 1)
  tab.lose_gpu(missing_for: 1s)
  expect_patch(picture_from(tab, "Save"), vector(195.0, 78.0), is_jade)
}

test "a picture that's asked for while the GPU is away isn't lost by starting over" {
  set_time_limit(10m)
  tab = open_bare_bench()
  print_spot(tab, "Jade", vector(195.0, 78.0), 300ms)
  tab.lose_gpu(missing_for: 1s)
  tab.set_gpu_drawing(true)
  for button in ["Save", "Start over", "New lesson"] { tab.click(button) }
  expect becomes_true(3s, () => tab.downloads().size == 1)
  expect_patch(download(tab, 0), vector(195.0, 78.0), is_jade)
  expect becomes_true(1s, () => figures(tab) == ["300,000", "0", "0", "300,000"])
}

test "a picture is of the sheet that Save was pressed for, whatever is pressed while it waits" {
  set_time_limit(20m)
  tab = open_bare_bench()
  print_spot(tab, "Jade", vector(195.0, 78.0), 300ms)
  presses: List<List<Text>> = [["New sheet"], ["Watch the teacher"], ["Start over", "New lesson"]]
  for count, buttons in presses {
    tab.lose_gpu(missing_for: 1s)
    tab.set_gpu_drawing(true)
    tab.click("Save")
    for button in buttons { tab.click(button) }
    expect becomes_true(3s, () => tab.downloads().size == count + 1)
    expect_patch(download(tab, count), vector(195.0, 78.0), is_jade)
  }
}

test "Take home does nothing while the GPU is away, and works again when it's back" {
  set_time_limit(10m)
  tab = open_bare_bench()
  tab.click("Trace")
  tab.lose_gpu(missing_for: 1s)
  tab.click("Take home")
  wait(2500ms)
  expect tab.downloads().size == 0 and not tab.is_disabled("Take home")

  tab.click("Take home")
  expect tab.downloads().size == 1 and not asks_before_leaving(tab)
}

// ## While a thick print is still being drawn

fn expect_whole(picture: Picture) {
  expect_patch(picture, vector(195.0, 78.0), is_jade)
  expect not is_bare(saved_color(picture, vector(85.0, 78.0)))
}

test "a thick print's picture and the next come whole and in order, past a lost GPU and Start over" {
  set_time_limit(60m)
  tab = fetch_thick_print(8)
  tab.press("h")
  expect tab.is_disabled("Take home")
  tab.lose_gpu(missing_for: 1s)
  wait(2s)
  press_keys(tab, "d h")
  tab.lose_gpu(missing_for: 1s)
  for button in ["Start over", "New lesson"] { tab.click(button) }
  expect tab.downloads().size == 0

  expect_downloads(tab, 2)
  expect_whole(download(tab, 0))
  traced = download(tab, 1)
  expect_figure(bar_outline, at => saved_color(traced, at))
  expect places_in(traced, is_jade).all(at => at.y > 88.0)
  expect figures(tab) == ["300,000", "0", "0", "300,000"]
}

test "a Save that's waiting for a very thick print gets it, though it's then taken home" {
  set_time_limit(60m)
  tab = fetch_thick_print(9)
  tab.click("Save")
  tab.press("h")
  expect tab.downloads().size == 0
  expect_downloads(tab, 2)
  for index in 0..2 { expect_whole(download(tab, index)) }
  expect tab.is_disabled("Take home")
}
