// When the browser asks before the page is left.
import test_tabs { wait }
import ../../rules/paper { vector }
import ./helpers/prints { fetch_thick_print, print_spot }
import ./helpers/window { asks_before_leaving, figures, hung_count, open_bare_bench, set_down }

with test_tabs

test "the browser asks before a reload just while there's a print, on the bench or the shelf" {
  set_time_limit(10m)
  tab = open_bare_bench()
  tab.reload()
  expect tab.browser_messages() == []
  for count, button in ["Hand", "New sheet"] {
    tab.set_gpu_drawing(false)
    wait(100ms)
    print_spot(tab, "Jade", vector(85.0, 78.0), 34ms)
    tab.click(button)
    wait(34ms)
    tab.reload()
    expect tab.browser_messages() == List.filled(count + 1, "Leave site?")
  }
}

test "the browser asks before leaving a sheet that has only pencil, on the bench or the shelf" {
  set_time_limit(10m)
  tab = open_bare_bench()
  set_down(tab, [paper.center])
  wait(34ms)
  tab.reload()
  expect tab.browser_messages() == []
  for count, button in ["Hand", "New sheet"] {
    tab.set_gpu_drawing(false)
    wait(100ms)
    for pressed in ["Trace", button] {
      tab.click(pressed)
      wait(34ms)
    }

    expect figures(tab)[2] == "0"
    tab.reload()
    expect tab.browser_messages() == List.filled(count + 1, "Leave site?")
  }
}

test "the browser asks before leaving while a thick print's picture is still owed" {
  set_time_limit(60m)
  tab = fetch_thick_print(6)
  tab.press("h")
  tab.lose_gpu(missing_for: 1s)
  expect tab.is_disabled("Take home") and hung_count(tab) == 0 and tab.downloads().size == 0
  expect asks_before_leaving(tab)
}
