// Working the page by the keys alone.
import test_tabs { css, wait }
import ../../rules/paper { vector }
import ../../tools { Tool }
import ./helpers/colors { is_blue, is_gold, is_iron, is_needle, is_paper, is_red }
import ./helpers/window {
  aim_by_keys, color_at, color_of_pixel, figures, open_bare_bench, open_bench, open_first_screen,
  run_for, shows,
}

with test_tabs

test "on a phone the paper stands upright, and the arrow keys still go by the screen" {
  set_time_limit(10m)
  tab = open_bench()
  tab.resize(444, 880)
  tab.press("p")
  wait(2100ms)
  for _ in 0..10 { tab.press("right") }
  run_for(tab, 0s)
  expect is_blue(color_of_pixel(tab, vector(302.0, 242.0)))
    and is_red(color_of_pixel(tab, vector(302.0, 362.0)))
  expect is_paper(color_of_pixel(tab, vector(222.0, 242.0)))

  tab.click("Keys")
  expect tab.is_visible("Slide it right")
}

test "a pupil with only a keyboard can look through the lens, and fetch a print back" {
  set_time_limit(10m)
  tab = open_bench()
  tab.press_in("Lens", "enter")
  tab.press("shift+up")
  run_for(tab, 0s)
  expect is_gold(color_at(tab, vector(172.0, 64.0)))

  tab.press("f")
  wait(500ms)
  tab.press("n")
  wait(34ms)
  expect tab.is_disabled("New sheet")
  tab.press_in("Fetch print 1", "enter")
  wait(34ms)
  expect not tab.is_disabled("New sheet")
}

test "the keys alone can work each tool at a chosen place" {
  set_time_limit(10m)
  tab = open_first_screen()
  tab.press("p")
  wait(2100ms)
  aim_by_keys(tab, "left", 25)
  aim_by_keys(tab, "down", 15)
  for tool in Tool.all {
    tab.press_in(css(".tools button:nth-child({Int(tool) + 1})"), "enter")
    tab.press(if tool == :hand { "up" } else { "u" })
    run_for(tab, 300ms)
    expect match tool {
      :hand => shows(tab, vector(165.0, 85.0), is_red)
      :shaker =>
        shows(tab, vector(35.0, 165.0), is_iron) and not shows(tab, vector(75.0, 165.0), is_iron)
      :spray => shows(tab, vector(35.0, 165.0), is_blue)
      :lens => is_gold(color_at(tab, vector(72.0, 128.0)))
      :compass => is_needle(color_at(tab, vector(41.5, 157.5)))
    }
  }

  // The shaker and the spray each stopped by themselves.
  tab.press_in("Shaker", "enter")
  before = figures(tab)
  wait(300ms)
  expect figures(tab) == before and before[1] != "0" and before[2] != "0"
}

test "a tap of U gives a fifth of a second's worth from the Shaker, and no more" {
  set_time_limit(10m)
  tab = open_bare_bench()
  tab.click("Shaker")
  tab.press("u")
  wait(300ms)
  puffed = figures(tab)
  expect 432 - 72 <= (puffed[1].to_int() else 0) <= 432 + 72
  wait(1s)
  expect figures(tab) == puffed
}
