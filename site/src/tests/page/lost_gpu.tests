// The lesson outlives the GPU. pictures.tests has what becomes of a picture that's owed.
import test_tabs { BrowserTab, wait }
import ../../rules/paper { Vector, vector }
import ./helpers/colors { is_blue, is_jade, is_paper }
import ./helpers/prints { beside_shelf, press_print, print_spot, prints_seen }
import ./helpers/window {
  color_at, figures, move_to, open_bare_bench, press_at, run_for, shows, touch_at,
}

with test_tabs

// Which of the tools that those fingers hold cover the paper: the jar, the can and the lens's rim.
fn tools_seen(tab: BrowserTab) -> List<Text> {
  places: List<(Text, Vector)> = [
    ("shaker", vector(60.0, 32.0)), ("spray", vector(242.0, 143.0)), ("lens", vector(252.0, 18.0)),
  ]
  places.filter(((_, at)) => not is_paper(color_at(tab, at))).map(place => place.0)
}

test "a print is still there after the GPU goes and comes back behind a hidden tab" {
  set_time_limit(10m)
  tab = open_bare_bench()
  print_spot(tab, "Jade", vector(95.0, 120.0), 300ms)
  tab.hide()
  tab.lose_gpu(missing_for: 1s)
  wait(5s)
  tab.show()
  run_for(tab, 100ms)
  expect shows(tab, vector(95.0, 120.0), is_jade)
}

test "the lesson goes on as it was, however much of the GPU's absence the tab is hidden for" {
  set_time_limit(20m)
  tab = open_bare_bench()
  print_spot(tab, "Rose", vector(85.0, 78.0), 300ms)
  tab.click("New sheet")
  wait(1s)
  print_spot(tab, "Jade", beside_shelf(vector(195.0, 78.0)), 300ms)
  before = figures(tab)
  for is_hidden_at_loss in [false, true] {
    for is_hidden_at_return in [false, true] {
      if is_hidden_at_loss { tab.hide() }
      tab.lose_gpu(missing_for: 1s)
      wait(500ms)
      if is_hidden_at_return { tab.hide() } else { tab.show() }
      wait(2s)
      tab.show()
      run_for(tab, 100ms)
      expect prints_seen(tab) == ["Jade", "Rose", "", "", ""] and figures(tab) == before
    }
  }

  press_print(tab, 0)
  run_for(tab, 0s)
  expect prints_seen(tab) == ["Rose", "Jade", "", "", ""]
}

test "a shaker that's let go while the GPU is away has stopped when it's back" {
  set_time_limit(10m)
  tab = open_bare_bench()
  tab.click("Shaker")
  touch_at(tab, vector(85.0, 78.0))
  wait(100ms)
  tab.lose_gpu(missing_for: 1s)
  wait(100ms)
  tab.finger_up()
  before = figures(tab)
  wait(3s)
  expect figures(tab) == before
}

test "whatever four fingers hold when the GPU goes, it's put down once they've let go" {
  set_time_limit(10m)
  tab = open_bare_bench()
  holds = [
    ("Hand", vector(140.0, 100.0)),
    ("Shaker", vector(30.0, 60.0)),
    ("Spray", vector(200.0, 180.0)),
    ("Lens", vector(220.0, 50.0)),
  ]
  for index, (tool, at) in holds {
    tab.click(tool)
    touch_at(tab, at, finger: index + 1)
  }

  tab.click("Hand")
  run_for(tab, 0s)
  expect tools_seen(tab) == ["shaker", "spray", "lens"]
  tab.lose_gpu(missing_for: 1s)
  wait(100ms)
  for index, _ in holds { tab.finger_up(finger: index + 1) }
  wait(3s)

  press_at(tab, vector(140.0, 100.0))
  move_to(tab, vector(25.0, 160.0))
  run_for(tab, 0s)
  expect tools_seen(tab) == [] and is_blue(color_at(tab, vector(-7.0, 160.0)))
}
