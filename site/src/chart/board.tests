import test_tabs { BrowserTab, css }
import ../playing { corners, distance, set_out, step, wait_for }

with test_tabs

fn steps_drawn(tab: BrowserTab) -> Int { corners(tab, ".steps").size - 1 }

test "a press plants the point at the current crossing, one ruler from the flag" {
  tab = set_out(3)
  wait_for(tab, ".rest")
  shore_passed = corners(tab, ".passed")
  tab.click(css(".board"))
  [flag, stop] = corners(tab, ".steps") else panic("there should be one step")
  expect flag == corners(tab, ".land")[0] and stop == shore_passed.last()
  expect distance(flag, stop).is_near(32.0, 0.01)
}

test "a press at a refused crossing takes no step" {
  tab = set_out(3)
  wait_for(tab, ".current.refused")
  tab.press("space")
  expect steps_drawn(tab) == 0
}

test "a double click, a held key and a right click take no extra steps" {
  tab = set_out(3)
  wait_for(tab, ".rest")
  tab.double_click(css(".board"))
  expect steps_drawn(tab) == 1

  wait_for(tab, ".rest")
  tab.key_down("space")
  wait_for(tab, ".rest")
  tab.key_repeat("space")
  tab.right_click(css(".board"))
  expect steps_drawn(tab) == 2
}

test "a lap closes with a gap back to the flag, and the dividers are put away" {
  tab = set_out(3)
  while tab.count(css(".dividers")) == 1 { step(tab, "short_cut") }
  stops = corners(tab, ".steps")
  expect corners(tab, ".gap") == [stops[stops.size - 1], stops[0]]
}
