import test_tabs { css, wait }
import ../playing { open_saved, wait_for }
import ../voyages { before_last_move, played }

with test_tabs

test "one click too many on the button doesn't wipe the finished chart" {
  set_time_limit(2m)
  tab = open_saved(before_last_move(played(3, [:greedy])))
  tab.resize(1280, 800)
  wait_for(tab, ".current.resting:is(.long_way, .only_way)")
  tab.point_at("Plant the point", 60.0, 15.0)
  for _ in 0..2 {
    tab.pointer_down()
    tab.pointer_up()
    wait(500ms)
  }

  expect tab.texts(css(".key strong")) == ["185.26"]
}
