import test_tabs { css, wait }
import ./page_helpers { levels, place_of, start_game }

with test_tabs

test "a held key steers her, and she stops when it's let go" {
  (key, direction) = each(("left", -1.0), ("d", 1.0))
  tab = start_game()
  tab.key_down(key)
  wait(600ms)
  tab.key_up(key)
  wait(500ms)
  stopped = place_of(tab, "#flea").x
  expect 140.0 < (stopped - 500.0) * direction < 240.0
  wait(500ms)
  expect place_of(tab, "#flea").x == stopped
}

test "she follows the mouse until a key takes over" {
  tab = start_game()
  tab.point_at(css("#scene"), 720.0, 610.0)
  wait(1500ms)
  expect place_of(tab, "#flea").x.is_near(720.0, 2.0)
  tab.key_down("left")
  wait(1s)
  tab.key_up("left")
  wait(1s)
  expect place_of(tab, "#flea").x < 400.0
}

test "a key that was down when the tab was hidden doesn't stick" {
  tab = start_game()
  tab.key_down("right")
  wait(300ms)
  tab.hide()
  tab.show()
  tab.click("Resume")
  wait(2s)
  expect 510.0 < place_of(tab, "#flea").x < 640.0
}

test "the mouse button dives" {
  tab = start_game()
  tab.point_at(css("#scene"), 500.0, 610.0)
  tab.pointer_down()
  wait(350ms)
  tab.pointer_up()
  expect levels(tab) == [14, 0, 0, 0]
}
