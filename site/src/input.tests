import test_tabs { css, wait }
import ./page_helpers { levels, place_of, start_game, start_on_phone }

with test_tabs

test "a held key steers her, and she stops when it's let go" {
  (key, direction) = each(("left", -1.0), ("a", -1.0), ("right", 1.0), ("d", 1.0))
  tab = start_game()
  tab.key_down(key)
  wait(600ms)
  tab.key_up(key)
  wait(500ms)
  stopped = place_of(tab, "#flea").x
  expect 140.0 < (stopped - 500.0) * direction < 240.0
  wait(500ms)
  expect place_of(tab, "#flea").x == stopped
}

test "up steers her to the back of the gong, and down to the front" {
  (key, direction) = each(("up", -1.0), ("w", -1.0), ("down", 1.0), ("s", 1.0))
  tab = start_game()
  tab.key_down(key)
  wait(800ms)
  shadow = place_of(tab, "#shadow")
  expect shadow.x == 500.0 and 80.0 < (shadow.y - 610.0) * direction < 120.0
}

test "opposite keys cancel out, however many are held, and the one that's left steers" {
  tab = start_game()
  for key in ["left", "right"] { tab.key_down(key) }
  wait(500ms)
  expect place_of(tab, "#flea").x == 500.0
  tab.key_down("a")
  wait(500ms)
  expect place_of(tab, "#flea").x == 500.0
  for key in ["left", "right"] { tab.key_up(key) }
  wait(2s)
  expect place_of(tab, "#flea").x == 86.4
}

test "she follows the mouse until a key takes over" {
  tab = start_game()
  tab.point_at(css("#scene"), 720.0, 610.0)
  wait(1500ms)
  expect place_of(tab, "#flea").x.is_near(720.0, 2.0)
  tab.key_down("left")
  wait(1s)
  tab.key_up("left")
  wait(1s)
  expect place_of(tab, "#flea").x < 400.0
}

test "a key that was down when the tab was hidden doesn't stick" {
  tab = start_game()
  tab.key_down("right")
  wait(300ms)
  tab.hide()
  tab.show()
  tab.click("Resume")
  wait(2s)
  expect 510.0 < place_of(tab, "#flea").x < 640.0
}

test "the mouse button dives" {
  tab = start_game()
  tab.point_at(css("#scene"), 500.0, 610.0)
  tab.pointer_down()
  wait(350ms)
  tab.pointer_up()
  expect levels(tab) == [14, 0, 0, 0]
}

test "letting go of the mouse button ends the dive, and so does a pause" {
  tab = start_game()
  tab.point_at(css("#scene"), 500.0, 610.0)
  tab.pointer_down()
  if each(true, false) {
    tab.pointer_up()
  } else {
    tab.press("p")
    tab.press("p")
  }

  wait(500ms)
  expect levels(tab) == [0, 0, 0, 0]
}

test "a finger on the gong only steers, and a second one on the button dives" {
  tab = start_on_phone(390, 740)
  tab.finger_down(css("#scene"), 773.0, 610.0)
  wait(1s)
  expect place_of(tab, "#flea").x.is_near(773.0, 4.0) and levels(tab) == [0, 0, 0, 0]
  tab.finger_down("Hold to dive", 40.0, 20.0, finger: 2)
  tab.finger_up()
  wait(350ms)
  expect levels(tab)[1] >= 3
}

test "lifting the finger lets go of the dive button, and so does an interrupted touch" {
  tab = start_on_phone(390, 740)
  tab.finger_down("Hold to dive", 40.0, 20.0)
  expect tab.count(css(".held")) == 1
  if each(true, false) { tab.finger_up() } else { tab.cancel_touch() }
  expect tab.count(css(".held")) == 0
}
