import test_tabs { css, open_tab, wait }
import ./page_helpers { advice, confirm_start_over, dive, levels, place_of, standing, start_game }

with test_tabs

test "the page opens on a bronze gong" {
  tab = open_tab("/")
  box = tab.bounding_box(css("canvas"))
  color = tab.color_at(css("canvas"), box.width / 2.0, box.height / 2.0)
  expect color.a == 255 and color.r > color.g > color.b
}

test "a reload in the middle of play starts afresh, with the sound as it was" {
  is_on = each(true, false)
  tab = start_game()
  dive(tab)
  if not is_on { tab.click("Sound") }
  tab.reload()
  expect tab.attribute("Sound", "aria-pressed") == "{is_on}"
  tab.click("Play")
  expect levels(tab) == [0, 0, 0, 0]
}

test "the sound switch is kept for the next visit" {
  open_tab("/").click("Sound")
  expect open_tab("/").attribute("Sound", "aria-pressed") == "false"
}

test "a pause freezes the flea and the metal" {
  tab = start_game()
  dive(tab)
  if each(true, false) { tab.press("p") } else { tab.click("Pause") }
  frozen = (place_of(tab, "#flea"), tab.attribute(css(".rim"), "d"))
  tab.press("left")
  wait(1m)
  expect advice(tab) == "Paused" and levels(tab) == [14, 0, 0, 0]
  expect (place_of(tab, "#flea"), tab.attribute(css(".rim"), "d")) == frozen

  tab.press("p")
  wait(500ms)
  expect place_of(tab, "#flea") != frozen.0 and tab.attribute(css(".rim"), "d") != frozen.1
}

test "letting go of Space after pausing in a dive doesn't press Resume" {
  tab = start_game()
  tab.key_down("space")
  tab.press("p")
  tab.key_repeat("space")
  tab.key_up("space")
  expect advice(tab) == "Paused"
}

test "Space presses Resume, after leaving the page in a dive" {
  tab = start_game()

  // It's let go in the other window, so the page never hears of it.
  tab.key_down("space")
  tab.hide()
  tab.show()
  tab.press("space")
  expect advice(tab) == "Feed Halo"
}

test "whatever was down on leaving is let go, and one press plays on" {
  set_time_limit(2m)
  tab = start_game()
  if each(some("space"), some("left"), none) is some(key) {
    tab.key_down(key)
  } else {
    tab.point_at(css("#scene"), 500.0, 610.0)
    tab.pointer_down()
  }

  if each(false, true) { tab.press("p") }
  tab.hide()
  tab.show()
  expect tab.count(css(".held")) == 0

  tab.press(each("space", "enter", "escape"))
  wait(500ms)
  expect advice(tab) == "Feed Halo" and levels(tab) == [0, 0, 0, 0]
  expect place_of(tab, "#flea").x == 500.0
}

test "Space dives, and doesn't press the button that was last clicked" {
  tab = start_game()
  tab.click("Sound")
  dive(tab)
  expect levels(tab)[0] > 5 and tab.attribute("Sound", "aria-pressed") == "false"
}

test "starting over asks first" {
  tab = start_game()
  dive(tab)
  tab.click("Go for the moon")
  tab.click("Start over")
  tab.click("Cancel")
  expect levels(tab) == [14, 0, 0, 0] and tab.is_visible("Resume")

  confirm_start_over(tab)
  expect levels(tab) == [0, 0, 0, 0] and tab.texts(css("#next")) == ["Next: Sugar cube"]
  dive(tab)
  expect levels(tab)[0] > 5
}

test "P and Escape pause and resume once for each press, and leave shortcuts to the browser" {
  key = each("p", "escape")
  tab = start_game()
  tab.press("ctrl+{key}")
  expect advice(tab) == "Feed Halo"
  tab.key_down(key)
  tab.key_repeat(key)
  tab.key_up(key)
  expect advice(tab) == "Paused"
  tab.press(key)
  expect advice(tab) == "Feed Halo"
}

test "P, Escape and B do nothing before Play" {
  tab = open_tab("/")
  for key in ["p", "escape", "b"] { tab.press(key) }
  wait(1s)
  expect advice(tab) == "One flea. One enormous gong." and levels(tab) == [0, 0, 0, 0]
  expect standing(tab) == "Show 1, 0:00, 0 of 7 prizes"
}

test "leaving before the game has begun keeps the welcome" {
  tab = open_tab("/")
  tab.hide()
  tab.show()
  expect advice(tab) == "One flea. One enormous gong." and tab.is_visible("Play")
}
