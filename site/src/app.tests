import test_tabs { css, open_tab }
import ./page_helpers { dive, levels, start_game }

with test_tabs

test "the page opens on a bronze gong" {
  tab = open_tab("/")
  box = tab.bounding_box(css("canvas"))
  color = tab.color_at(css("canvas"), box.width / 2.0, box.height / 2.0)
  expect color.a == 255 and color.r > color.g > color.b
}

test "a reload in the middle of play starts afresh, with the sound as it was" {
  is_on = each(true, false)
  tab = start_game()
  dive(tab)
  if not is_on { tab.click("Sound") }
  tab.reload()
  expect tab.attribute("Sound", "aria-pressed") == "{is_on}"
  tab.click("Play")
  expect levels(tab) == [0, 0, 0, 0]
}
