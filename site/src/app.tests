import test_tabs { css, open_tab }

with test_tabs

test "the page opens on a bronze gong" {
  tab = open_tab("/")
  box = tab.bounding_box(css("canvas"))
  color = tab.color_at(css("canvas"), box.width / 2.0, box.height / 2.0)
  expect color.a == 255 and color.r > color.g > color.b
}
