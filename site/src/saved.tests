import test_tabs { BrowserTab, becomes_true, css, open_blank_tab, role, wait }
import ./page_helpers { advice, place_of, shatter_glass }

with test_tabs

fn resume(saved_text: Str) -> BrowserTab {
  tab = open_blank_tab()
  tab.store(:local, "game", saved_text)
  tab.visit("/")
  tab.set_frame_rate(10)
  tab.click("Play")
  tab
}

test "prizes and the clock outlast a reload, until the player starts over" {
  tab = resume(`{"progress":{"collected":["sugar","key","key"],"seconds":58}}`)
  wait(3500ms)
  tab.reload()
  expect tab.texts(css("#count, #next")) == ["2 of 7 prizes", "Next: Cherries"]
  expect tab.texts(role(:timer)) == ["1:01"]
  expect tab.count(css(".glass")) == 5 and tab.count(css(".taken")) == 0

  tab.click("Start over")
  tab.click("Yes, start over")
  tab.reload()
  expect tab.texts(css("#count")) == ["0 of 7 prizes"] and tab.texts(role(:timer)) == ["0:00"]
}

test "a save that can't be read gives a new game" {
  tab = resume(each("gong", `{"progress":{"collected":["key"],"seconds":-4}}`))
  expect tab.texts(css("#count")) == ["0 of 7 prizes"]
}

test "the last prize stops the clock, and the quicker time is kept as the best" {
  set_time_limit(2m)
  old_best = each(200, 900)
  all_but_one = `{"collected":["cherry","key","feather","gem","moon","crown"],"seconds":300}`
  tab = resume("\{\"progress\":{all_but_one},\"best_seconds\":{old_best}}")
  shatter_glass(tab)
  expect becomes_true(8s, () => tab.attribute(css("#flea"), "data-pose") == "leaping")
  ring = place_of(tab, ".prize-ring")
  tab.point_at(css("#scene"), ring.x, ring.y)
  expect becomes_true(8s, () => advice(tab) == "Bravo!")
  expect tab.count(css(".taken")) == 1

  time = tab.texts(role(:timer))[0]
  best = if old_best == 200 { "3:20" } else { time }
  wait(2s)
  expect time.starts_with("5:")
  expect tab.texts(css("#finale p")) == ["All seven in {time}. Your best is {best}."]

  if old_best == 200 { tab.click("Play again") } else { tab.reload() }
  expect tab.count(css(".glass")) == 7 and tab.count(css("#finale")) == 0
}
