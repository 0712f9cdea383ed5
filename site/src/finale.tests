import test_tabs { BrowserTab, css, wait }
import ./page_helpers {
  advice, dive, levels, listed_shows, open_with_storage, place_of, standing, won_save,
}

with test_tabs

const show_1 = `{"progress":{"collected":["sugar","key"],"seconds":58},"best_seconds":300}`

// It's won in 4:10, and its best time was 4:30.
fn win_show_999() -> BrowserTab {
  show_999 = won_save(250, best_seconds: 270)
  tab = open_with_storage([("game", show_1), ("game/999", show_999)], address: "/?show=999")
  tab.click("Play")
  wait(2s)
  tab
}

test "a win sets only that show's best, and Next show leads from 999 to 1, as it was left" {
  tab = win_show_999()
  expect tab.texts(css("#finale p")) == ["All seven in 4:10. Your best is 4:10."]
  dive(tab)
  if each(true, false) { tab.click("Next show") } else { tab.press_in("Next show", "enter") }
  wait(2s)
  expect standing(tab) == "Show 1, 0:58, 2 of 7 prizes" and tab.address() == "/?show=1"
  expect levels(tab) == [0, 0, 0, 0] and tab.is_focused("Play")
  expect tab.stored(:local, "game") == show_1

  tab.click("Shows")
  expect listed_shows(tab) == ["Show 1 2 of 7 5:00", "Show 999 0 of 7 4:10"]
}

test "Play again starts the same show, with no prizes and the same deal" {
  tab = win_show_999()
  crown = place_of(tab, "[data-prize=crown]")
  tab.click("Play again")
  expect standing(tab) == "Show 999, 0:00, 0 of 7 prizes" and advice(tab) == "Feed Star"
  expect place_of(tab, "[data-prize=crown]") == crown and tab.stored(:local, "game") == show_1
}

test "the list counts the prizes of a game that has just been won" {
  tab = win_show_999()
  tab.click("Shows")
  expect tab.texts(css("tbody tr:has([aria-current])")) == ["Show 999 7 of 7 4:10"]
}
