import test_tabs { css, open_blank_tab, open_tab, role, wait }
import ./page_helpers {
  advice, collect_prize, confirm_start_over, dive, go_to_show, levels, listed_shows,
  open_with_storage, pause_with_halo_at_40, place_of, standing, start_game,
}

with test_tabs

test "each show keeps its own prizes, clock and best time, and an old save is show 1's" {
  set_time_limit(3m)
  old_save = `{"progress":{"collected":["sugar","key"],"seconds":58},"best_seconds":300}`
  tab = open_with_storage([("game", old_save)])
  expect standing(tab) == "Show 1, 0:58, 2 of 7 prizes"

  go_to_show(tab, "42")
  expect standing(tab) == "Show 42, 0:00, 0 of 7 prizes" and tab.address() == "/?show=42"
  tab.click("Play")
  tab.click("Go for the cherries")
  collect_prize(tab)
  while tab.texts(role(:timer))[0] < "0:31" { wait(200ms) }
  tab.click("Shows")
  expect listed_shows(tab) == ["Show 1 2 of 7 5:00", "Show 42 1 of 7 None"]
  expect standing(tab) == "Show 42, 0:31, 1 of 7 prizes"

  tab.click("Show 1")
  expect standing(tab) == "Show 1, 0:58, 2 of 7 prizes" and levels(tab) == [0, 0, 0, 0]
  expect tab.is_disabled("Key, collected") and tab.count(css(".taken")) == 0

  confirm_start_over(tab)
  tab.reload()
  tab.click("Shows")
  expect listed_shows(tab) == ["Show 1 0 of 7 5:00", "Show 42 1 of 7 None"]
  tab.click("Show 42")
  expect standing(tab) == "Show 42, 0:31, 1 of 7 prizes" and tab.is_disabled("Cherries, collected")
}

test "a bad number is refused, and neither it nor the show that's on changes anything" {
  set_time_limit(2m)
  tab = start_game()
  pause_with_halo_at_40(tab)
  before = (standing(tab), place_of(tab, "#flea"), tab.address())
  tab.click("Shows")
  for bad in ["0", "1000", "-3", "2.5", "wasp", "p d", "99999999999999999999", ""] {
    tab.type("Show number", bad)
    expect tab.value("Show number") == bad and tab.count(role(:alert)) == 0
    tab.press("enter")
    wait(200ms)
    expect tab.texts(role(:alert)) == ["Type a whole number from 1 to 999."]
    expect advice(tab) == "Paused" and levels(tab) == [40, 0, 0, 0]
  }

  tab.click("Show 1")
  go_to_show(tab, "1")
  expect tab.count(role(:dialog)) == 0
  expect advice(tab) == "Paused" and levels(tab) == [40, 0, 0, 0]
  expect (standing(tab), place_of(tab, "#flea"), tab.address()) == before
}

test "a typed number may have spaces around it and leading zeros, but no sign" {
  tab = open_tab("/")
  go_to_show(tab, " 042 ")
  expect tab.texts(css("#show")) == ["Show 42"]
  go_to_show(tab, "+5")
  expect tab.texts(css("#show")) == ["Show 42"] and tab.count(role(:alert)) == 1
}

test "the clock and the list go on counting minutes past an hour" {
  tab = open_with_storage([("game", `{"progress":{"seconds":3599},"best_seconds":4000}`)])
  expect tab.texts(role(:timer)) == ["59:59"]
  tab.click("Play")
  wait(1200ms)
  expect tab.texts(role(:timer)) == ["60:00"]
  tab.click("Shows")
  expect listed_shows(tab) == ["Show 1 0 of 7 66:40"]
}

test "Shows pauses the game, and closing it leaves the game paused" {
  tab = start_game()
  dive(tab)
  tab.click("Shows")
  if each(true, false) { tab.press("escape") } else { tab.click("Close") }
  wait(1s)
  expect tab.count(role(:dialog)) == 0 and advice(tab) == "Paused" and levels(tab) == [14, 0, 0, 0]
}

test "by keys alone, another show opens as a reload would, and Enter plays it" {
  tab = start_game()
  dive(tab)
  tab.click("Go for the moon")
  tab.press_in("Shows", "enter")
  expect tab.is_focused("Show number")
  for key in ["9", "9", "9", "enter"] { tab.press(key) }
  wait(2s)
  expect standing(tab) == "Show 999, 0:00, 0 of 7 prizes" and levels(tab) == [0, 0, 0, 0]
  expect tab.texts(css("#next")) == ["Next: Sugar cube"] and tab.is_focused("Play")
  tab.press("enter")
  expect advice(tab) == "Feed Star"
}

test "the list has the shows that were begun, in any tab, and not those that were looked at" {
  tab = open_tab("/?show=5")
  tab.click("Shows")
  expect listed_shows(tab) == [] and tab.is_visible("Shows that you begin will be listed here.")
  start_game("/?show=100").close()
  start_game("/?show=20").close()
  expect listed_shows(tab) == ["Show 20 0 of 7 None", "Show 100 0 of 7 None"]
}

test "if the browser can't save, shows can be changed and played, and last for the visit" {
  tab = open_tab("/")
  tab.set_frame_rate(10)
  tab.set_storage_full(true)
  for (number, time) in [("42", 2500ms), ("7", 1500ms)] {
    go_to_show(tab, number)
    tab.click("Play")
    wait(time)
  }

  expect standing(tab) == "Show 7, 0:01, 0 of 7 prizes"
  tab.click("Shows")
  tab.click("Show 42")
  expect standing(tab) == "Show 42, 0:02, 0 of 7 prizes" and tab.stored_keys(:local) == []
}

test "on a small phone, the last of 999 shows can be picked by touch" {
  set_time_limit(3m)
  tab = open_blank_tab()
  tab.add_touch_screen()
  tab.resize(320, 553)
  for number in 1..=999 {
    key = if number == 1 { "game" } else { "game/{number}" }
    tab.store(:local, key, "\{\"progress\":\{\"seconds\":{number}},\"best_seconds\":4000}")
  }

  tab.visit("/")
  tab.tap("Shows")
  expect not tab.overflows_horizontally(css("html, dialog, dialog div:has(> table)"))
  tab.scroll_by("Show 1", 0.0, 100_000.0)
  tab.tap("Show 999")
  expect standing(tab) == "Show 999, 16:39, 0 of 7 prizes"

  // The panel was scrolled to reach Shows, and is back at the meters.
  expect tab.bounding_box(css("#show")).y > tab.bounding_box(css("aside")).y
}
