import test_tabs { becomes_true, css, open_tab, role, wait }
import ./page_helpers {
  advice, confirm_start_over, is_rising, open_with_storage, place_of, play_for, resume,
  shatter_glass, standing, start_game,
}

with test_tabs

test "prizes and the clock outlast a reload, until the player starts over" {
  tab = resume(`{"progress":{"collected":["sugar","key","key"],"seconds":58}}`)
  wait(3500ms)
  tab.reload()
  expect tab.texts(css("#count, #next")) == ["2 of 7 prizes", "Next: Cherries"]
  expect tab.texts(role(:timer)) == ["1:01"]
  expect tab.count(css(".glass")) == 5 and tab.count(css(".taken")) == 0

  confirm_start_over(tab)
  tab.reload()
  expect tab.texts(css("#count")) == ["0 of 7 prizes"] and tab.texts(role(:timer)) == ["0:00"]
}

test "a save that can't be read gives a new game, and is put aside" {
  text = each("gong", `{"progress":{"collected":["key"],"seconds":-4}}`)
  tab = resume(text)
  expect tab.texts(css("#count")) == ["0 of 7 prizes"] and tab.stored(:local, "game.unread") == text
}

const with_medals = `{"progress":{"collected":["key"],"seconds":58},"medals":3}`
const with_inner_medals = `{ "progress": {"collected":["key"], "medals":[3], "seconds":58} }`

test "a save with a detail that the page doesn't know opens, and is copied aside as it was" {
  set_time_limit(2m)
  (number, key) = each((1, "game"), (42, "game/42"))
  text = each(with_medals, with_inner_medals)
  tab = open_with_storage([(key, text)], address: "/?show={number}")
  expect standing(tab) == "Show {number}, 0:58, 1 of 7 prizes" and tab.is_visible("Key, collected")
  play_for(tab, "Play", 2200ms)
  expect tab.stored(:local, "{key}.replaced") == text

  // The page's own saves don't take the copy's place.
  tab.reload()
  expect standing(tab) == "Show {number}, 1:00, 1 of 7 prizes"
  play_for(tab, "Play", 1200ms)
  expect tab.stored(:local, "{key}.replaced") == text
  expect tab.stored_keys(:local).filter(name => name.starts_with("game")).sorted()
    == [key, "{key}.replaced"]
}

test "an unknown detail that another tab saves is copied aside too, even on starting over" {
  tab = start_game()
  tab.store(:local, "game", with_inner_medals)
  play_for(tab, "Resume", 200ms)
  expect tab.stored(:local, "game.replaced") == with_inner_medals

  tab.store(:local, "game", with_medals)
  confirm_start_over(tab)
  expect tab.stored(:local, "game.replaced") == with_medals
}

test "a save that the page knows all of isn't copied aside" {
  tab = resume(
    each(`{}`, `{ "best_seconds": 90, "progress": {"seconds":58} }`, `{"best_seconds":null}`)
  )
  wait(1200ms)
  expect tab.stored_keys(:local).filter(name => name.starts_with("game")) == ["game"]
}

test "a save is still copied aside if the browser had no room at first" {
  (text, key) = each((with_medals, "game.replaced"), ("gong", "game.unread"))
  tab = open_tab("/")
  tab.store(:local, "game", text)
  tab.set_storage_full(true)
  play_for(tab, "Play", 1200ms)
  expect tab.stored(:local, "game") == text and tab.stored(:local, key) is none
  tab.set_storage_full(false)
  play_for(tab, "Resume", 1200ms)
  expect tab.stored(:local, "game") != text and tab.stored(:local, key) == text
}

test "the last prize stops the clock, and the quicker time is kept as the best" {
  set_time_limit(2m)
  old_best = each(200, 900)
  all_but_one = `{"collected":["cherry","key","feather","gem","moon","crown"],"seconds":300}`
  tab = resume("\{\"progress\":{all_but_one},\"best_seconds\":{old_best}}")
  shatter_glass(tab)
  expect becomes_true(8s, () => is_rising(tab))
  ring = place_of(tab, ".prize-ring")
  tab.point_at(css("#scene"), ring.x, ring.y)
  expect becomes_true(8s, () => advice(tab) == "Bravo!")
  expect tab.count(css(".taken")) == 1

  time = tab.texts(role(:timer))[0]
  best = if old_best == 200 { "3:20" } else { time }
  wait(2s)
  expect time.starts_with("5:")
  expect tab.texts(css("#finale p")) == ["All seven in {time}. Your best is {best}."]

  if old_best == 200 { tab.click("Play again") } else { tab.reload() }
  expect tab.count(css(".glass")) == 7 and tab.count(css("#finale")) == 0
}

test "the game goes on when the browser can't save it" {
  tab = open_tab("/")
  tab.set_storage_full(true)
  play_for(tab, "Play", 2500ms)
  tab.hide()
  tab.show()
  expect tab.texts(role(:timer)) == ["0:02"]
}

test "the player is told once that the browser can't save" {
  tab = open_tab("/")
  tab.set_storage_full(true)
  play_for(tab, "Play", 2500ms)
  expect tab.count(css(".toast"), showing: "couldn't be saved") == 1
}
