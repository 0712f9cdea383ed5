import test_tabs { BrowserTab, becomes_true, css, open_tab, role, wait }
import ./page_helpers {
  advice, confirm_start_over, dive, is_rising, levels, open_with_storage, place_of, shatter_glass,
  standing, start_game, won_save,
}
import ./prizes { Prize }

with test_tabs

fn resume(saved_text: Str) -> BrowserTab {
  tab = open_with_storage([("game", saved_text)])
  tab.click("Play")
  tab
}

test "prizes and the clock outlast a reload, until the player starts over" {
  tab = resume(`{"progress":{"collected":["sugar","key","key"],"seconds":58}}`)
  wait(3500ms)
  tab.reload()
  expect tab.texts(css("#count, #next")) == ["2 of 7 prizes", "Next: Cherries"]
  expect tab.texts(role(:timer)) == ["1:01"]
  expect tab.count(css(".glass")) == 5 and tab.count(css(".taken")) == 0

  confirm_start_over(tab)
  tab.reload()
  expect tab.texts(css("#count")) == ["0 of 7 prizes"] and tab.texts(role(:timer)) == ["0:00"]
}

test "a save that can't be read gives a new game, and is put aside" {
  text = each("gong", `{"progress":{"collected":["key"],"seconds":-4}}`)
  tab = resume(text)
  expect tab.texts(css("#count")) == ["0 of 7 prizes"] and tab.stored(:local, "game.unread") == text
}

const with_medals = `{"progress":{"collected":["key"],"seconds":58},"medals":3}`
const with_inner_medals = `{ "progress": {"collected":["key"], "medals":[3], "seconds":58} }`

test "a save with a detail that the page doesn't know opens, and is copied aside as it was" {
  set_time_limit(2m)
  (number, key) = each((1, "game"), (42, "game/42"))
  text = each(with_medals, with_inner_medals)
  tab = open_with_storage([(key, text)], address: "/?show={number}")
  expect standing(tab) == "Show {number}, 0:58, 1 of 7 prizes" and tab.is_visible("Key, collected")
  play_for(tab, "Play", 2200ms)
  expect tab.stored(:local, "{key}.replaced") == text

  // The page's own saves don't take the copy's place.
  tab.reload()
  expect standing(tab) == "Show {number}, 1:00, 1 of 7 prizes"
  play_for(tab, "Play", 1200ms)
  expect tab.stored(:local, "{key}.replaced") == text
  expect tab.stored_keys(:local).filter(name => name.starts_with("game")).sorted()
    == [key, "{key}.replaced"]
}

test "an unknown detail that another tab saves is copied aside too, even on starting over" {
  tab = start_game()
  tab.store(:local, "game", with_inner_medals)
  play_for(tab, "Resume", 200ms)
  expect tab.stored(:local, "game.replaced") == with_inner_medals

  tab.store(:local, "game", with_medals)
  confirm_start_over(tab)
  expect tab.stored(:local, "game.replaced") == with_medals
}

test "a save that the page knows all of isn't copied aside" {
  tab = resume(
    each(`{}`, `{ "best_seconds": 90, "progress": {"seconds":58} }`, `{"best_seconds":null}`)
  )
  wait(1200ms)
  expect tab.stored_keys(:local).filter(name => name.starts_with("game")) == ["game"]
}

test "a save is still copied aside if the browser had no room at first" {
  (text, key) = each((with_medals, "game.replaced"), ("gong", "game.unread"))
  tab = open_tab("/")
  tab.store(:local, "game", text)
  tab.set_storage_full(true)
  play_for(tab, "Play", 1200ms)
  expect tab.stored(:local, "game") == text and tab.stored(:local, key) is none
  tab.set_storage_full(false)
  play_for(tab, "Resume", 1200ms)
  expect tab.stored(:local, "game") != text and tab.stored(:local, key) == text
}

test "the last prize stops the clock, and the quicker time is kept as the best" {
  set_time_limit(2m)
  old_best = each(200, 900)
  all_but_one = `{"collected":["cherry","key","feather","gem","moon","crown"],"seconds":300}`
  tab = resume("\{\"progress\":{all_but_one},\"best_seconds\":{old_best}}")
  shatter_glass(tab)
  expect becomes_true(8s, () => is_rising(tab))
  ring = place_of(tab, ".prize-ring")
  tab.point_at(css("#scene"), ring.x, ring.y)
  expect becomes_true(8s, () => advice(tab) == "Bravo!")
  expect tab.count(css(".taken")) == 1

  time = tab.texts(role(:timer))[0]
  best = if old_best == 200 { "3:20" } else { time }
  wait(2s)
  expect time.starts_with("5:")
  expect tab.texts(css("#finale p")) == ["All seven in {time}. Your best is {best}."]

  if old_best == 200 { tab.click("Play again") } else { tab.reload() }
  expect tab.count(css(".glass")) == 7 and tab.count(css("#finale")) == 0
}

fn clock_on_next_visit() -> List<Text> { open_tab("/").texts(role(:timer)) }

fn play_for(tab: BrowserTab, button: Str, time: Duration) {
  tab.set_frame_rate(10)
  tab.click(button)
  wait(time)
  tab.click("Pause")
}

test "each of two tabs carries on from where the other stopped" {
  set_time_limit(2m)
  (first, second) = (open_tab("/"), open_tab("/"))
  play_for(first, "Play", 3500ms)
  expect clock_on_next_visit() == ["0:03"]
  play_for(second, "Play", 1500ms)
  expect clock_on_next_visit() == ["0:04"]
  play_for(first, "Resume", 1200ms)
  second.reload()
  expect clock_on_next_visit() == ["0:05"]
}

test "when two tabs are set playing, the one that saves first pauses the other" {
  (first, second) = (open_tab("/"), open_tab("/"))
  for tab in [first, second] {
    tab.set_frame_rate(10)
    tab.click("Play")
    wait(300ms)
  }

  wait(3s)
  expect advice(first) == "Feed Halo" and advice(second) == "Paused"
  expect first.texts(role(:timer)) == ["0:03"] and second.texts(role(:timer)) == ["0:03"]
}

test "a tab that's opened but not played leaves the gong ringing" {
  tab = start_game()
  dive(tab)
  open_tab("/").click("Sound")
  expect advice(tab) == "Feed Halo" and levels(tab) == [14, 0, 0, 0]
}

const two_prizes = `{"progress":{"collected":["sugar","key"],"seconds":58}}`

test "a tab that was opened earlier doesn't erase the prizes that were won since" {
  earlier = open_tab("/")
  resume(two_prizes).close()
  play_for(earlier, "Play", 1500ms)
  expect open_tab("/").texts(css("#count")) == ["2 of 7 prizes"]
}

test "a tab with a finished game doesn't erase the next game's prizes" {
  finished = resume(won_save(300))
  finished.click("Pause")
  resume(two_prizes).close()
  play_for(finished, "Resume", 1500ms)
  expect open_tab("/").texts(css("#count")) == ["2 of 7 prizes"]
}

// Playing for a prize would take too long, so this puts it in the save and carries on from there.
fn play_with_prizes(tab: BrowserTab, count: Int) {
  names = Prize.all[..count].map(prize => "\"{prize.name}\"").join(",")
  tab.store(:local, "game", "\{\"progress\":\{\"collected\":[{names}]}}")
  tab.reload()
  play_for(tab, "Play", 200ms)
}

type Turn = reload | play | start_over | win_a_prize

// Returns how many prizes the next visit should have. The seventh ends the game.
fn take_turn(tab: BrowserTab, turn: Turn, prizes_before: Int) -> Int {
  match turn {
    :reload => tab.reload()
    :play => play_for(tab, css(".stage > button"), 1200ms)
    :start_over => {
      tab.click("Start over")
      play_for(tab, "Yes, start over", 200ms)
      return 0
    }
    :win_a_prize => {
      play_with_prizes(tab, prizes_before + 1)
      return (prizes_before + 1) % 7
    }
  }

  prizes_before
}

test "whatever two tabs have done, going back to the first changes no prize" {
  set_time_limit(2m)
  (first, second) = (open_tab("/"), open_tab("/"))
  play_with_prizes(first, 6)
  var kept = take_turn(first, each(:reload, :play, :start_over, :win_a_prize), 6)
  kept = take_turn(second, each(:play, :start_over, :win_a_prize), kept)
  kept = take_turn(first, :play, kept)
  second.reload()
  expect second.texts(css("#count")) == ["{kept} of 7 prizes"]
}

test "a first win is the best time, and a tab that was already open doesn't lose it" {
  other = open_tab("/")
  winner = resume(won_save(300))
  expect winner.texts(css("#finale p")) == ["All seven in 5:00. Your best is 5:00."]

  play_for(other, "Play", 1500ms)
  expect other.stored(:local, "game")
    == `{"progress":{"collected":[],"seconds":1},"best_seconds":300}`
}

test "the game goes on when the browser can't save it" {
  tab = open_tab("/")
  tab.set_storage_full(true)
  play_for(tab, "Play", 2500ms)
  tab.hide()
  tab.show()
  expect tab.texts(role(:timer)) == ["0:02"]
}

test "the player is told once that the browser can't save" {
  tab = open_tab("/")
  tab.set_storage_full(true)
  play_for(tab, "Play", 2500ms)
  expect tab.count(css(".toast"), showing: "couldn't be saved") == 1
}

test "a tab that missed another's save takes it up, and doesn't save over it" {
  tab = open_tab("/")
  tab.store(:local, "game", two_prizes, is_heard: false)
  tab.click("Play")
  expect tab.texts(css("#count")) == ["2 of 7 prizes"] and tab.stored(:local, "game") == two_prizes
}
