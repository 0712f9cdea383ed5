// Taking back a dive on the page. game.tests has the rules themselves.
import test_tabs { BrowserTab, becomes_true, css, role, wait }
import ./camera { Point }
import ./page_helpers {
  advice, collect_prize, confirm_start_over, dive, go_to_show, is_diving, levels, place_of, promise,
  standing, start_game, start_on_phone, won_save,
}

with test_tabs

// Where she is, the shape of the metal, and the meters.
fn scene(tab: BrowserTab) -> (Point, Text?, List<Int>) {
  (place_of(tab, "#flea"), tab.attribute(css(".rim"), "d"), levels(tab))
}

fn expect_nothing_to_take_back(tab: BrowserTab) {
  before = scene(tab)
  expect tab.is_disabled("Take back")
  tab.press("b")
  expect scene(tab) == before
}

test "taking back the first dive silences the gong, and the clock runs on" {
  tab = start_game()
  wait(200ms)
  expect_nothing_to_take_back(tab)
  at_first = scene(tab)
  dive(tab)
  wait(2700ms)
  expect levels(tab)[0] > 5 and tab.texts(role(:timer)) == ["0:03"]

  if each(some("b"), some("shift+b"), none) is some(key) {
    tab.press(key)
  } else {
    tab.click("Take back")
  }

  expect scene(tab) == at_first and levels(tab) == [0, 0, 0, 0]
  expect tab.texts(role(:timer)) == ["0:03"] and tab.count(css(".flash, .outcome")) == 0
  wait(1s)
  expect tab.texts(role(:timer)) == ["0:04"]
  expect_nothing_to_take_back(tab)
}

test "ten seconds after a bad dive she's back over the center, and the same dive does the same" {
  set_time_limit(2m)
  tab = start_game()
  dive(tab)
  expect becomes_true(20s, () => promise(tab) >= 10)
  dive(tab)
  expect becomes_true(20s, () => promise(tab) <= -7)
  before = scene(tab)
  dive(tab)
  after = levels(tab)
  expect after[0] <= before.2[0] - 7

  tab.point_at(css("#scene"), 930.0, 610.0)
  wait(10s)
  expect place_of(tab, "#flea").x > 900.0
  tab.press("b")
  expect scene(tab) == before
  dive(tab)
  expect levels(tab) == after

  // The mouse is still at the rim, but she waits for it to move.
  wait(500ms)
  expect place_of(tab, "#flea").x == 500.0
}

test "only the last dive is taken back, and only once for each press of B" {
  tab = start_game()
  dive(tab)
  wait(200ms)
  before_second = scene(tab)
  dive(tab)
  expect levels(tab)[0] != 14
  tab.key_down("b")
  expect scene(tab) == before_second and levels(tab) == [14, 0, 0, 0]
  tab.key_repeat("b")
  expect scene(tab) == before_second

  wait(200ms)
  before_third = scene(tab)
  dive(tab)
  after_third = scene(tab)
  tab.key_repeat("b")
  tab.key_up("b")
  tab.press("ctrl+b")
  expect scene(tab) == after_third
  tab.press("b")
  expect scene(tab) == before_third
  wait(200ms)
  expect_nothing_to_take_back(tab)
}

test "taking back puts the sugar cube in its glass again, with its mixture and the coach's advice" {
  set_time_limit(2m)
  tab = start_game()
  var before = levels(tab)
  while levels(tab)[0] < 42 {
    expect becomes_true(
      20s,
      () => promise(tab) >= 7 and not 37 < levels(tab)[0] + promise(tab) < 43,
    )
    before = levels(tab)
    dive(tab)
  }

  wait(1s)
  expect advice(tab) == "Grab the sugar cube" and tab.count(css(".shelf .free")) == 1
  tab.click("Take back")
  expect levels(tab) == before and advice(tab) == "Feed Halo"
  expect tab.count(css(".glass")) == 7 and tab.count(css(".shelf .bars")) == 7

  dive(tab)
  wait(400ms)
  expect advice(tab) == "The glass is ringing!"
  wait(600ms)
  expect advice(tab) == "Grab the sugar cube"
}

test "a prize that was collected since the dive stays on the shelf, and in the save" {
  set_time_limit(2m)
  tab = start_game()
  collect_prize(tab)
  kept = standing(tab)
  tab.press("b")
  expect levels(tab)[0] < 40 and standing(tab) == kept and tab.count(css(".glass")) == 6
  tab.reload()
  expect standing(tab) == kept and kept.ends_with("1 of 7 prizes")
}

test "a dive that's still held doesn't dive again until it's pressed afresh" {
  by_key = each(true, false)
  tab = start_game()
  tab.click("Sound")
  tab.point_at(css("#scene"), 500.0, 610.0)
  wait(200ms)
  before = scene(tab)
  if by_key { tab.key_down("space") } else { tab.pointer_down() }
  wait(100ms)
  expect place_of(tab, "#flea").y > before.0.y + 20.0
  tab.press("b")
  expect scene(tab) == before

  for _ in 0..8 {
    if by_key { tab.key_repeat("space") } else { tab.point_at(css("#scene"), 500.0, 610.0) }
    wait(100ms)
    expect not is_diving(tab) and levels(tab) == [0, 0, 0, 0]
  }

  // Letting go doesn't press the button that was last clicked.
  if by_key { tab.key_up("space") } else { tab.pointer_up() }
  expect tab.attribute("Sound", "aria-pressed") == "false"
  if by_key { tab.key_down("space") } else { tab.pointer_down() }
  wait(200ms)
  expect levels(tab)[0] >= 3
}

test "a tap on Take back takes back the last dive, and neither steers nor dives" {
  is_still_holding = each(false, true)
  tab = start_on_phone(375, 553)
  wait(1s)
  before = place_of(tab, "#flea")
  tab.finger_down("Hold to dive", 40.0, 20.0)
  wait(200ms)
  expect levels(tab)[0] >= 3
  if not is_still_holding { tab.finger_up() }

  tab.finger_down("Take back", 40.0, 20.0, finger: 2)
  tab.finger_up(finger: 2)
  expect levels(tab) == [0, 0, 0, 0] and place_of(tab, "#flea") == before
  wait(300ms)
  expect levels(tab) == [0, 0, 0, 0] and place_of(tab, "#flea").x == 500.0
  expect tab.is_disabled("Take back") and tab.count(css(".held")) == 0

  if is_still_holding { tab.finger_up() }
  tab.finger_down("Hold to dive", 40.0, 20.0)
  wait(200ms)
  expect levels(tab)[0] > 0
}

test "a dive is taken back in midair, and a held arrow goes on steering" {
  tab = start_game()
  dive(tab)
  tab.key_down("right")
  wait(300ms)
  before = scene(tab)
  tab.key_down("space")
  wait(100ms)
  expect is_diving(tab)
  tab.press("b")
  expect scene(tab) == before
  wait(300ms)
  expect place_of(tab, "#flea").x > before.0.x + 100.0 and levels(tab) == [14, 0, 0, 0]
}

test "B doesn't let go of a dive when there's nothing to take back" {
  tab = start_game()
  tab.key_down("space")
  tab.press("b")
  wait(350ms)
  expect levels(tab) == [14, 0, 0, 0]
}

test "a dive can't be taken back in a pause, but can after Resume" {
  tab = start_game()
  dive(tab)
  tab.press("p")
  expect_nothing_to_take_back(tab)
  tab.click("Resume")
  expect levels(tab) == [14, 0, 0, 0] and not tab.is_disabled("Take back")
  tab.press("b")
  expect levels(tab) == [0, 0, 0, 0]
}

test "the keys still work once the button that had the focus is disabled" {
  tab = start_game()
  dive(tab)
  if each(true, false) { tab.click("Take back") } else { tab.press_in("Take back", "enter") }
  expect levels(tab) == [0, 0, 0, 0] and tab.is_disabled("Take back")
  dive(tab)
  expect levels(tab) == [14, 0, 0, 0]
  tab.press("b")
  expect levels(tab) == [0, 0, 0, 0]
}

type Break = reload | start_over | play_again | other_show | other_show_and_back | other_tab

test "there's nothing to take back in a game that has been reloaded, begun again or swapped" {
  set_time_limit(2m)
  way = each(Break.all)
  tab = start_game()
  if way == :play_again {
    tab.store(:local, "game", won_save(0))
    wait(2s)
    tab.click("Resume")
  }

  dive(tab)
  expect levels(tab)[0] > 5
  match way {
    :reload => tab.reload()
    :start_over => confirm_start_over(tab)
    :play_again => tab.click("Play again")
    :other_show => go_to_show(tab, "42")
    :other_show_and_back => for number in ["42", "1"] { go_to_show(tab, number) }
    :other_tab => tab.store(:local, "game", `{"progress":{"seconds":9}}`)
  }

  if way is not (:start_over | :play_again) { tab.click(css(".stage > button")) }
  wait(500ms)
  expect advice(tab).starts_with("Feed")
  expect_nothing_to_take_back(tab)
}

test "the help mentions Take back, for keys and for touch" {
  tab = if each(true, false) { start_game() } else { start_on_phone(375, 553) }
  expect tab.screen().contains("Take back undoes your last dive.")
}
