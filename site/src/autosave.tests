// What tabs do to each other's games. saved.tests has what one tab saves.
import test_tabs { BrowserTab, css, open_tab, role, wait }
import ./page_helpers {
  advice, collect_prize, confirm_start_over, dive, go_to_show, levels, pause_with_halo_at_40,
  play_for, resume, standing, start_game, won_save,
}
import ./prizes { Prize }

with test_tabs

// Tabs on the same show

fn clock_on_next_visit() -> List<Text> { open_tab("/").texts(role(:timer)) }

test "each of two tabs carries on from where the other stopped" {
  set_time_limit(2m)
  (first, second) = (open_tab("/"), open_tab("/"))
  play_for(first, "Play", 3500ms)
  expect clock_on_next_visit() == ["0:03"]
  play_for(second, "Play", 1500ms)
  expect clock_on_next_visit() == ["0:04"]
  play_for(first, "Resume", 1200ms)
  second.reload()
  expect clock_on_next_visit() == ["0:05"]
}

test "when two tabs are set playing, the one that saves first pauses the other" {
  (first, second) = (open_tab("/"), open_tab("/"))
  for tab in [first, second] {
    tab.set_frame_rate(10)
    tab.click("Play")
    wait(300ms)
  }

  wait(3s)
  expect advice(first) == "Feed Halo" and advice(second) == "Paused"
  expect first.texts(role(:timer)) == ["0:03"] and second.texts(role(:timer)) == ["0:03"]
}

test "tabs on the same dealt show share its game" {
  first = start_game("/?show=7")
  wait(300ms)
  second = start_game("/?show=7")
  wait(2s)
  expect advice(first) == "Feed Halo" and advice(second) == "Paused"
  expect standing(second) == "Show 7, 0:02, 0 of 7 prizes"
}

test "taking up another tab's game keeps the chosen prize, and the words before Play" {
  tab = open_tab("/?show=wasp")
  tab.click("Go for the moon")
  tab.store(:local, "game", `{"progress":{"collected":["key"],"seconds":58}}`)
  expect standing(tab) == "Show 1, 0:58, 1 of 7 prizes"
  expect tab.texts(css("#next")) == ["Next: Moon"] and advice(tab) == "There's no such show."
}

test "a tab that's opened but not played leaves the gong ringing" {
  tab = start_game()
  dive(tab)
  open_tab("/").click("Sound")
  expect advice(tab) == "Feed Halo" and levels(tab) == [14, 0, 0, 0]
}

const two_prizes = `{"progress":{"collected":["sugar","key"],"seconds":58}}`

test "a tab that was opened earlier doesn't erase the prizes that were won since" {
  earlier = open_tab("/")
  resume(two_prizes).close()
  play_for(earlier, "Play", 1500ms)
  expect open_tab("/").texts(css("#count")) == ["2 of 7 prizes"]
}

test "a tab with a finished game doesn't erase the next game's prizes" {
  finished = resume(won_save(300))
  finished.click("Pause")
  resume(two_prizes).close()
  play_for(finished, "Resume", 1500ms)
  expect open_tab("/").texts(css("#count")) == ["2 of 7 prizes"]
}

test "a tab that missed another's save takes it up, and doesn't save over it" {
  tab = open_tab("/")
  tab.store(:local, "game", two_prizes, is_heard: false)
  tab.click("Play")
  expect tab.texts(css("#count")) == ["2 of 7 prizes"] and tab.stored(:local, "game") == two_prizes
}

// Playing for a prize would take too long, so this puts it in the save and carries on from there.
fn play_with_prizes(tab: BrowserTab, count: Int) {
  names = Prize.all[..count].map(prize => "\"{prize.name}\"").join(",")
  tab.store(:local, "game", "\{\"progress\":\{\"collected\":[{names}]}}")
  tab.reload()
  play_for(tab, "Play", 200ms)
}

type Turn = reload | play | start_over | win_a_prize

// Returns how many prizes the next visit should have. The seventh ends the game.
fn take_turn(tab: BrowserTab, turn: Turn, prizes_before: Int) -> Int {
  match turn {
    :reload => tab.reload()
    :play => play_for(tab, css(".stage > button"), 1200ms)
    :start_over => {
      tab.click("Start over")
      play_for(tab, "Yes, start over", 200ms)
      return 0
    }
    :win_a_prize => {
      play_with_prizes(tab, prizes_before + 1)
      return (prizes_before + 1) % 7
    }
  }

  prizes_before
}

test "whatever two tabs have done, going back to the first changes no prize" {
  set_time_limit(2m)
  (first, second) = (open_tab("/"), open_tab("/"))
  play_with_prizes(first, 6)
  var kept = take_turn(first, each(:reload, :play, :start_over, :win_a_prize), 6)
  kept = take_turn(second, each(:play, :start_over, :win_a_prize), kept)
  kept = take_turn(first, :play, kept)
  second.reload()
  expect second.texts(css("#count")) == ["{kept} of 7 prizes"]
}

test "a first win is the best time, and a tab that was already open doesn't lose it" {
  other = open_tab("/")
  winner = resume(won_save(300))
  expect winner.texts(css("#finale p")) == ["All seven in 5:00. Your best is 5:00."]

  play_for(other, "Play", 1500ms)
  expect other.stored(:local, "game")
    == `{"progress":{"collected":[],"seconds":1},"best_seconds":300}`
}

// Tabs on different shows

test "tabs on different shows leave each other alone" {
  set_time_limit(3m)
  first = start_game("/?show=7")
  pause_with_halo_at_40(first)
  second = start_game("/?show=8")
  collect_prize(second)
  expect levels(first) == [40, 0, 0, 0]

  // Both are playing now, and each saves every second.
  first.click("Resume")
  collect_prize(first)
  expect advice(second) != "Paused"
  for (tab, name) in [(first, "Show 7"), (second, "Show 8")] {
    tab.reload()
    expect tab.texts(css("#show, #count")) == [name, "1 of 7 prizes"]
  }
}

type Deed = play | start_over | win | visit_show_8

fn do_in_show_1(tab: BrowserTab, deed: Deed) {
  match deed {
    :play => tab.click("Play")
    :start_over => confirm_start_over(tab)
    :win => {
      tab.store(:local, "game", won_save(100))
      tab.click("Play")
    }
    :visit_show_8 => {
      for number in ["8", "1"] { go_to_show(tab, number) }
      tab.click("Play")
    }
  }
}

test "whatever is done in one show, another that's being played keeps its prizes, clock and best" {
  set_time_limit(2m)
  first = open_tab("/?show=1")
  first.set_frame_rate(10)
  first.store(
    :local,
    "game/8",
    `{"progress":{"collected":["key"],"seconds":20},"best_seconds":300}`,
  )
  second = start_game("/?show=8")
  wait(1200ms)
  do_in_show_1(first, each(:play, :start_over, :win, :visit_show_8))
  wait(2s)
  expect advice(second) != "Paused" and standing(second) == "Show 8, 0:23, 1 of 7 prizes"
  expect first.stored(:local, "game/8")
    == `{"progress":{"collected":["key"],"seconds":23},"best_seconds":300}`
}
