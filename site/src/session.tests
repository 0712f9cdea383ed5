// Which show a page opens, and what tabs on different shows do to each other.
import test_tabs { BrowserTab, css, open_tab, wait }
import ./camera { Point }
import ./page_helpers {
  advice, collect_prize, confirm_start_over, go_to_show, levels, open_with_storage,
  pause_with_halo_at_40, place_of, standing, start_game, won_save,
}
import ./prizes { Prize }

with test_tabs

test "a first visit opens show 1, and the address names it" {
  tab = open_tab("/")
  expect standing(tab) == "Show 1, 0:00, 0 of 7 prizes" and tab.address() == "/?show=1"
}

fn deal_seen(tab: BrowserTab) -> List<(Point, Text?)> {
  Prize.all.map(
    prize => (
      place_of(tab, "[data-prize={prize.name}]"),
      tab.attribute(css(".shelf > :nth-child({Int(prize) + 1})"), "aria-description"),
    )
  )
}

test "the page shows the deal that the rules' tests have checked" {
  number = each(2, 42, 999)
  dealt = Prize.all.map(prize => Show(number).globe(prize))
  for i, (at, words) in deal_seen(open_tab("/?show={number}")) {
    expect at.distance_to(camera.middle_of(dealt[i].prize, dealt[i].spot)) < 0.1
    expect words == "wants {dealt[i].mixture.in_words()}"
  }
}

test "a copied address sends the show, and none of the progress" {
  mine = open_tab("/?show=42")
  deal = deal_seen(mine)
  mine.store(:local, "game/42", `{"progress":{"collected":["cherry"],"seconds":31}}`)
  expect standing(mine) == "Show 42, 0:31, 1 of 7 prizes" and mine.address() == "/?show=42"

  friend = open_tab(mine.address(), browser: "friend")
  expect standing(friend) == "Show 42, 0:00, 0 of 7 prizes" and deal_seen(friend) == deal
}

test "an address with no show opens the one last played, and not one that was only looked at" {
  start_game("/?show=7").close()
  start_game("/?show=42").close()
  open_tab("/?show=500").close()
  tab = open_tab("/")
  expect tab.texts(css("#show")) == ["Show 42"] and tab.address() == "/?show=42"
  expect advice(tab) == "One flea. One enormous gong."
}

test "an address with a bad number does the same, and says so" {
  (bad, last) = each(("1000", 42), ("0", 42), ("-3", 1), ("2.5", 1), ("wasp", 1), ("", 1))
  if last != 1 { start_game("/?show={last}").close() }
  tab = open_tab("/?show={bad}")
  expect tab.texts(css("#advice > *"))
    == ["There's no such show.", "Shows run from 1 to 999. Here's show {last} instead."]
  expect tab.texts(css("#show")) == ["Show {last}"] and tab.address() == "/?show={last}"
}

test "a number in the address may have leading zeros, which are dropped" {
  tab = open_tab("/?show=007")
  expect tab.texts(css("#show")) == ["Show 7"] and tab.address() == "/?show=7"
}

test "the news of a bad number is gone once another show has been opened" {
  tab = open_tab("/?show=wasp")
  expect advice(tab) == "There's no such show."
  for number in ["5", "1"] {
    go_to_show(tab, number)
    expect tab.texts(css("#show")) == ["Show {number}"]
    expect advice(tab) == "One flea. One enormous gong."
  }
}

test "taking up another tab's game keeps the chosen prize, and the words before Play" {
  tab = open_tab("/?show=wasp")
  tab.click("Go for the moon")
  tab.store(:local, "game", `{"progress":{"collected":["key"],"seconds":58}}`)
  expect standing(tab) == "Show 1, 0:58, 1 of 7 prizes"
  expect tab.texts(css("#next")) == ["Next: Moon"] and advice(tab) == "There's no such show."
}

test "if the last show played can't be read, it's show 1" {
  tab = open_with_storage([("last_played", each("1000", "wasp"))])
  expect tab.texts(css("#show")) == ["Show 1"]
}

test "tabs on different shows leave each other alone" {
  set_time_limit(3m)
  first = start_game("/?show=7")
  pause_with_halo_at_40(first)
  second = start_game("/?show=8")
  collect_prize(second)
  expect levels(first) == [40, 0, 0, 0]

  // Both are playing now, and each saves every second.
  first.click("Resume")
  collect_prize(first)
  expect advice(second) != "Paused"
  for (tab, name) in [(first, "Show 7"), (second, "Show 8")] {
    tab.reload()
    expect tab.texts(css("#show, #count")) == [name, "1 of 7 prizes"]
  }
}

test "tabs on the same dealt show share its game" {
  first = start_game("/?show=7")
  wait(300ms)
  second = start_game("/?show=7")
  wait(2s)
  expect advice(first) == "Feed Halo" and advice(second) == "Paused"
  expect standing(second) == "Show 7, 0:02, 0 of 7 prizes"
}

type Deed = play | start_over | win | visit_show_8

fn do_in_show_1(tab: BrowserTab, deed: Deed) {
  match deed {
    :play => tab.click("Play")
    :start_over => confirm_start_over(tab)
    :win => {
      tab.store(:local, "game", won_save(100))
      tab.click("Play")
    }
    :visit_show_8 => {
      for number in ["8", "1"] { go_to_show(tab, number) }
      tab.click("Play")
    }
  }
}

test "whatever is done in one show, another that's being played keeps its prizes, clock and best" {
  set_time_limit(2m)
  first = open_tab("/?show=1")
  first.set_frame_rate(10)
  first.store(
    :local,
    "game/8",
    `{"progress":{"collected":["key"],"seconds":20},"best_seconds":300}`,
  )
  second = start_game("/?show=8")
  wait(1200ms)
  do_in_show_1(first, each(:play, :start_over, :win, :visit_show_8))
  wait(2s)
  expect advice(second) != "Paused" and standing(second) == "Show 8, 0:23, 1 of 7 prizes"
  expect first.stored(:local, "game/8")
    == `{"progress":{"collected":["key"],"seconds":23},"best_seconds":300}`
}
