// Which show a page opens, and what its address then says.
import test_tabs { BrowserTab, css, open_tab }
import ./camera { Point }
import ./page_helpers { advice, go_to_show, open_with_storage, place_of, standing, start_game }
import ./prizes { Prize }
import ./shows { Show }

with test_tabs

test "a first visit opens show 1, and the address names it" {
  tab = open_tab("/")
  expect standing(tab) == "Show 1, 0:00, 0 of 7 prizes" and tab.address() == "/?show=1"
}

fn deal_seen(tab: BrowserTab) -> List<(Point, Text?)> {
  Prize.all.map(
    prize => (
      place_of(tab, "[data-prize={prize.name}]"),
      tab.attribute(css(".shelf > :nth-child({Int(prize) + 1})"), "aria-description"),
    )
  )
}

test "the page shows the deal that the rules' tests have checked" {
  number = each(2, 42, 999)
  dealt = Prize.all.map(prize => Show(number).globe(prize))
  for i, (at, words) in deal_seen(open_tab("/?show={number}")) {
    expect at.distance_to(camera.middle_of(dealt[i].prize, dealt[i].spot)) < 0.1
    expect words == "wants {dealt[i].mixture.in_words()}"
  }
}

test "a copied address sends the show, and none of the progress" {
  mine = open_tab("/?show=42")
  deal = deal_seen(mine)
  mine.store(:local, "game/42", `{"progress":{"collected":["cherry"],"seconds":31}}`)
  expect standing(mine) == "Show 42, 0:31, 1 of 7 prizes" and mine.address() == "/?show=42"

  friend = open_tab(mine.address(), browser: "friend")
  expect standing(friend) == "Show 42, 0:00, 0 of 7 prizes" and deal_seen(friend) == deal
}

test "an address with no show opens the one last played, and not one that was only looked at" {
  start_game("/?show=7").close()
  start_game("/?show=42").close()
  open_tab("/?show=500").close()
  tab = open_tab("/")
  expect tab.texts(css("#show")) == ["Show 42"] and tab.address() == "/?show=42"
  expect advice(tab) == "One flea. One enormous gong."
}

test "an address with a bad number does the same, and says so" {
  (bad, last) = each(("1000", 42), ("0", 42), ("-3", 1), ("2.5", 1), ("wasp", 1), ("", 1))
  if last != 1 { start_game("/?show={last}").close() }
  tab = open_tab("/?show={bad}")
  expect tab.texts(css("#advice > *"))
    == ["There's no such show.", "Shows run from 1 to 999. Here's show {last} instead."]
  expect tab.texts(css("#show")) == ["Show {last}"] and tab.address() == "/?show={last}"
}

test "a number in the address may have leading zeros, which are dropped" {
  tab = open_tab("/?show=007")
  expect tab.texts(css("#show")) == ["Show 7"] and tab.address() == "/?show=7"
}

test "the news of a bad number is gone once another show has been opened" {
  tab = open_tab("/?show=wasp")
  expect advice(tab) == "There's no such show."
  for number in ["5", "1"] {
    go_to_show(tab, number)
    expect tab.texts(css("#show")) == ["Show {number}"]
    expect advice(tab) == "One flea. One enormous gong."
  }
}

test "if the last show played can't be read, it's show 1" {
  tab = open_with_storage([("last_played", each("1000", "wasp"))])
  expect tab.texts(css("#show")) == ["Show 1"]
}
