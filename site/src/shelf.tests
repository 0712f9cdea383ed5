import test_tabs { BrowserTab, becomes_true, css, open_tab, role, wait }
import ./page_helpers { advice, feed_halo, is_rising, levels, place_of, shatter_glass, start_game }

with test_tabs

test "the right mixture frees a prize, and touching it collects it once" {
  set_time_limit(2m)
  tab = start_game()
  expect tab.count(css(".glass")) == 7
  shatter_glass(tab)
  expect levels(tab)[0] >= 40 and tab.count(css(".glass")) == 6
  expect tab.count(css(".need, .band")) == 0
  wait(3s)
  expect tab.texts(css("#count")) == ["0 of 7 prizes"] and advice(tab) == "Grab the sugar cube"
  expect tab.is_enabled("Go for the sugar cube")
  expect tab.texts(css(".shelf > :first-child")) == ["Free"] and tab.count(css(".bars")) == 6
  expect tab.attribute("Go for the sugar cube", "data-tip") == "Sugar cube: free to grab"

  // The ring is under the prize, on metal that only Halo is moving, by less than 3 units.
  ring = place_of(tab, ".prize-ring")
  expect ring.x == 412.0 and ring.y.is_near(522.0, 3.0)

  // Pointing at the prize itself does as well as pointing at the ring under it.
  target = place_of(tab, each(".prize-ring", "[data-prize=sugar]"))
  expect becomes_true(8s, () => is_rising(tab))
  tab.point_at(css("#scene"), target.x, target.y)
  wait(8s)
  expect tab.texts(css("#count, #next")) == ["1 of 7 prizes", "Next: Cherries"]
  expect tab.is_disabled("Sugar cube, collected") and tab.count(css(".prize-ring")) == 0
  expect tab.count(css(".free")) == 0 and tab.count(css(".bars")) == 6
}

test "a prize that isn't chosen is freed and collected too, and the choice stands" {
  set_time_limit(2m)
  tab = start_game()
  tab.click("Go for the crown")
  feed_halo(tab, 45)
  wait(1s)
  expect tab.count(css(".glass")) == 6 and tab.texts(css(".shelf > :first-child")) == ["Free"]
  expect advice(tab) == "Feed Seesaw"

  expect becomes_true(8s, () => not is_rising(tab))
  expect becomes_true(8s, () => is_rising(tab))
  cube = place_of(tab, "[data-prize=sugar]")
  tab.point_at(css("#scene"), cube.x, cube.y)
  wait(4s)
  expect tab.texts(css("#count, #next")) == ["1 of 7 prizes", "Next: Crown"]
}

test "choosing another prize changes what the meters and the coach ask for" {
  tab = start_game()
  tab.hover("Go for the sapphire")
  wait(500ms)
  expect tab.texts(role(:tooltip))
    == ["Sapphire: wants Seesaw and Star at 60 or more, and Halo and Clover at 30 or less"]
  tab.click("Go for the sapphire")
  expect tab.texts(css("#next")) == ["Next: Sapphire"] and advice(tab) == "Feed Seesaw"
  expect tab.attribute(css(".prize.goal"), "data-prize") == "gem"
  expect tab.texts(css(".need"))
    == ["✓ 30 or less", "needs 60 or more", "✓ 30 or less", "needs 60 or more"]
}

// The color of each bar under a prize, with the two ends of its band.
fn bars_of(tab: BrowserTab, button: Str) -> List<(Text, F64, F64)> {
  bars = "[aria-label='{button}'] .bars"
  List.filled_by(4, i => {
    bar = "{bars} g:nth-child({i + 1})"
    [least, top] = [(".least", "height"), (".leeway", "y")].map(((part, name)) => {
      tab.attribute(css("{bar} {part}"), name)?.to_float() else panic("it has no size")
    }) else panic("there are two")

    (tab.attribute(css(bar), "fill") else "", least, 100.0 - top)
  })
}

test "the shelf shows and says what a prize wants, before it's chosen" {
  tab = open_tab("/")
  words = "wants Halo and Star at 50 or more, and Seesaw and Clover at 30 or less"
  expect tab.count(css(".bars")) == 7
  expect bars_of(tab, "Go for the key") == [
    ("#45dcff", 50.0, 100.0),
    ("#ff62a8", 0.0, 30.0),
    ("#7df069", 0.0, 30.0),
    ("#a98cff", 50.0, 100.0),
  ]

  expect tab.attribute("Go for the key", "aria-description") == words

  if each(true, false) {
    tab.hover("Go for the key")
  } else {
    tab.press_in("Go for the cherries", "tab")
  }

  wait(500ms)
  expect tab.texts(role(:tooltip)) == ["Key: {words}"]
  expect tab.texts(css("#next")) == ["Next: Sugar cube"]
}
