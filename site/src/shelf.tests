import test_tabs { becomes_true, css, role, wait }
import ./page_helpers { advice, levels, place_of, shatter_glass, start_game }

with test_tabs

test "the right mixture frees a prize, and touching it collects it once" {
  set_time_limit(2m)
  tab = start_game()
  expect tab.count(css(".glass")) == 7
  shatter_glass(tab)
  expect levels(tab)[0] >= 40 and tab.count(css(".glass")) == 6
  expect tab.count(css(".need, .band")) == 0
  wait(3s)
  expect tab.texts(css("#count")) == ["0 of 7 prizes"] and advice(tab) == "Grab the sugar cube"
  expect tab.is_enabled("Go for the sugar cube")

  // The ring is under the prize, on metal that only Halo is moving, by less than 3 units.
  ring = place_of(tab, ".prize-ring")
  expect ring.x == 412.0 and ring.y.is_near(522.0, 3.0)

  // Pointing at the prize itself does as well as pointing at the ring under it.
  target = place_of(tab, each(".prize-ring", "[data-prize=sugar]"))
  expect becomes_true(8s, () => tab.attribute(css("#flea"), "data-pose") == "leaping")
  tab.point_at(css("#scene"), target.x, target.y)
  wait(8s)
  expect tab.texts(css("#count, #next")) == ["1 of 7 prizes", "Next: Cherries"]
  expect tab.is_disabled("Sugar cube, collected") and tab.count(css(".prize-ring")) == 0
}

test "choosing another prize changes what the meters and the coach ask for" {
  tab = start_game()
  tab.hover("Go for the sapphire")
  wait(500ms)
  expect tab.texts(role(:tooltip)) == ["Sapphire"]
  tab.click("Go for the sapphire")
  expect tab.texts(css("#next")) == ["Next: Sapphire"] and advice(tab) == "Feed Seesaw"
  expect tab.attribute(css(".prize.goal"), "data-prize") == "gem"
  expect tab.texts(css(".need"))
    == ["✓ 30 or less", "needs 60 or more", "✓ 30 or less", "needs 60 or more"]
}
