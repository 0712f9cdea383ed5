import test_tabs { becomes_true, css, wait }
import ./camera { Point }
import ./page_helpers { dive, levels, place_of, promise, start_game }

with test_tabs

test "the first advice is to feed Halo, at a cross on the center" {
  tab = start_game()
  expect tab.texts(css("#advice h2")) == ["Feed Halo"]
  expect place_of(tab, ".mark") == Point { x: 500.0, y: 610.0 }
  expect tab.texts(css(".tag text")) == ["▲14", "Halo"]
  dive(tab)
  expect tab.texts(css(".outcome")) == ["+14"]
}

test "a dive does what its tag said" {
  sign = each(1, -1)
  tab = start_game()
  dive(tab)
  wait(300ms)
  expect becomes_true(5s, () => sign * promise(tab) > 0)
  promised = promise(tab)
  before = levels(tab)[0]
  dive(tab)
  expect tab.texts(css(".outcome")) == [if sign > 0 { "+{promised}" } else { "−{-promised}" }]

  // The level may also have faded by one in the meantime.
  expect before + promised - levels(tab)[0] is 0..=1
}

test "on Halo's ring its tag says still, and a dive there leaves it silent" {
  tab = start_game()
  tab.point_at(css("#scene"), 500.0 + 0.62 * 440.0, 610.0)
  wait(1s)
  expect place_of(tab, "#shadow").x.is_near(772.8, 1.0)
  expect tab.texts(css(".name")) == ["Halo", "Seesaw"] and tab.texts(css(".change"))[0] == "still"
  dive(tab)
  expect levels(tab).map(level => level > 0) == [false, true, false, false]
}

test "just off Halo's ring its tag doesn't say still, though a dive would add less than a level" {
  tab = start_game()
  tab.point_at(css("#scene"), 500.0 + 0.645 * 440.0, 610.0)
  wait(1s)
  expect tab.texts(css(".change"))[0] == "0"
}

test "the flash of a landing rides the metal with her shadow" {
  tab = start_game()
  dive(tab)
  var lowest = 0.0
  for _ in 0..8 {
    wait(100ms)
    shadow = place_of(tab, "#shadow")
    expect place_of(tab, "g:has(> .flash)") == shadow
    lowest = max(lowest, shadow.y)
  }

  expect lowest > 612.0
}
