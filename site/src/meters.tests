import test_tabs { BrowserTab, css, wait }
import ./page_helpers { dive, levels, start_game }

with test_tabs

test "a dive on the center moves only Halo's meter" {
  tab = start_game()
  expect levels(tab) == [0, 0, 0, 0] and tab.texts(css("#voice")) == ["Silence"]

  // She falls 0.28, so the force is 0.012 + 0.26 × 0.28 / 0.55.
  dive(tab)
  expect levels(tab) == [14, 0, 0, 0] and tab.texts(css("#voice")) == ["A whisper"]
  track = tab.bounding_box(css("[data-pattern=halo] .track"))
  fill = tab.bounding_box(css("[data-pattern=halo] .fill"))
  expect (fill.width / track.width).is_near(0.14, 0.005)
}

// Where each meter's box begins, and how long it is, in percent of its track.
fn boxes(tab: BrowserTab) -> List<List<F64>> {
  track = tab.bounding_box(css("[data-pattern=halo] .track"))
  tab.bounding_boxes(css(".band")).map(
    band => [band.x - track.x, band.width].map(length => (100.0 * length / track.width).round())
  )
}

test "the meters say and show what the first prize needs" {
  tab = start_game()
  expect tab.texts(css(".need"))
    == ["needs 40 or more", "✓ 30 or less", "✓ 30 or less", "✓ 30 or less"]
  expect boxes(tab) == [[40.0, 60.0], [0.0, 30.0], [0.0, 30.0], [0.0, 30.0]]
}

test "a middle pattern's box runs from 40 to 60, and a loud one's from 70" {
  tab = start_game("/?show=42")
  tab.click("Go for the feather")
  expect tab.texts(css(".need"))
    == ["needs 40 to 60", "needs 70 or more", "✓ 30 or less", "✓ 30 or less"]
  expect boxes(tab) == [[40.0, 20.0], [70.0, 30.0], [0.0, 30.0], [0.0, 30.0]]
}

// The ends of each straight line in a pattern's diagram, which has the gong's radius as its unit.
fn diagram_lines(tab: BrowserTab, pattern: Str) -> List<List<F64>> {
  lines = ".meter[data-pattern={pattern}] line"
  List.filled_by(tab.count(css(lines)), i => ["x1", "y1", "x2", "y2"].map(name => {
    number =
      tab.attribute(css("{lines}:nth-of-type({i + 1})"), name)?.to_float() else panic("no end")
    (100.0 * number).round() / 100.0
  }))
}

test "each meter's diagram has its pattern's motionless lines" {
  tab = start_game()
  (across, front_to_back) = ([1.0, 0.0, -1.0, 0.0], [0.0, 1.0, 0.0, -1.0])
  expect tab.attribute(css(".meter[data-pattern=halo] circle:not(.disc)"), "r") == "0.62"
  expect diagram_lines(tab, "seesaw") == [front_to_back]
  expect diagram_lines(tab, "clover") == [across, front_to_back]
  expect diagram_lines(tab, "star") == [across, [0.5, 0.87, -0.5, -0.87], [-0.5, 0.87, 0.5, -0.87]]
}
