import test_tabs { BrowserTab, TestColor, css, open_tab, wait }
import ./camera { Point }
import ./page_helpers { dive, levels, place_of, start_game }

with test_tabs

// The first and last points of each line that's drawn for a pattern.
fn line_ends(tab: BrowserTab, pattern: Str) -> List<Text> {
  path = tab.attribute(css(".lines[data-pattern={pattern}]"), "d") else panic("it has no path")
  path[1..].split('M').list().map(line => "{line.cut('L').0} to {line.cut_last('L').1 else ""}")
}

fn center_color(tab: BrowserTab) -> TestColor {
  box = tab.bounding_box(css("canvas"))
  tab.color_at(css("canvas"), box.width / 2.0, box.height / 2.0)
}

test "each pattern's motionless lines are drawn where they are" {
  tab = open_tab("/")
  (across, front_to_back) = ("60.0 610.0 to 940.0 610.0", "500.0 434.0 to 500.0 786.0")
  expect line_ends(tab, "halo") == ["772.8 610.0 to 771.8 600.5Z"]
  expect line_ends(tab, "seesaw") == [front_to_back]
  expect line_ends(tab, "clover") == [across, front_to_back]
  expect line_ends(tab, "star")
    == [across, "280.0 457.6 to 720.0 762.4", "720.0 457.6 to 280.0 762.4"]
}

test "the flea and the prizes are drawn above their spots" {
  tab = open_tab("/")
  expect place_of(tab, "#flea") == Point { x: 500.0, y: 516.4 }
  expect place_of(tab, "[data-prize=sugar]") == Point { x: 412.0, y: 334.8 }
  expect place_of(tab, "[data-prize=crown]") == Point { x: 500.0, y: 185.2 }
}

test "the center swings as far as Halo's meter says, and glows on its way down" {
  tab = start_game()
  dive(tab)
  var widest = 0.0, last = place_of(tab, "#shadow").y
  for _ in 0..14 {
    wait(200ms)
    (y, color) = (place_of(tab, "#shadow").y, center_color(tab))
    widest = max(widest, (y - 610.0).abs())
    if (y - 610.0).abs() < 1.2 { expect (color.b > color.r) == (y > last) }
    last = y
  }

  // A level of 100 would move it by 18 units of the picture.
  expect widest.is_near(0.18 * F64(levels(tab)[0]), 0.3)
}

test "random clicking and typing never breaks the page" {
  set_time_limit(3m)
  tab = start_game()
  tab.set_frame_rate(2)
  tab.run_random_steps(30)
  expect levels(tab).size == 4
}

test "a pattern has one color on its lines, meter, tag and light, and the light follows its level" {
  tab = start_game()
  tab.point_at(css("#scene"), 860.0, 660.0)
  wait(900ms)
  dive(tab)
  colors = [
    ("halo", "#45dcff", "rgb(69, 220, 255)"),
    ("seesaw", "#ff62a8", "rgb(255, 98, 168)"),
    ("clover", "#7df069", "rgb(125, 240, 105)"),
    ("star", "#a98cff", "rgb(169, 140, 255)"),
  ]
  for i, (name, hex, rgb) in colors {
    expect tab.attribute(css(".lines[data-pattern={name}]"), "stroke") == hex
    expect tab.attribute(css(".meter[data-pattern={name}]"), "style") == "color: {rgb};"
    expect tab.attribute(css(".tag[data-pattern={name}]"), "style") == "color: {rgb};"
    light = tab.attribute(css(".theater > div:nth-child({i + 1})"), "style") else ""
    opacity = F64(levels(tab)[i] / 2) / 100.0
    expect light.starts_with("color: {rgb};") and light.ends_with("opacity: {opacity};")
  }
}
