// Steps and questions that the page tests share.
import test_tabs { BrowserTab, css, open_tab, wait }
import ./camera { Point }

pub fn start_game() -> BrowserTab {
  tab = open_tab("/")
  tab.set_frame_rate(10)
  tab.click("Play")
  tab
}

// Where a piece of the picture is drawn, read from its `translate(x y)`.
pub fn place_of(tab: BrowserTab, selector: Str) -> Point {
  transform = tab.attribute(css(selector), "transform") else panic("it has no transform")
  numbers = transform.replace("translate(", "").replace(")", "").split(' ').list()
  [x, y] = numbers.filter_map(number => number.to_float()) else panic("it isn't translated")
  Point { x, y }
}

pub fn is_diving(tab: BrowserTab) -> Bool { tab.attribute(css("#flea"), "data-pose") == "diving" }

// The meters' numbers for Halo, Seesaw, Clover and Star.
pub fn levels(tab: BrowserTab) -> List<Int> {
  tab.texts(css(".meter .level")).map(text => text.to_int() else panic("a level is a number"))
}

// Holds Space until she has landed from her own small hop.
pub fn dive(tab: BrowserTab) {
  tab.key_down("space")
  wait(350ms)
  tab.key_up("space")
}
