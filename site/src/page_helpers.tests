// Steps and questions that the page tests share.
import test_tabs { BrowserTab, becomes_true, css, open_blank_tab, open_tab, wait }
import ./camera { Point }

// The save of a game with all seven prizes, which would take a test too long to play for. It's
// written out by hand, so that a change in the saves' format fails the tests.
pub fn won_save(seconds: Int, best_seconds: Int? = none) -> Text {
  collected = `["sugar","cherry","key","feather","gem","moon","crown"]`
  best = if best_seconds is some(time) { ",\"best_seconds\":{time}" } else { "" }
  "\{\"progress\":\{\"collected\":{collected},\"seconds\":{seconds}}{best}}"
}

// Opens the page in a browser that already has these texts under these keys.
pub fn open_with_storage(stored: [(Str, Str)], address: Str = "/") -> BrowserTab {
  tab = open_blank_tab()
  for (key, text) in stored { tab.store(:local, key, text) }
  tab.visit(address)
  tab.set_frame_rate(10)
  tab
}

pub fn start_game(address: Str = "/") -> BrowserTab {
  tab = open_tab(address)
  tab.set_frame_rate(10)
  tab.click("Play")
  tab
}

// Presses Play in a browser that has this save of show 1.
pub fn resume(saved_text: Str) -> BrowserTab {
  tab = open_with_storage([("game", saved_text)])
  tab.click("Play")
  tab
}

pub fn open_window(width: Int, height: Int, has_touch: Bool, address: Str = "/") -> BrowserTab {
  tab = open_blank_tab()
  if has_touch { tab.add_touch_screen() }
  tab.resize(width, height)
  tab.visit(address)
  tab.set_frame_rate(10)
  tab
}

pub fn start_on_phone(width: Int, height: Int) -> BrowserTab {
  tab = open_window(width, height, true)
  tab.tap("Play")
  tab
}

// Presses a button that sets the game playing, and pauses after a while.
pub fn play_for(tab: BrowserTab, button: Str, time: Duration) {
  tab.set_frame_rate(10)
  tab.click(button)
  wait(time)
  tab.click("Pause")
}

pub fn go_to_show(tab: BrowserTab, typed: Str) {
  tab.click("Shows")
  tab.type("Show number", typed)
  tab.press("enter")
}

// Each row of the Shows dialog has a show, its prizes and its best time.
pub fn listed_shows(tab: BrowserTab) -> List<Text> { tab.texts(css("tbody tr:has(button)")) }

pub fn confirm_start_over(tab: BrowserTab) {
  tab.click("Start over")
  tab.click("Yes, start over")
}

// Where a piece of the picture is drawn, read from its `translate(x y)`.
pub fn place_of(tab: BrowserTab, selector: Str) -> Point {
  transform = tab.attribute(css(selector), "transform") else panic("it has no transform")
  numbers = transform.replace("translate(", "").replace(")", "").split(' ').list()
  [x, y] = numbers.filter_map(number => number.to_float()) else panic("it isn't translated")
  Point { x, y }
}

// The meters' numbers for Halo, Seesaw, Clover and Star.
pub fn levels(tab: BrowserTab) -> List<Int> {
  tab.texts(css(".meter .level")).map(text => text.to_int() else panic("a level is a number"))
}

pub fn is_rising(tab: BrowserTab) -> Bool { tab.attribute(css("#flea"), "data-pose") == "leaping" }

pub fn is_diving(tab: BrowserTab) -> Bool { tab.attribute(css("#flea"), "data-pose") == "diving" }

// What a tag promises that a dive would do to its pattern, which is negative if it would damp it.
pub fn promise(tab: BrowserTab, tag: Str = ".tag[data-pattern=halo]") -> Int {
  words = tab.texts(css("{tag} .change")).join("")
  if words == "still" { return 0 }
  words.replace("▲", "").replace("▼", "-").to_int() else panic("the tag has a number")
}

// Holds Space until she has landed from her own small hop.
pub fn dive(tab: BrowserTab) {
  tab.key_down("space")
  wait(350ms)
  tab.key_up("space")
}

pub fn advice(tab: BrowserTab) -> Text { tab.texts(css("#advice h2")).join("") }

// Follows the coach's words and the tags until the next prize's glass has shattered.
pub fn shatter_glass(tab: BrowserTab) {
  for _ in 0..1500 {
    if tab.count(css(".goal .glass")) == 0 { return }
    if tab.count(css(".mark")) > 0 and is_time_to_dive(tab) { dive(tab) }
    wait(200ms)
  }

  panic("the glass never shattered")
}

// Frees the next prize, and then points at it until she has touched it.
pub fn collect_prize(tab: BrowserTab) {
  count = tab.texts(css("#count"))
  shatter_glass(tab)
  prize = place_of(tab, ".prize.goal")
  expect becomes_true(8s, () => is_rising(tab))
  tab.point_at(css("#scene"), prize.x, prize.y)
  expect becomes_true(8s, () => tab.texts(css("#count")) != count)
}

// Dives on the center, where she starts, until Halo has reached this level.
pub fn feed_halo(tab: BrowserTab, level: Int) {
  while levels(tab)[0] < level {
    if promise(tab) > 0 { dive(tab) }
    wait(200ms)
  }
}

// Feeds Halo past 40, and pauses once it has faded to just that.
pub fn pause_with_halo_at_40(tab: BrowserTab) {
  feed_halo(tab, 41)
  while levels(tab)[0] > 40 { wait(200ms) }
  tab.click("Pause")
  expect levels(tab) == [40, 0, 0, 0]
}

// The show that's on, its clock and its prizes.
pub fn standing(tab: BrowserTab) -> Text {
  ["#show", "[role=timer]", "#count"].flat_map(part => tab.texts(css(part))).join(", ")
}

// Steers toward the first cross, and says whether she's over it with a good dive to make.
fn is_time_to_dive(tab: BrowserTab) -> Bool {
  mark = place_of(tab, ".mark:first-child")
  shadow = place_of(tab, "#shadow")
  sign = if advice(tab).starts_with("Feed") { 1 } else { -1 }
  gain = sign * promise(tab, tag: ".tag.featured")
  tab.point_at(css("#scene"), mark.x, mark.y)
  gain >= 7 and (shadow.x - mark.x).hypot(shadow.y - mark.y) < 25.0
}
