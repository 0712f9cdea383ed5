// What's in view, and what covers what, in windows of each size.
import test_tabs { BoundingBox, BrowserTab, css, wait }
import ./page_helpers { advice, levels, open_window, start_game, start_on_phone, won_save }

with test_tabs

fn window(width: Int, height: Int) -> BoundingBox {
  BoundingBox { x: 0.0, y: 0.0, width: F64(width), height: F64(height) }
}

fn is_inside(box: BoundingBox, frame: BoundingBox) -> Bool {
  frame.x - 0.5 <= box.x <= frame.x + frame.width - box.width + 0.5
    and frame.y - 0.5 <= box.y <= frame.y + frame.height - box.height + 0.5
}

// Whether these are whole in the theater, which cuts off what overhangs it, and clear of each
// other.
fn are_clear(tab: BrowserTab, selector: Str, view_box: BoundingBox) -> Bool {
  (theater, boxes) = (tab.bounding_box(css(".theater")), tab.bounding_boxes(css(selector)))
  for i, box in boxes {
    if not is_inside(box, theater) or boxes[..i].any(other => other.overlaps(box)) { return false }
  }

  is_inside(theater, view_box) and not tab.overflows_horizontally(css(selector))
}

fn shows_stage_and_words(tab: BrowserTab, view_box: BoundingBox) -> Bool {
  stage = tab.bounding_box(css("#scene"))
  stage.width >= 160.0
    and is_inside(stage, view_box)
    and are_clear(tab, "#advice > *, .stage button", view_box)
}

fn shows_controls(tab: BrowserTab, view_box: BoundingBox) -> Bool {
  controls = css(".meter, #dive, #take-back")
  boxes = tab.bounding_boxes(controls)
  boxes.size == 6
    and boxes.all(box => is_inside(box, view_box))
    and not tab.overflows_horizontally(controls)
}

fn hold_dive_button(tab: BrowserTab) {
  tab.finger_down("Hold to dive", 30.0, 20.0)
  wait(350ms)
  tab.finger_up()
}

test "a small, nearly square touch screen has a stage to play on" {
  (width, height) = each((360, 330), (360, 360), (412, 380))
  tab = open_window(width, height, true)
  expect shows_stage_and_words(tab, window(width, height))
  tab.tap("Play")
  expect shows_stage_and_words(tab, window(width, height))
  expect shows_controls(tab, window(width, height))
  hold_dive_button(tab)
  expect levels(tab) == [14, 0, 0, 0]
}

test "at 400% zoom the stage and Play are in view, and the panel scrolls to the rest" {
  tab = open_window(320, 256, false)
  expect shows_stage_and_words(tab, window(320, 256))
  tab.click("Play")
  expect not tab.overflows_horizontally(css("html, aside, .meter, button"))
  for button in ["Go for the crown", "Sound", "Pause", "Shows"] {
    tab.click(button)
    expect is_inside(tab.bounding_box(button), window(320, 256))
  }

  expect tab.texts(css("#next")) == ["Next: Crown"] and tab.is_visible("Show number")
}

test "a short sideways phone shows the dive button and Take back, and they work" {
  (width, height) = each((568, 232), (568, 260), (667, 265))
  tab = start_on_phone(width, height)
  expect shows_stage_and_words(tab, window(width, height))
  expect shows_controls(tab, window(width, height))
  hold_dive_button(tab)
  expect levels(tab) == [14, 0, 0, 0]
  tab.tap("Take back")
  expect levels(tab) == [0, 0, 0, 0]
}

test "the news that the browser can't save is clear of the dive button" {
  tab = start_on_phone(375, 553)
  tab.set_storage_full(true)
  wait(1500ms)
  expect not tab.bounding_box(css(".toast")).overlaps(tab.bounding_box("Hold to dive"))
}

// The Phone layout is the one that puts the panel's header after the meters.
test "the tags are larger just when the window has the Phone layout, and follow its size" {
  tab = start_game()
  phones = [(390, 800), (740, 360), (600, 800), (1280, 500)]
  others = [(1280, 800), (601, 800), (1280, 501), (601, 501)]
  for i, phone in phones {
    for (width, height) in [phone, others[i]] {
      tab.resize(width, height)
      wait(100ms)
      is_phone = tab.bounding_box(css("aside > header")).y > tab.bounding_box(css("#meters")).y
      expect is_phone == ((width, height) == phone)

      unit = tab.bounding_box(css("#scene")).width / 1000.0
      scale = if is_phone { 1.7 } else { 1.0 }
      expect (tab.bounding_box(css(".tag")).width / unit).is_near(56.0 * scale, 0.1)
    }
  }
}

// These have the sizes of phones and tablets, and both sides of each limit in layouts.css.
const widths = [320, 360, 375, 390, 430, 480, 552, 553, 568, 600, 601, 740, 768, 1024]

const heights = [
  232, 256, 279, 280, 330, 360, 399, 400, 454, 500, 501, 519, 520, 553, 600, 640, 700, 701, 740,
  954, 1300,
]

// Tries each size that's at least 320 by 256, or 568 by 232.
fn windows_that_fail(tab: BrowserTab, fits: fn(BoundingBox) -> Bool) -> List<(Int, Int)> {
  var misfits = List<(Int, Int)>()
  for width in widths {
    for height in heights {
      if width < 568 and height < 256 { continue }
      tab.resize(width, height)
      if not fits(window(width, height)) { misfits.push((width, height)) }
    }
  }

  misfits
}

test "any window shows the stage, with the welcome and Play whole and clear of each other" {
  set_time_limit(4m)
  tab = open_window(390, 740, each(true, false))
  expect windows_that_fail(tab, view_box => shows_stage_and_words(tab, view_box)) == []
}

test "any touch screen shows the whole of the coach's longest advice" {
  set_time_limit(4m)
  tab = open_window(390, 740, true, address: "/?show=96")
  tab.tap("Play")
  expect advice(tab) == "Feed Seesaw"
  expect windows_that_fail(tab, view_box => shows_stage_and_words(tab, view_box)) == []
}

fn is_playable(tab: BrowserTab, view_box: BoundingBox) -> Bool {
  [stage, dive, take_back] = tab.bounding_boxes(css("#scene, #dive, #take-back")) else return false

  // Every window has to give the stage 160 pixels. One that's 500 or more either way, as a whole
  // phone's screen is, has room for more, so it's held to 200.
  least_stage = if max(view_box.width, view_box.height) < 500.0 { 160.0 } else { 200.0 }
  shows_controls(tab, view_box)
    and take_back.y == dive.y
    and take_back.x >= dive.x + dive.width
    and min(min(dive.width, take_back.width), take_back.height) >= 44.0
    and is_inside(stage, view_box)
    and stage.width >= least_stage
    and not tab.overflows_horizontally(css("html, aside"))
}

test "any touch screen shows the stage, the meters, the dive button and Take back without scrolling" {
  set_time_limit(4m)
  tab = start_on_phone(390, 740)
  expect windows_that_fail(tab, view_box => is_playable(tab, view_box)) == []
}

// The win arrives as another tab's save.
fn win_and_pause(tab: BrowserTab) {
  tab.click("Play")
  tab.store(:local, "game", won_save(754))

  // Resume is where Play was, so a tap that came sooner would be dropped as half of a double tap.
  wait(1s)
  tab.click("Resume")
  wait(2s)
  tab.press("p")
  expect tab.count(css(".theater button")) == 3
}

test "on a small touch screen, a tap beside the middle of Resume rings on with the game won" {
  set_time_limit(2m)
  (width, height) = each((320, 454), (320, 480), (412, 420), (360, 330), (320, 256))
  tab = open_window(width, height, true)
  win_and_pause(tab)
  expect are_clear(tab, ".theater button", window(width, height))

  resume = tab.bounding_box("Resume")
  tab.finger_down("Resume", resume.width / 2.0 - 20.0, resume.height / 2.0)
  tab.finger_up()
  expect advice(tab) == "Bravo!" and tab.texts(css("#count")) == ["7 of 7 prizes"]
}

test "in any window, the finale's words and buttons are whole, and clear of the banner and Resume" {
  set_time_limit(4m)
  tab = open_window(390, 740, each(true, false))
  win_and_pause(tab)
  parts = "#advice > *, #finale p, .theater button"
  expect windows_that_fail(tab, view_box => are_clear(tab, parts, view_box)) == []
}
