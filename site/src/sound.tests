import test_tabs { BrowserTab, css, open_tab, wait }
import ./page_helpers { advice, dive, levels, start_game }
import ./tones { Tone }

type FakeSpeaker {}

FakeSpeaker is Speaker {
  fn play(self, _tones: [Tone]) {}
  fn hush(self) {}
}

with test_tabs, Speaker = FakeSpeaker {}

fn last_heard() -> List<Int> {
  call = Speaker.play.calls.last() else panic("nothing was played")
  call.args.tones.map(tone => (100.0 * tone.body).round().to_int_clamped())
}

test "in every frame, the speaker plays the levels that the meters show" {
  tab = start_game()
  tab.point_at(css("#scene"), 860.0, 660.0)
  wait(900ms)
  tab.key_down("space")
  for _ in 0..15 {
    wait(100ms)
    shown = levels(tab)
    expect last_heard() == shown
  }

  expect last_heard().all(level => level > 0)
}

test "turning the sound off hushes it, and is remembered" {
  tab = start_game()
  dive(tab)
  hushes = Speaker.hush.calls.size
  tab.click("Sound")
  expect Speaker.hush.calls.size > hushes

  plays = Speaker.play.calls.size

  // A page pauses as it unloads, when it can no longer reach a test's fake, so this pauses it
  // first. app.tests reloads in the middle of play, with the real speaker.
  tab.hide()
  tab.show()
  tab.reload()
  tab.click("Play")
  dive(tab)
  expect Speaker.play.calls.size == plays
  tab.click("Sound")
  expect Speaker.play.calls.size > plays and last_heard() == levels(tab)
}

test "turning the sound off in a tab on another show silences this one too" {
  tab = start_game()
  dive(tab)
  expect last_heard() == [14, 0, 0, 0]
  open_tab("/?show=2").click("Sound")
  expect tab.attribute("Sound", "aria-pressed") == "false"

  plays = Speaker.play.calls.size
  wait(1s)
  expect advice(tab) == "Feed Halo" and levels(tab)[0] > 0 and Speaker.play.calls.size == plays
}

test "a hidden tab falls silent" {
  tab = start_game()
  dive(tab)
  hushes = Speaker.hush.calls.size
  tab.hide()
  expect Speaker.hush.calls.size == hushes + 1
}

test "the speaker follows a dive that's taken back, without waiting for a frame" {
  tab = start_game()
  dive(tab)
  expect last_heard() == [14, 0, 0, 0]
  tab.press("b")
  call = Speaker.play.calls.last() else panic("nothing was played")
  expect call.args.tones == List.filled(4, Tone { body: 0.0, shimmer: 0.0 })
}
