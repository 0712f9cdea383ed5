// What the browser keeps between visits: each show's game in progress and best time, and which show
// was played last.
import json { Json }
import storage
import widgets/toasts
import ./game { Game, Progress }
import ./shows { ShowNumber, last_show }

pub data Saved { progress: Progress = Progress {}, best_seconds: u32? = none }
Saved is Json { is_saved = true }

pub const key_prefix = "game"

// Each show has its own key, so tabs on different shows never write to the same one. Show 1's is
// from before there were others.
fn key_of(number: ShowNumber) -> Text {
  if number == 1 { key_prefix } else { "{key_prefix}/{number}" }
}

fn unread_key_of(number: ShowNumber) -> Text { "{key_of(number)}.unread" }

fn replaced_key_of(number: ShowNumber) -> Text { "{key_of(number)}.replaced" }

pub proof fn keys_differ(first: ShowNumber, second: ShowNumber) {
  // No show is saved over another, or put aside over another.
  claim if key_of(first) == key_of(second) { first == second }
  claim unread_key_of(first) != key_of(second)
  claim replaced_key_of(first) != key_of(second)
}

// `text` is what the browser had when this tab last looked. If it refuses a save, `saved` is ahead
// of that, and lasts until the page is closed.
data Entry { text: Text?, saved: Saved? }

var entries: List<Entry> = List.filled_by(last_show, i => read(i + 1))
var is_failing = false

live last_played_slot = storage.slot<ShowNumber>("last_played", 1, shows_notice: false)
pub live last_played: ShowNumber = @last_played_slot.value

fn read(number: ShowNumber) -> Entry {
  text = Storage.get(:local, key_of(number)) else return Entry { text: none, saved: none }
  Entry { text, saved: json.try_decode<Saved>(text) }
}

// It's none for a show that hasn't been begun.
pub fn of(number: ShowNumber) -> Saved? { @entries[number - 1].saved }

// Whether another tab has saved this show since this one last looked.
pub fn is_behind(number: ShowNumber) -> Bool {
  Storage.get(:local, key_of(number)) != @entries[number - 1].text
}

// An entry that isn't behind is left alone, since it may have progress that the browser refused.
pub fn catch_up(number: ShowNumber) {
  if is_behind(number) { @entries[number - 1] = read(number) }
}

pub fn keep(game: Game) {
  number = game.show.number
  saved = save_for(game, of(number)?.best_seconds)
  text = json.encode(saved)
  is_stored = write(number, text)

  @entries[number - 1].saved = saved
  if is_stored { @entries[number - 1].text = text }
  warn_of_new_failure(is_stored)
  note_played(number)
}

// After a win, the next visit to that show begins a new game.
fn save_for(game: Game, best_seconds: u32?) -> Saved {
  progress = game.progress()
  if not game.is_won() { return Saved { progress, best_seconds } }
  Saved { best_seconds: min(progress.seconds, best_seconds else progress.seconds) }
}

// Returns whether the browser took it.
fn write(number: ShowNumber, text: Str) -> Bool {
  claim before Storage.set(_, key, _) {
    key == key_of(number) or key == unread_key_of(number) or key == replaced_key_of(number)
  }

  if @entries[number - 1].text is some(earlier) { copy_aside_if_unknown(number, earlier) }
  Storage.set(:local, key_of(number), text)
}

// A save that can't be read, or not all of it, may be a later version's. If there's no room for a
// copy, today's progress comes first.
fn copy_aside_if_unknown(number: ShowNumber, text: Str) {
  if json.try_decode<Saved>(text) is none {
    _ = Storage.set(:local, unread_key_of(number), text)
  } else if has_unknown_details(text) {
    _ = Storage.set(:local, replaced_key_of(number), text)
  }
}

fn has_unknown_details(text: Str) -> Bool {
  _ = json.decode_saved<Saved>(text) catch _ { return true }
  false
}

// The game is saved every second, so the player is only told of the first failure in a row.
fn warn_of_new_failure(is_stored: Bool) {
  if not is_stored and not @is_failing {
    toasts.show("Your changes couldn't be saved on this device.", kind: :error)
  }

  @is_failing = not is_stored
}

// This is a function so that app.stet's claim on who writes to storage can excuse just this line,
// and not all of `keep`.
fn note_played(number: ShowNumber) { @last_played_slot.set(number) }
