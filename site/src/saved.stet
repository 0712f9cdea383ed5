// What the browser keeps between visits: each show's game in progress and best time, and which show
// was played last.
import json { Json }
import storage
import widgets/toasts
import ./game { Game, Progress }
import ./shows { ShowNumber, last_show }

pub data Saved { progress: Progress = Progress {}, best_seconds: u32? = none }
Saved is Json { is_saved = true }

pub const key_prefix = "game"

// Each show has its own key, so tabs on different shows never write to the same one. Show 1's is
// from before there were others.
fn key_of(number: ShowNumber) -> Text {
  if number == 1 { key_prefix } else { "{key_prefix}/{number}" }
}

fn unread_key_of(number: ShowNumber) -> Text { "{key_of(number)}.unread" }

fn replaced_key_of(number: ShowNumber) -> Text { "{key_of(number)}.replaced" }

pub proof fn keys_differ(first: ShowNumber, second: ShowNumber) {
  // No show is saved over another, or put aside over another.
  claim if key_of(first) == key_of(second) { first == second }
  claim unread_key_of(first) != key_of(second)
  claim replaced_key_of(first) != key_of(second)
}

// `text` is what the browser had when this tab last looked. If it refuses a save, `saved` is ahead
// of that, and lasts until the page is closed.
data Entry { text: Text?, saved: Saved? }

var entries: List<Entry> = List.filled_by(last_show, i => read(i + 1))
var is_failing = false

live last_played_slot = storage.slot<ShowNumber>("last_played", 1, shows_notice: false)
pub live last_played: ShowNumber = @last_played_slot.value

fn read(number: ShowNumber) -> Entry {
  text = Storage.get(:local, key_of(number)) else return Entry { text: none, saved: none }
  Entry { text, saved: json.try_decode<Saved>(text) }
}

fn has_unknown_details(text: Str) -> Bool {
  _ = json.decode_saved<Saved>(text) catch _ { return true }
  false
}

// It's none for a show that hasn't been begun.
pub fn of(number: ShowNumber) -> Saved? { @entries[number - 1].saved }

// Returns whether another tab has saved this show since this one last looked.
pub fn read_again(number: ShowNumber) -> Bool {
  if Storage.get(:local, key_of(number)) == @entries[number - 1].text { return false }
  @entries[number - 1] = read(number)
  true
}

// After a win, the next visit to that show begins a new game.
pub fn keep(game: Game) {
  (number, progress) = (game.show.number, game.progress())
  best_seconds = of(number)?.best_seconds
  write(
    number,
    if game.is_won() {
      Saved { best_seconds: min(progress.seconds, best_seconds else progress.seconds) }
    } else {
      Saved { progress, best_seconds }
    },
  )

  note_played(number)
}

fn note_played(number: ShowNumber) { @last_played_slot.set(number) }

fn write(number: ShowNumber, saved: Saved) {
  claim before Storage.set(_, key, _) {
    key == key_of(number) or key == unread_key_of(number) or key == replaced_key_of(number)
  }

  // A save that can't be read, or not all of it, may be a later version's, so it's put aside.
  if @entries[number - 1].text is some(earlier) {
    if json.try_decode<Saved>(earlier) is none {
      _ = Storage.set(:local, unread_key_of(number), earlier)
    } else if has_unknown_details(earlier) {
      _ = Storage.set(:local, replaced_key_of(number), earlier)
    }
  }

  text = json.encode(saved)
  is_stored = Storage.set(:local, key_of(number), text)
  @entries[number - 1].saved = saved
  if is_stored {
    @entries[number - 1].text = text
  } else if not @is_failing {
    toasts.show("Your changes couldn't be saved on this device.", kind: :error)
  }

  @is_failing = not is_stored
}
