// What the browser keeps between visits: the game in progress, and the best time.
import json { Json }
import storage
import ./game { Progress }

data Saved { progress: Progress = Progress {}, best_seconds: u32? = none }
Saved is Json

pub var saves_by_other_tabs = 0

live slot = storage.slot("game", Saved {}, on.outside_change: @saves_by_other_tabs += 1)

pub live progress = @slot.value.progress
pub live best_seconds = @slot.value.best_seconds

pub fn keep_progress(latest: Progress) { @slot.change(it => it.progress = copy latest) }

// The next visit begins a new game.
pub fn keep_win(seconds: u32) {
  @slot.change(it => it = Saved { best_seconds: min(seconds, it.best_seconds else seconds) })
}
