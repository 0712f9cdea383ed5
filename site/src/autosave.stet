// Saves the game as it's played, and follows what other tabs save. Tabs on the same show have the
// same game, since one that fell behind would save over the prizes won since.
import storage
import ./saved
import ./session
import ./shows { ShowNumber, last_show }

live progress = session.game.progress()

task save {
  run while session.phase == :playing
  restart on @progress

  // A tab that was frozen may not have heard of another's save.
  number = session.show_number
  if saved.is_behind(number) { follow_save(number) } else { saved.keep(session.game) }
}

live other_tabs = storage.watch(saved.key_prefix, on.outside_change: follow_other_tabs())

fn follow_other_tabs() {
  for number in 1..=last_show {
    if saved.is_behind(number) { follow_save(number) }
  }
}

fn follow_save(number: ShowNumber) {
  saved.catch_up(number)
  if number == session.show_number { session.take_up_save() }
}
