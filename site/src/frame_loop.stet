// Moves the game on in each frame, by as many ticks as have passed.
import ./flea { tick }
import ./input
import ./session

// After a stall, the game skips no further ahead than this many seconds.
const longest_frame = 0.1

task run_game {
  run while session.phase == :playing

  var last_frame = await Window.next_frame(), seconds_owed = 0.0
  loop {
    now = await Window.next_frame()
    seconds_owed += min((now - last_frame) / 1000.0, longest_frame)
    last_frame = now
    while seconds_owed >= tick / 2.0 {
      session.step(input.controls)
      seconds_owed -= tick
    }
  }
}
