// Keeps the speaker in step with the gong that's on the screen. The page makes no other sound.
import storage
import ./session
import ./speaker { Speaker }
import ./tones { tones_of }

live setting = storage.slot("sound", true)
pub live is_on = @setting.value

pub fn toggle() { @setting.set(not @is_on) }

task follow_gong {
  restart on session.game.gong, session.phase, @is_on

  if @is_on and session.phase == :playing {
    Speaker.play(tones_of(session.game.gong))
  } else {
    Speaker.hush()
  }
}
