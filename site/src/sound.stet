// Keeps the speaker in step with the gong that's on the screen. The page makes no other sound.
import storage
import ./patterns { Pattern }
import ./session
import ./speaker { Speaker }
import ./tones { tone_of }

live setting = storage.slot("sound", true)
pub live is_on = @setting.value

pub fn toggle() { @setting.set(not @is_on) }

task follow_gong {
  restart on session.game.gong, session.phase, @is_on

  if @is_on and session.phase == :playing {
    Speaker.play(Pattern.all.map(pattern => tone_of(session.game.gong, pattern)))
  } else {
    Speaker.hush()
  }
}
