// What the gong sounds like, worked out from the same strengths that shape its surface.
import ./gong { Gong }
import ./patterns { Pattern }

// `body` is the volume of a pattern's note, and `shimmer` that of the clashing overtones above it.
pub data Tone { body: F64, shimmer: F64 }

fn tone_of(gong: Gong, pattern: Pattern) -> Tone {
  claim result.body == gong.strength(pattern)
  claim 0.0 <= result.shimmer <= result.body

  // As on a real gong, the overtones come in late, which turns a loud note into a roar.
  strength = gong.strength(pattern)
  Tone { body: strength, shimmer: strength * strength }
}

// All that's sounded: a tone for each pattern, in their order.
pub fn tones_of(gong: Gong) -> List<Tone> {
  claim result.size == Pattern.all.size
  claim every pattern: Pattern { result[Int(pattern)].body == gong.strength(pattern) }

  Pattern.all.map(pattern => tone_of(gong, pattern))
}

pub proof fn heard_when_seen(gong: Gong, pattern: Pattern) {
  // A pattern that lifts or lowers the metal at all is sounding.
  claim if gong.wave(pattern).lift().abs() > 0.0 { tone_of(gong, pattern).body > 0.0 }
}
