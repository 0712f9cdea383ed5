// The gong's state: one wave for each pattern. The surface, the sound and the meters are all
// worked out from this, and none of them keeps a strength of its own.
import math { tau }
import ./patterns { Pattern }
import ./spot { Spot }

// The metal is shown this many times slower than it sounds.
pub const slowdown = 400.0

// How far a pattern at full strength lifts the metal.
pub const greatest_lift = 0.05

// Left alone, a pattern loses half its strength in this many seconds.
const half_life = 35.0

pub type Strength = F64 where 0.0 <= it <= 1.0

pub data Wave { strength: Strength = 0.0, phase: F64 = 0.0 }

// How far the wave has lifted the metal, where its pattern's shape is 1.
pub fn Wave.lift(self) -> F64 { greatest_lift * @strength * @phase.cos() }

// How fast that metal is going down, from -1 to 1.
pub fn Wave.sinking(self) -> F64 { @strength * @phase.sin() }

// A push changes the metal's speed and not its place. So it feeds a wave that's already going its
// way and damps one that's coming to meet it, as on a swing.
fn Wave.pushed(self, push: F64) -> Wave {
  place = @strength * @phase.cos()
  top_speed = (1.0 - place * place).sqrt()
  speed = max(-top_speed, min(@sinking() + push, top_speed))

  // Rounding can take a full strength just past 1.
  Wave { strength: Strength.of(place.hypot(speed)) else 1.0, phase: speed.atan2(place) }
}

pub data Gong { waves: [Wave; 4] = [Wave {}; 4] }

pub fn Gong.wave(self, pattern: Pattern) -> Wave { @waves[Int(pattern)] }

pub fn Gong.strength(self, pattern: Pattern) -> Strength { @wave(pattern).strength }

// A strength as the player reads it, from 0 to 100.
pub fn Gong.level(self, pattern: Pattern) -> Int {
  claim (F64(result) - 100.0 * @waves[Int(pattern)].strength).abs() <= 0.5 + 1e-9

  (@strength(pattern) * 100.0).round().to_int_clamped(0, 100)
}

// A word for how loud all the patterns are together.
pub fn Gong.voice(self) -> Str { word_for(Pattern.all.sum(pattern => @level(pattern))) }

table word_for(total_level: Int) -> Str {
  0         => "Silence"
  1..=39    => "A whisper"
  40..=99   => "A murmur"
  100..=179 => "A hum"
  180..=259 => "A clamor"
  else      => "A roar"
}

pub fn Gong.height_at(self, spot: Spot) -> F64 {
  Pattern.all.sum(pattern => @wave(pattern).lift() * pattern.shape(spot))
}

// How widely a spot vibrates, whatever point its waves have reached.
pub fn Gong.swing_at(self, spot: Spot) -> F64 {
  Pattern.all.sum(pattern => @strength(pattern) * pattern.shape(spot).abs())
}

// Lets the gong ring on, and fade.
pub fn Gong.ring(edit self, seconds: F64) {
  // Only a landing can make a pattern stronger.
  claim every pattern: Pattern { @strength(pattern) <= old @strength(pattern) }

  kept = Strength.of((-seconds / half_life).exp2()) else panic("time ran backward")
  for pattern in Pattern.all {
    edit wave = @waves[Int(pattern)]
    wave.strength *= kept
    wave.phase = (wave.phase + tau * pattern.hertz / slowdown * seconds).floor_mod(tau)
  }
}

// Lands on a spot, which pushes each pattern by as much as that pattern moves there.
pub fn Gong.strike(edit self, spot: Spot, force: F64) {
  // A landing on a pattern's motionless line leaves that pattern exactly as it was.
  claim every pattern: Pattern {
    if pattern.is_motionless_at(spot) { identical(@wave(pattern), old @wave(pattern)) }
  }

  for pattern in Pattern.all {
    if pattern.is_motionless_at(spot) { continue }
    @waves[Int(pattern)] = @wave(pattern).pushed(force * pattern.shape(spot))
  }
}
