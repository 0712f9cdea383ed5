// Ways to build and read the gongs, spots and globes that the rules' tests need.
import math { tau }
import ./gong { Gong, Wave }
import ./patterns { Pattern }
import ./prizes { Globe, Prize }
import ./shows { Show }
import ./spot { Spot }

// A gong with these levels of Halo, Seesaw, Clover and Star, all at the same phase.
pub fn gong_at(levels: [Int], phase: F64 = 0.0) -> Gong {
  var result = Gong {}
  for i, level in levels {
    result.waves[i] = Wave { strength: F64(level) / 100.0, phase }
  }

  result
}

// A gong on which only this pattern is sounding.
pub fn alone(pattern: Pattern, level: Int, phase: F64) -> Gong {
  gong_at(Pattern.all.map(other => if other == pattern { level } else { 0 }), phase: phase)
}

pub fn levels_of(gong: Gong) -> List<Int> { Pattern.all.map(pattern => gong.level(pattern)) }

// Generated floats are mostly huge or tiny, so these spread bytes over the real ranges.
pub data AnyGong { waves: [(u8, u8); 4] }

pub fn AnyGong.gong(self) -> Gong {
  var result = Gong {}
  for i, (strength, phase) in @waves {
    result.waves[i] = Wave { strength: F64(strength) / 255.0, phase: F64(phase) / 256.0 * tau }
  }

  result
}

pub data AnySpot { radius: u8, angle: u8 }

pub fn AnySpot.spot(self) -> Spot { Spot.polar(F64(@radius) / 255.0, F64(@angle) / 256.0 * tau) }

pub fn in_show_1(prize: Prize) -> Globe { Show(1).globe(prize) }

// The 999 shows in ten batches, so that a test of them all can run as ten short cases.
pub fn shows_in_batch(batch: Int) -> List<Int> {
  List.filled_by(100, i => 100 * batch + i).filter(number => number > 0)
}
