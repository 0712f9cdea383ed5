// Ways to build the gongs, spots and globes that tests need.
import math { tau }
import ./gong { Gong, Wave }
import ./prizes { Globe, Prize }
import ./shows { Show }
import ./spot { Spot }

// A gong with these levels of Halo, Seesaw, Clover and Star, all at the same phase.
pub fn gong_at(levels: [Int], phase: F64 = 0.0) -> Gong {
  var result = Gong {}
  for i, level in levels {
    result.waves[i] = Wave { strength: F64(level) / 100.0, phase }
  }

  result
}

// Generated floats are mostly huge or tiny, so these spread bytes over the real ranges.
pub data AnyGong { waves: [(u8, u8); 4] }

pub fn AnyGong.gong(self) -> Gong {
  var result = Gong {}
  for i, (strength, phase) in @waves {
    result.waves[i] = Wave { strength: F64(strength) / 255.0, phase: F64(phase) / 256.0 * tau }
  }

  result
}

pub data AnySpot { radius: u8, angle: u8 }

pub fn AnySpot.spot(self) -> Spot { Spot.polar(F64(@radius) / 255.0, F64(@angle) / 256.0 * tau) }

pub fn in_show_1(prize: Prize) -> Globe { Show(1).globe(prize) }
