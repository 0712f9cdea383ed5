// The prizes. Each hangs in a glass globe, which only its own mixture of patterns can shatter.
import json { Json }
import ./flea { Flea }
import ./gong { Gong }
import ./mixtures { Mixture }
import ./spot { Spot }

// The flea touches a prize when she's this close to it.
pub const touching_distance = 0.09

pub table Prize | title: Str   | height: F64 {
  sugar         | "Sugar cube" | 0.46
  cherry        | "Cherries"   | 0.52
  key           | "Key"        | 0.62
  feather       | "Feather"    | 0.55
  gem           | "Sapphire"   | 0.8
  moon          | "Moon"       | 1.0
  crown         | "Crown"      | 1.12
}

pub Prize is Json

// A prize as it hangs in one show.
pub data Globe { prize: Prize, mixture: Mixture, spot: Spot }

pub fn Globe.rings_with(self, gong: Gong) -> Bool { @mixture.is_sounded_by(gong) }

pub fn Globe.is_touched_by(self, flea: Flea) -> Bool {
  // She touches it within 9% of the gong's radius, in a straight line, give or take a rounding.
  spec x = flea.spot.x - @spot.x
  spec y = flea.spot.y - @spot.y
  spec z = flea.height - @prize.height
  spec distance = (x * x + y * y + z * z).sqrt()
  claim if distance <= 0.09 - 1e-9 { result }
  claim if result { distance <= 0.09 + 1e-9 }

  // No prize is taken from the metal, or from the hop that she makes by herself.
  claim if flea.height <= 0.35 { not result }

  (across, along, up) = (flea.spot.x - @spot.x, flea.spot.y - @spot.y, flea.height - @prize.height)
  across * across + along * along + up * up <= touching_distance * touching_distance
}

// The glass shatters once it has rung for this many ticks in a row.
pub const ticks_to_shatter = 90

pub type PrizeState = in_glass(ticks_rung: Int) | bare | collected

// What becomes of a prize in one tick.
pub fn PrizeState.next(self, globe: Globe, gong: Gong, flea: Flea) -> PrizeState {
  match self {
    :in_glass(_) if not globe.rings_with(gong) => :in_glass(0)
    :in_glass(ticks) if ticks < ticks_to_shatter - 1 => :in_glass(ticks + 1)
    :in_glass(_) => :bare
    :bare => if globe.is_touched_by(flea) { :collected } else { :bare }
    :collected => :collected
  }
}
