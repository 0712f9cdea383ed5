// The prizes. Each hangs in a glass globe, which only its own mixture of patterns can shatter.
import json { Json }
import ./flea { Flea }
import ./gong { Gong }
import ./patterns { Pattern }
import ./spot { Spot }

// The flea touches a prize when she's this close to it.
pub const touching_distance = 0.09

// A pattern that isn't part of a mixture has to be at this level or under it.
pub const hushed_level = 30

// `level` is what each pattern in the mixture has to reach.
pub table Prize | title: Str   | level: Int | x: F64 | y: F64 | height: F64 {
  sugar         | "Sugar cube" | 40         | -0.2   | -0.5   | 0.46
  cherry        | "Cherries"   | 50         | 0.68   | -0.3   | 0.52
  key           | "Key"        | 50         | -0.8   | -0.1   | 0.62
  feather       | "Feather"    | 55         | 0.26   | -0.6   | 0.55
  gem           | "Sapphire"   | 60         | -0.52  | -0.35  | 0.8
  moon          | "Moon"       | 60         | 0.55   | 0.15   | 1.0
  crown         | "Crown"      | 70         | 0.0    | 0.0    | 1.12
}

pub Prize is Json

pub fn Prize.spot(self) -> Spot { Spot { x: @x, y: @y } }

pub table wants(prize: Prize, pattern: Pattern) -> Bool {
  :sugar   | :halo                       => true
  :cherry  | :seesaw                     => true
  :key     | :halo or :star              => true
  :feather | :clover                     => true
  :gem     | :seesaw or :star            => true
  :moon    | :halo or :seesaw or :clover => true
  :crown   | _                           => true
  _        | _                           => false
}

// The levels that will do for one pattern, including both ends.
pub data Band { low: Int, high: Int }

pub fn Prize.band(self, pattern: Pattern) -> Band {
  if wants(self, pattern) {
    Band { low: @level, high: 100 }
  } else {
    Band { low: 0, high: hushed_level }
  }
}

pub fn Band.has(self, level: Int) -> Bool { @low <= level <= @high }

pub fn Prize.rings_with(self, gong: Gong) -> Bool {
  claim result == (every pattern: Pattern {
    if wants(self, pattern) {
      gong.level(pattern) >= @level
    } else {
      gong.level(pattern) <= hushed_level
    }
  })

  Pattern.all.all(pattern => @band(pattern).has(gong.level(pattern)))
}

pub proof fn mixtures_differ(first: Prize, second: Prize, gong: Gong) {
  // No sound will do for two prizes.
  claim if first.rings_with(gong) and second.rings_with(gong) { first == second }
}

pub fn Prize.is_touched_by(self, flea: Flea) -> Bool {
  // She touches it within 9% of the gong's radius, in a straight line, give or take a rounding.
  spec x = flea.spot.x - @x
  spec y = flea.spot.y - @y
  spec z = flea.height - @height
  spec distance = (x * x + y * y + z * z).sqrt()
  claim if distance <= 0.09 - 1e-9 { result }
  claim if result { distance <= 0.09 + 1e-9 }

  // No prize is taken from the metal, or from the hop that she makes by herself.
  claim if flea.height <= 0.35 { not result }

  (across, along, up) = (flea.spot.x - @x, flea.spot.y - @y, flea.height - @height)
  across * across + along * along + up * up <= touching_distance * touching_distance
}

// The glass shatters once it has rung for this many ticks in a row.
pub const ticks_to_shatter = 90

pub type Stage = in_glass(ticks_rung: Int) | bare | collected

// What becomes of a prize in one tick.
pub fn Stage.next(self, prize: Prize, gong: Gong, flea: Flea) -> Stage {
  match self {
    :in_glass(_) if not prize.rings_with(gong) => :in_glass(0)
    :in_glass(ticks) if ticks < ticks_to_shatter - 1 => :in_glass(ticks + 1)
    :in_glass(_) => :bare
    :bare => if prize.is_touched_by(flea) { :collected } else { :bare }
    :collected => :collected
  }
}
