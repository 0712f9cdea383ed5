// A mixture is the sound that shatters one prize's glass: a band of levels for each pattern.
import ./gong { Gong }
import ./patterns { Pattern }

// The levels that will do for one pattern, including both ends.
pub data Band { low: Int, high: Int }

pub const hushed = Band { low: 0, high: 30 }

pub fn Band.has(self, level: Int) -> Bool { @low <= level <= @high }

pub data Mixture { bands: [Band; 4] }

pub fn Mixture.band(self, pattern: Pattern) -> Band { @bands[Int(pattern)] }

pub fn Mixture.is_sounded_by(self, gong: Gong) -> Bool {
  claim result == (every pattern: Pattern {
    @bands[Int(pattern)].low <= gong.level(pattern) <= @bands[Int(pattern)].high
  })

  Pattern.all.all(pattern => @band(pattern).has(gong.level(pattern)))
}

// Whether some pattern has no level that would do for both.
pub fn Mixture.excludes(self, other: Mixture) -> Bool {
  Pattern.all.any(pattern => {
    (mine, theirs) = (@band(pattern), other.band(pattern))
    mine.high < theirs.low or theirs.high < mine.low
  })
}
