// A mixture is the sound that shatters one prize's glass: a band of levels for each pattern.
import ./gong { Gong }
import ./patterns { Pattern }

// The levels that will do for one pattern, including both ends.
pub data Band { low: Int, high: Int }

pub const hushed = Band { low: 0, high: 30 }
pub const middle = Band { low: 40, high: 60 }
pub const loud = Band { low: 70, high: 100 }

pub fn Band.has(self, level: Int) -> Bool { @low <= level <= @high }

pub fn Band.in_words(self) -> Text {
  if @low == 0 {
    "{@high} or less"
  } else if @high == 100 {
    "{@low} or more"
  } else {
    "{@low} to {@high}"
  }
}

expect [hushed, middle, loud].map(band => band.in_words())
  == ["30 or less", "40 to 60", "70 or more"]

pub data Mixture { bands: [Band; 4] }

pub fn Mixture.band(self, pattern: Pattern) -> Band { @bands[Int(pattern)] }

// Patterns that have the same band are named together, and the loudest come first.
pub fn Mixture.in_words(self) -> Text {
  var phrases = List<Text>()
  for band in Set.of(@bands.sorted_by(band => -band.low)) {
    names = Pattern.all.filter(pattern => @band(pattern) == band).map(pattern => "{pattern.title}")
    phrases.push("{listed(names, " and ")} at {band.in_words()}")
  }

  listed(phrases, ", and ")
}

fn listed(items: [Text], last_joint: Str) -> Text {
  last = items.size - 1
  if last == 0 { items[0] } else { "{items[..last].join(", ")}{last_joint}{items[last]}" }
}

expect Mixture { bands: [middle, hushed, loud, middle] }.in_words()
  == "Clover at 70 or more, Halo and Star at 40 to 60, and Seesaw at 30 or less"

pub fn Mixture.is_sounded_by(self, gong: Gong) -> Bool {
  claim result == (every pattern: Pattern {
    @bands[Int(pattern)].low <= gong.level(pattern) <= @bands[Int(pattern)].high
  })

  Pattern.all.all(pattern => @band(pattern).has(gong.level(pattern)))
}

// Whether some pattern has no level that would do for both.
pub fn Mixture.excludes(self, other: Mixture) -> Bool {
  Pattern.all.any(pattern => {
    (mine, theirs) = (@band(pattern), other.band(pattern))
    mine.high < theirs.low or theirs.high < mine.low
  })
}

// Whether no sound would do for two of these.
pub fn are_apart(mixtures: [Mixture]) -> Bool {
  claim result == (every later in 0..mixtures.size {
    every earlier in 0..later { mixtures[earlier].excludes(mixtures[later]) }
  })

  for later in 0..mixtures.size {
    if mixtures[..later].any(earlier => not earlier.excludes(mixtures[later])) { return false }
  }

  true
}
