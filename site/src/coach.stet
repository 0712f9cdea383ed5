// What the player should try next, and where.
import math { tau }
import ./flea { seconds_aloft, seconds_by_keys, throw_height }
import ./game { Game }
import ./gong { Gong }
import ./mixtures { Mixture }
import ./patterns { Pattern, halo_radius }
import ./prizes { Globe, Prize }
import ./spot { Spot }

pub type Advice =
  | feed(Pattern)
  | damp(Pattern)
  | hold
  | get_louder(cross: Spot)
  | grab(prize: Prize, cross: Spot)
  | play_on

pub fn advise(game: Game, prize: Prize) -> Advice {
  match game.state_of(prize) {
    :in_glass(_) => advise_mixture(game.gong, game.show.globe(prize).mixture)
    :bare => advise_bounce(game.gong, game.show.globe(prize))
    :collected => :play_on
  }
}

fn advise_mixture(gong: Gong, mixture: Mixture) -> Advice {
  wrong = Pattern.all.filter(pattern => not mixture.band(pattern).has(gong.level(pattern)))
  worst = wrong.max_by(pattern => distance_from_band(gong, mixture, pattern)) else return :hold
  if gong.level(worst) < mixture.band(worst).low { :feed(worst) } else { :damp(worst) }
}

// This doesn't round, or the advice would flicker between two patterns that are nearly tied.
fn distance_from_band(gong: Gong, mixture: Mixture, pattern: Pattern) -> F64 {
  (band, level) = (mixture.band(pattern), gong.strength(pattern) * 100.0)
  max(F64(band.low) - level, level - F64(band.high))
}

fn advise_bounce(gong: Gong, globe: Globe) -> Advice {
  if spot_to_grab_from(gong, globe) is some(cross) {
    :grab(globe.prize, cross)
  } else {
    :get_louder(liveliest_spot(gong))
  }
}

// Halo is liveliest at the center, and the other patterns at the rim. She can't be steered past
// 0.94, so this leaves her room to land on either side of a cross.
const rim_cross_radius = 0.88

// Steps of 15 degrees meet every crest: Seesaw's at 0, Clover's at 45, and Star's at 30 and 90.
const steps_in_circle = 24

// The spots where a bounce may be advised. The four quarters of the gong swing alike, so these are
// all in the front right one.
const bounce_spots: List<Spot> = [Spot {}] + List.filled_by(
  steps_in_circle / 4 + 1,
  step => Spot.polar(rim_cross_radius, F64(step) * tau / F64(steps_in_circle)),
)

pub fn liveliest_spot(gong: Gong) -> Spot {
  bounce_spots.max_by(spot => gong.swing_at(spot)) else panic("there are spots")
}

// The liveliest spot in the prize's own quarter from which a bounce would reach it. Fading doesn't
// change which is liveliest, so the cross holds still.
fn spot_to_grab_from(gong: Gong, globe: Globe) -> Spot? {
  bounce_spots
    .map(spot => Spot { x: spot.x.copysign(globe.spot.x), y: spot.y.copysign(globe.spot.y) })
    .filter(spot => can_reach(globe, spot, throw_height(gong, spot)))
    .max_by(spot => gong.swing_at(spot) - handicap(spot, globe))
}

// Star's two crests are equally lively but for rounding, which would move the cross between them as
// the gong fades. This gives such a tie to the one that's nearer the prize. It's larger than the
// rounding, and far smaller than any swing that could be seen.
fn handicap(spot: Spot, globe: Globe) -> F64 { 1e-12 * spot.distance_to(globe.spot) }

// With the distance at which she touches a prize, this allows for a player who's a moment late or
// a little off the cross, and for a landing that damps the gong.
const seconds_to_spare = 0.1

fn can_reach(globe: Globe, from: Spot, throw: F64) -> Bool {
  height = globe.prize.height
  throw >= height
    and seconds_aloft(throw, height) >= seconds_by_keys(from, globe.spot) + seconds_to_spare
}

pub fn Advice.pattern(self) -> Pattern? {
  match self {
    :feed(pattern) | :damp(pattern) => pattern
    else => none
  }
}

// The spots to mark on the gong.
pub fn Advice.marks(self) -> List<Spot> {
  match self {
    :feed(pattern) | :damp(pattern) => purest_spots(pattern)
    :get_louder(cross) | :grab(_, cross) => [cross]
    :hold | :play_on => []
  }
}

// Where the other patterns' lines cross. Clover is never alone, since Seesaw moves wherever it
// does.
fn purest_spots(pattern: Pattern) -> List<Spot> {
  match pattern {
    :halo => [Spot {}]
    :seesaw => on_halo_ring([0.0, 180.0])
    :clover => on_halo_ring([60.0, 120.0, 240.0, 300.0])
    :star => on_halo_ring([90.0, 270.0])
  }
}

fn on_halo_ring(degrees: [F64]) -> List<Spot> {
  degrees.map(angle => Spot.polar(halo_radius, angle.to_radians()))
}

pub fn Advice.headline(self) -> Text {
  match self {
    :feed(pattern) => "Feed {pattern.title}"
    :damp(pattern) => "Hush {pattern.title}"
    :hold => "The glass is ringing!"
    :get_louder(_) => "Louder!"
    :grab(prize, _) => "Grab the {prize.title.lower_ascii()}"
    :play_on => "Bravo!"
  }
}

pub fn Advice.detail(self) -> Text {
  match self {
    :feed(pattern) =>
      "Steer over a cross, and dive as the metal sinks: {pattern.title}'s tag shows ▲."
    :damp(pattern) =>
      "Steer over a cross, and dive as the metal rises: {pattern.title}'s tag shows ▼."
    :hold => "Hold that mixture for a moment."
    :get_louder(_) => "The gong can't throw her that high yet. Feed any pattern."
    :grab(_, _) => "Bounce on the cross, then steer to the ring under the prize."
    :play_on => "The gong is yours. Play it for as long as you like."
  }
}
