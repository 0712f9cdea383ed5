// How the flea flies, dives and bounces.
import ./gong { Gong }
import ./patterns { Pattern }
import ./spot { Spot }

// The rules move in fixed ticks, so the game is the same on every screen.
pub const ticks_per_second = 120
pub const tick = 1.0 / F64(ticks_per_second)

// She hops this high by herself, and the gong adds the rest.
pub const own_hop = 0.26
pub const highest_throw = 1.2
const throw_per_swing = 0.6

const gravity = 1.6
const dive_speed = 2.8

// She's so light that she floats down, which gives the player time to read the metal.
const float_speed = 0.17

const light_landing = 0.012
const hardest_dive = 0.26
const longest_useful_dive = 0.55

const steering_radius = 0.94
const pointer_speed = 1.6
const key_speed = 0.85

// A pointer names a spot to fly over, and keys name a direction.
pub type Steering = hover | toward(Spot) | along(Spot)

pub data Controls { steering: Steering = :hover, holds_dive: Bool = false }

// A dive key that's still held from the last dive is ignored while she's `rebounding`.
pub type Motion = flying | diving(from_height: F64) | rebounding

pub data Flea {
  spot: Spot = Spot {},
  height: F64 = own_hop,
  drift: Spot = Spot {},
  climb: F64 = 0.0,
  motion: Motion = :flying,
}

pub fn Flea.is_diving(self) -> Bool { @motion is :diving(_) }

// Whether a new dive would begin in the next tick.
pub fn Flea.begins_dive(self, controls: Controls) -> Bool {
  not @is_diving() and @next_motion(controls.holds_dive) is :diving(_)
}

// The limit on her drift keeps the next tick's numbers in range.
pub spec fn Flea.is_over_gong(self) -> Bool {
  @spot.fits(1.0) and @spot.x * @spot.x + @spot.y * @spot.y <= 0.95 * 0.95 and @drift.fits(2.0)
}

// The page steers by spots and directions that fit in 1, which is far inside this range.
pub spec fn Steering.is_in_range(self) -> Bool {
  match self {
    :hover => true
    :toward(spot) | :along(spot) => spot.fits(1e6)
  }
}

// Moves her through the air for one tick.
pub fn Flea.fly(edit self, controls: Controls) {
  claim if old @is_over_gong() and controls.steering.is_in_range() { @is_over_gong() }

  @motion = @next_motion(controls.holds_dive)
  if @is_diving() {
    @drift = Spot {}
    @climb = -dive_speed
  } else {
    @drift += (@wanted_drift(controls.steering) - @drift) * (22.0 * tick)
    @climb = max(@climb - gravity * tick, -float_speed)
  }

  @spot = (@spot + @drift * tick).limited_to(steering_radius)
  @height += @climb * tick
}

fn Flea.next_motion(self, holds_dive: Bool) -> Motion {
  if not holds_dive { return :flying }
  match @motion {
    :diving(_) => @motion
    :rebounding if @climb > 0.0 => :rebounding
    :rebounding | :flying => :diving(@height)
  }
}

fn Flea.wanted_drift(self, steering: Steering) -> Spot {
  claim if @spot.fits(1.0) and steering.is_in_range() { result.fits(1.7) }

  match steering {
    :hover => Spot {}
    :toward(target) => ((target - @spot) * 8.0).limited_to(pointer_speed)
    :along(direction) => direction.limited_to(1.0) * key_speed
  }
}

pub fn Flea.has_reached(self, gong: Gong) -> Bool {
  @climb < 0.0 and @height <= gong.height_at(@spot)
}

// The gong throws her up by as much as it's vibrating where she lands.
pub fn throw_height(gong: Gong, spot: Spot) -> F64 {
  min(own_hop + throw_per_swing * gong.swing_at(spot), highest_throw)
}

// About how long she takes to rise to the top of a throw, and float back down to a height.
pub fn seconds_aloft(throw: F64, down_to: F64) -> F64 {
  (2.0 * throw / gravity).sqrt() + (throw - down_to) / float_speed
}

// Keys are the slowest way to steer, and only go straight or diagonally.
pub fn seconds_by_keys(from: Spot, to: Spot) -> F64 {
  (across, along) = ((to.x - from.x).abs(), (to.y - from.y).abs())
  diagonal = min(across, along)
  (diagonal.hypot(diagonal) + (across - along).abs()) / key_speed
}

pub fn Flea.bounce(edit self, edit gong: Gong) {
  // Landing on a pattern's line neither feeds nor damps it.
  claim every pattern: Pattern {
    if pattern.is_motionless_at(old @spot) { identical(gong.wave(pattern), old gong.wave(pattern)) }
  }

  gong.strike(@spot, @force())
  @height = gong.height_at(@spot)
  @climb = (2.0 * gravity * (throw_height(gong, @spot) - @height)).sqrt()
  @motion = :rebounding
}

fn Flea.force(self) -> F64 {
  :diving(from_height) = @motion else return light_landing
  light_landing + hardest_dive * min((from_height - @height) / longest_useful_dive, 1.0)
}
