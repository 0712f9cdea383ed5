// Deals a show's mixtures and places from its number alone. Links to shows have been sent, so any
// change in what's drawn here, or in what order, gives people different shows.
import random { Rng }
import ./camera { Point }
import ./first_show
import ./mixtures { Band, Mixture, are_apart, hushed, loud, middle }
import ./prizes { Prize, touching_distance }
import ./spot { Spot }

const mixture_seed = 1
const spot_seed = 2

// Every way to want each pattern hushed, middle or loud.
const deck: List<Mixture> = List.filled_by(81, code => Mixture {
  bands: [band_for(code), band_for(code / 3), band_for(code / 9), band_for(code / 27)],
})

fn band_for(code: Int) -> Band { [hushed, middle, loud][code % 3] }

fn suits(mixture: Mixture, prize: Prize) -> Bool {
  sounding = mixture.bands.count(band => band != hushed)
  match prize {
    :sugar | :cherry => sounding == 1
    :key | :feather => sounding == 2
    :gem | :moon => sounding == 3
    :crown => sounding == 4 and mixture.bands.count(band => band == loud) >= 2
  }
}

// A mixture for each prize. An even show also has to differ from the odd ones on either side of it,
// which keeps all neighbors different without dealing every earlier show.
pub fn mixtures_of(number: Int) -> List<Mixture> {
  claim result.size == 7 and are_apart(result)

  if number == 1 { return Prize.all.map(first_show.mixture_of) }

  neighbors: List<List<Mixture>> = if number % 2 == 0 {
    [mixtures_of(number - 1), mixtures_of(number + 1)]
  } else {
    []
  }

  var dice = random.stream(mixture_seed, number)
  loop {
    hand = draw_hand(edit dice)
    if are_apart(hand)
        and hand.count(mixture => mixture.bands.has(middle)) >= 3
        and neighbors.all(other => hand.count(mixture => other.has(mixture)) <= 2) {
      return hand
    }
  }
}

fn draw_hand(edit dice: Rng) -> List<Mixture> {
  Prize.all.map(prize => {
    choices = deck.filter(mixture => suits(mixture, prize))
    choices[dice.below(choices.size)]
  })
}

// A spot for each prize.
pub fn spots_of(number: Int) -> List<Spot> {
  claim result.size == 7

  if number == 1 { return Prize.all.map(first_show.spot_of) }

  var dice = random.stream(spot_seed, number), spots = List<Spot>(), taken = List<Point>()
  while spots.size < Prize.all.size {
    (prize, spot) = (Prize.all[spots.size], draw_spot(edit dice))
    at = camera.middle_of(prize, spot)
    is_new = spot.distance_to(first_show.spot_of(prize)) > touching_distance
    if is_new and has_room(at, taken) {
      spots.push(spot)
      taken.push(at)
    }
  }

  spots
}

// This draws whole percents, since sines and cosines can differ from one browser to another.
fn draw_spot(edit dice: Rng) -> Spot {
  loop {
    (x, y) = (dice.below(171) - 85, dice.below(171) - 85)
    if x * x + y * y < 85 * 85 { return Spot { x: F64(x) / 100.0, y: F64(y) / 100.0 } }
  }
}

// A globe gets all the room in which a pointer means it, which is more than its glass takes.
fn has_room(at: Point, taken: [Point]) -> Bool {
  crown = camera.middle_of(:crown, first_show.spot_of(:crown))
  back_of_gong = camera.project(Spot { y: -1.0 })
  crown.y <= at.y <= back_of_gong.y - camera.globe_reach
    and taken.all(other => other.distance_to(at) >= 2.0 * camera.globe_reach)
}
