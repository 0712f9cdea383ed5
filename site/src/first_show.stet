// Show 1, whose mixtures and places are set by hand.
import ./mixtures { Band, Mixture, hushed }
import ./prizes { Prize }
import ./spot { Spot }

fn at_least(level: Int) -> Band { Band { low: level, high: 100 } }

// The bands of Halo, Seesaw, Clover and Star.
table bands_of(prize: Prize) -> [Band; 4] {
  :sugar   => [at_least(40), hushed, hushed, hushed]
  :cherry  => [hushed, at_least(50), hushed, hushed]
  :key     => [at_least(50), hushed, hushed, at_least(50)]
  :feather => [hushed, hushed, at_least(55), hushed]
  :gem     => [hushed, at_least(60), hushed, at_least(60)]
  :moon    => [at_least(60), at_least(60), at_least(60), hushed]
  :crown   => [at_least(70), at_least(70), at_least(70), at_least(70)]
}

pub fn mixture_of(prize: Prize) -> Mixture { Mixture { bands: bands_of(prize) } }

pub table spot_of(prize: Prize) -> Spot {
  :sugar   => Spot { x: -0.2, y: -0.5 }
  :cherry  => Spot { x: 0.68, y: -0.3 }
  :key     => Spot { x: -0.8, y: -0.1 }
  :feather => Spot { x: 0.26, y: -0.6 }
  :gem     => Spot { x: -0.52, y: -0.35 }
  :moon    => Spot { x: 0.55, y: 0.15 }
  :crown   => Spot { x: 0.0, y: 0.0 }
}
