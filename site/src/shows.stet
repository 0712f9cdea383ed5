// A show: the mixture that frees each prize, and the spot that it hangs over.
import ./deal
import ./gong { Gong }
import ./mixtures { Mixture, are_apart }
import ./prizes { Globe, Prize }
import ./spot { Spot }

pub const last_show = 999

pub type ShowNumber = Int where 1 <= it <= last_show

pub fn parse_number(text: Str) -> ShowNumber? {
  ShowNumber.of(try text.trim().bytes.parse_digits(10))
}

pub fn number_after(number: ShowNumber) -> ShowNumber { number % last_show + 1 }

expect number_after(1) == 2 and number_after(998) == 999 and number_after(999) == 1

// Each list has an item for each prize.
pub type Show { pub readonly number: ShowNumber, mixtures: List<Mixture>, spots: List<Spot> }
  claim @mixtures.size == 7 and @spots.size == 7
  claim are_apart(@mixtures)

pub fn Show.new(number: ShowNumber) -> Show {
  claim result.number == number

  Show { number, mixtures: deal.mixtures_of(number), spots: deal.spots_of(number) }
}

pub fn Show.globe(self, prize: Prize) -> Globe {
  claim result.prize == prize and identical(result.spot, @spots[Int(prize)])

  Globe { prize, mixture: @mixtures[Int(prize)], spot: @spots[Int(prize)] }
}

pub proof fn mixtures_differ(show: Show, first: Prize, second: Prize, gong: Gong) {
  // No sound will do for two of a show's prizes.
  claim if show.globe(first).rings_with(gong) and show.globe(second).rings_with(gong) {
    first == second
  }
}
