// Three whole games, whose endings were recorded before there was a Take back. Any change in how
// the gong or the flea moves shows up here.
import ./coach { liveliest_spot }
import ./flea { Controls, throw_height }
import ./game { Game }
import ./patterns { Pattern }
import ./player_helpers { follow, obey, played_by }
import ./prizes { Prize }
import ./shows { ShowNumber }

// The player of the recorded games, who goes for any freed prize from the liveliest spot.
fn play_as_recorded(game: Game, prize: Prize) -> Controls {
  if game.state_of(prize) != :bare { return obey(game, prize) }
  spot = liveliest_spot(game.gong)
  is_too_quiet = throw_height(game.gong, spot) < prize.height
  follow(if is_too_quiet { :get_louder(spot) } else { :grab(prize, spot) }, game, prize)
}

fn ending_of(number: ShowNumber) -> Text {
  game = played_by(play_as_recorded, number, 30, 600)
  strengths = Pattern.all.map(pattern => game.gong.strength(pattern).to_fixed(6)).join(" ")
  "{game.seconds()} s, {game.landings} landings, height {game.flea.height.to_fixed(6)}, {strengths}"
}

test "a game in which nothing is taken back plays as it always has" {
  expect ending_of(1) == "136 s, 88 landings, height 1.106607, 0.640244 0.856617 0.753031 0.688617"
  expect ending_of(42) == "114 s, 72 landings, height 1.113410, 0.474782 0.549099 0.640366 0.821981"
  expect ending_of(999)
    == "122 s, 78 landings, height 1.073545, 0.553374 0.856461 0.385785 0.876074"
}
