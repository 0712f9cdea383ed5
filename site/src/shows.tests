// The rules of the deal, for every show. The numbers are written out here, and not taken from the
// code, so that one slip can't change both.
import codec
import sha256
import ./camera
import ./helpers { gong_at }

// A mixture as a letter for each pattern: hushed, middle, loud, or some other band.
fn letters(globe: Globe) -> Text {
  globe.mixture.bands
    .map(band => match (band.low, band.high) {
      (0, 30) => "h"
      (40, 60) => "m"
      (70, 100) => "l"
      else => "?"
    })
    .join("")
}

fn globes_of(number: Int) -> List<Globe> {
  show = Show(number)
  Prize.all.map(prize => show.globe(prize))
}

fn hand_of(number: Int) -> List<Text> { globes_of(number).map(letters) }

test "every dealt show has the right kinds of mixture" {
  for number in 2..=999 {
    hand = hand_of(number)
    expect hand.all(word => not word.has('?'))
    expect hand.map(word => word.bytes.count(letter => letter != 'h')) == [1, 1, 2, 2, 3, 3, 4]
    expect hand[6].bytes.count(letter => letter == 'l') >= 2
    expect hand.count(word => word.has('m')) >= 3
    expect Set.of(hand).size == 7
  }
}

test "no two shows have the same seven mixtures, and consecutive ones share two at most" {
  hands = List.filled_by(999, i => hand_of(i + 1))
  expect Set.of(hands.map(hand => hand.sorted())).size == 999
  for i, hand in hands {
    expect hand.count(word => hands[(i + 1) % 999].has(word)) <= 2
  }
}

test "every dealt globe hangs over a new spot, in clear air" {
  set_time_limit(2m)

  // A globe and its cap fit in 42 units, and the rim's outline adds 4 to the gong.
  rim = List.filled_by(180, degrees => camera.project(Spot.polar(1.0, -F64(degrees).to_radians())))
  first = globes_of(1)
  for number in 2..=999 {
    globes = globes_of(number)
    middles = globes.map(globe => camera.middle_of(globe.prize, globe.spot))
    for i, at in middles {
      expect globes[i].spot.length() <= 0.85 and globes[i].spot != first[i].spot
      expect at.y >= 185.2 - 1e-9 and camera.spot_at(at).length() > 1.0 and at.y < 610.0
      expect rim.all(edge => edge.distance_to(at) > 46.0)
      expect middles[..i].all(other => other.distance_to(at) > 84.0)
    }
  }
}

test "the shows never change, since people have sent each other links to them" {
  var all = ""
  for number in 1..=999 {
    for globe in globes_of(number) { all += "{letters(globe)} {globe.spot.x} {globe.spot.y};" }
  }

  expect codec.hex(sha256.sha256(all))
    == "a360cc7f6336d3b96a0986a199b068f4689a050d325d35f24393a9b3ae86c5b1"
}

test "in any show, a sound rings one prize at most" (number: ShowNumber, levels: [u8; 4]) {
  gong = gong_at(levels.map(level => Int(level) % 101))
  expect globes_of(number).count(globe => globe.rings_with(gong)) <= 1
}

test "a middle pattern rings from 40 to 60, and a loud one from 70" {
  for number in 2..=20 {
    globe = Show(number).globe(:sugar)
    word = letters(globe)
    ringing = [30, 39, 40, 60, 61, 69, 70, 100].filter(level => {
      globe.rings_with(gong_at(word.bytes.map(letter => if letter == 'h' { 30 } else { level })))
    })

    expect ringing == if word.has('m') { [40, 60] } else { [70, 100] }
  }
}
