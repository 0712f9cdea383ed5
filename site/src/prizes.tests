import ./flea { highest_throw, own_hop }
import ./helpers { gong_at, in_show_1 }

fn ringing(levels: [Int]) -> List<Prize> {
  Prize.all.filter(prize => in_show_1(prize).rings_with(gong_at(levels)))
}

test "each prize of show 1 has a mixture that rings it" {
  expect ringing([40, 30, 30, 30]) == [:sugar]
  expect ringing([30, 50, 30, 30]) == [:cherry]
  expect ringing([50, 30, 30, 50]) == [:key]
  expect ringing([30, 30, 55, 30]) == [:feather]
  expect ringing([30, 60, 30, 60]) == [:gem]
  expect ringing([60, 60, 60, 30]) == [:moon]
  expect ringing([70, 70, 70, 100]) == [:crown]
}

test "a mixture that's one level out rings nothing, and nor does silence" {
  expect ringing(each([39, 0, 0, 0], [40, 0, 0, 31], [70, 70, 69, 70], [0, 0, 0, 0])) == []
}

test "every prize is too high for her own hop, and within the highest throw" (prize: Prize) {
  expect own_hop + touching_distance < prize.height < highest_throw
}

test "touching means being close in all three directions" (prize: Prize) {
  (x, y, up) = each((1.0, 0.0, 0.0), (0.0, 1.0, 0.0), (0.0, 0.0, 1.0), (0.6, 0.0, 0.8))
  (distance, touches) = each((0.089, true), (-0.089, true), (0.091, false), (-0.091, false))
  flea = Flea {
    spot: in_show_1(prize).spot + Spot { x, y } * distance,
    height: prize.height + up * distance,
  }

  expect in_show_1(prize).is_touched_by(flea) == touches
}

test "glass shatters on its 90th tick of ringing, and starts over if the mixture slips" {
  var state = PrizeState.in_glass(0)
  for _ in 0..89 {
    state = state.next(in_show_1(:sugar), gong_at([50]), Flea {})
  }

  expect state == :in_glass(89)
  expect state.next(in_show_1(:sugar), gong_at([50]), Flea {}) == :bare
  expect state.next(in_show_1(:sugar), gong_at([39]), Flea {}) == :in_glass(0)
}

test "a prize can't be taken through its glass" {
  flea = Flea { spot: in_show_1(:sugar).spot, height: Prize.sugar.height }
  expect PrizeState.in_glass(0).next(in_show_1(:sugar), Gong {}, flea) == :in_glass(0)
  expect PrizeState.bare.next(in_show_1(:sugar), Gong {}, flea) == :collected
}
