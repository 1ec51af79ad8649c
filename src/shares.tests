import ./land { max_hectares }

fn earnings(shares: [Share]) -> List<Text> {
  shares.map(share => "{share.seat.group} {share.seat.owner} {share.earned}")
}

fn two_groups() -> List<Group> {
  [
    Group {
      holdings: [
        Holding { name: "A", owner: "Bo", hectares: 10 },
        Holding { name: "B", owner: "Ann", hectares: 40, damaged_hectares: 20 },
        Holding { name: "C", owner: "Bo", hectares: 20 },
      ],
    },
    Group { holdings: [Holding { name: "D", owner: "Ann", hectares: 30 }] },
  ]
}

test "owners earn by area, in each of their groups" {
  expect earnings(share_out(two_groups(), 0, 2))
    == ["A Ann 0.800000", "A Bo 0.600000", "D Ann 0.600000"]
}

test "damaged young trees earn a bonus" {
  expect earnings(share_out(two_groups(), 100, 2))
    == ["A Ann 1.000000", "A Bo 0.500000", "D Ann 0.500000"]
}

test "thirds add up to a whole tag" {
  groups =
    ["A", "B", "C"].map(name => Group { holdings: [Holding { name, owner: name, hectares: 1 }] })
  expect share_out(groups, 0, 1).map(share => share.earned) == [0.333334, 0.333333, 0.333333]
}

test "with no groups, nobody earns" { expect share_out([], 100, 5).is_empty() }

test "the largest area, bonus and quota don't overflow" {
  hectares = max_hectares - 0.0001
  group = Group {
    holdings: [
      Holding { name: "A", owner: "Ann", hectares, damaged_hectares: hectares },
      Holding { name: "B", owner: "Bo", hectares: 0.0001 },
    ],
  }

  expect share_out([group], 65_535, 4_294_967_295).map(share => share.earned) == [4_294_967_295, 0]
}
