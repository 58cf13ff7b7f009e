import ./fine { one }
import ./proved { plain_quotas }
import ./quotamatch { Destination, max_total_share }

fn targets_of(total: Size, team: [Destination], rounding: Round) -> List<Int> {
  quotas = plain_quotas(team, total)
  division = divide(total, quotas)
  quotas.map(each => Int(division.target(each, rounding)))
}

fn is_full(total: Size, team: [Destination]) -> Bool {
  divide(total, plain_quotas(team, total)).is_team_full()
}

test "a part is compared with its room before it's rounded" {
  // Each part would be 10.5, so b's is then exactly 11. A cap of 11 changes nothing.
  b = Destination { name: "b" }
  expect targets_of(21, [Destination { name: "a", cap: 10 }, b], each(:floor, :ceiling)) == [10, 11]
  expect targets_of(21, [Destination { name: "a", cap: 11 }, b], :floor) == [10, 10]
  expect targets_of(21, [Destination { name: "a", cap: 11 }, b], :ceiling) == [11, 11]
}

test "a team is full only with more items than it has room for" {
  team = [Destination { name: "a", cap: 9, placed: 2 }, Destination { name: "b", share: 9, cap: 3 }]
  total = each(0..13)
  expect is_full(total, team) == (total > 10)
  expect not is_full(total, team + [Destination { name: "c" }])
  if total >= 10 {
    expect targets_of(total, team, each(:floor, :ceiling)) == [7, 3]
  }
}

test "the most extreme shares, caps and counts are divided exactly" {
  most = 1 << 56
  team = [
    Destination { name: "a", share: max_total_share - 2, cap: most, placed: 1 << 55 },
    Destination { name: "b", cap: (1 << 54) - 1 },
    Destination { name: "c", cap: most },
  ]

  expect targets_of(most, team, each(:floor, :ceiling)) == [1 << 55, (1 << 54) - 1, (1 << 54) + 1]
}

test "a hundred thousand different caps are filled from the smallest up" {
  // There are just enough items for each destination to have 90,000, or its cap if that's less.
  team =
    List.filled_by(100_000, at => Destination { name: "{at}", cap: Size((at * 7_919) % 100_000) })
  expected = team.map(each => min(Int(each.cap else 0), 90_000))
  expect targets_of(Size(expected.sum()), team, :floor) == expected
}

test "a part that misses a whole number by the least that shares can is still rounded" {
  team = [Destination { name: "a" }, Destination { name: "b", share: max_total_share - 1 }]
  expect targets_of(1, team, :floor) == [0, 0] and targets_of(1, team, :ceiling) == [1, 1]
}

test "weights that were rounded don't tip a whole target over" {
  quotas = [
    Quota {
      name: "a",
      weight: each(
        Fine { whole: 1_023, fraction: one - (1 << 56) },
        Fine { whole: 1_024, fraction: 1 << 56 },
      ),
      room: 30,
    },
    Quota { name: "b", weight: Fine { whole: 2_048 }, room: 30 },
    Quota { name: "never on duty", weight: Fine {}, room: 0 },
  ]

  rounding: Round = each(:floor, :ceiling)
  expect quotas.map(quota => Int(divide(30, quotas).target(quota, rounding))) == [10, 20, 0]
}
