import ./fine { one }
import ./quotamatch { max_total_share }

// A division doesn't look at the name.
fn quota_of(share: Int, room: Size) -> Quota {
  Quota { name: "", weight: Fine { whole: share }, room }
}

fn targets_of(total: Size, quotas: [Quota], rounding: Round) -> List<Int> {
  division = divide(total, quotas)
  quotas.map(each => Int(division.target(each, rounding)))
}

test "a target is compared with its room before it's rounded" {
  // Each part is 10.5, so a room of 10 makes the other target just 11. One of 11 changes nothing.
  other = quota_of(1, room: 21)
  expect targets_of(21, [quota_of(1, room: 10), other], each(:floor, :ceiling)) == [10, 11]
  expect targets_of(21, [quota_of(1, room: 11), other], :floor) == [10, 10]
  expect targets_of(21, [quota_of(1, room: 11), other], :ceiling) == [11, 11]
}

test "a team is full only with more items than it has room for" {
  total = each(0..13)
  quotas = [quota_of(1, room: min(7, total)), quota_of(9, room: min(3, total))]
  expect divide(total, quotas).is_team_full() == (total > 10)
  expect not divide(total, quotas + [quota_of(1, room: total)]).is_team_full()
  if total >= 10 {
    expect targets_of(total, quotas, each(:floor, :ceiling)) == [7, 3]
  }
}

test "the most extreme shares, caps and counts are divided exactly" {
  most = 1 << 56
  quotas = [
    quota_of(max_total_share - 2, room: 1 << 55),
    quota_of(1, room: (1 << 54) - 1),
    quota_of(1, room: most),
  ]

  expect targets_of(most, quotas, each(:floor, :ceiling)) == [1 << 55, (1 << 54) - 1, (1 << 54) + 1]
}

test "a hundred thousand different caps are filled from the smallest up" {
  // There are just enough items for each destination to have 90,000, or its cap if that's less.
  quotas = List.filled_by(100_000, at => quota_of(1, room: (at * 7_919) % 100_000))
  expected = quotas.map(each => min(Int(each.room), 90_000))
  expect targets_of(Size(expected.sum()), quotas, :floor) == expected
}

test "a target that misses a whole number by the least that shares can is still rounded" {
  quotas = [quota_of(1, room: 1), quota_of(max_total_share - 1, room: 1)]
  expect targets_of(1, quotas, :floor) == [0, 0] and targets_of(1, quotas, :ceiling) == [1, 1]
}

test "weights that were rounded don't tip a whole target over" {
  quotas = [
    Quota {
      name: "a",
      weight: each(
        Fine { whole: 1_023, fraction: one - (1 << 56) },
        Fine { whole: 1_024, fraction: 1 << 56 },
      ),
      room: 30,
    },
    Quota { name: "b", weight: Fine { whole: 2_048 }, room: 30 },
    Quota { name: "never on duty", weight: Fine {}, room: 0 },
  ]

  expect targets_of(30, quotas, each(:floor, :ceiling)) == [10, 20, 0]
}
