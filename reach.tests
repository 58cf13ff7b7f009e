import random
import ./quotamatch { Destination, Fine, Matcher, Scores, UnknownDestination, max_total_share }
import ./tests/helpers { equal_shares, item_for, report, send }

// Each arrival is the eligible names, with spaces between them, and a number of such items.
fn matcher_after(team: [Destination], arrivals: [(Str, Int)], favorite: Text? = none) -> Matcher {
  var matcher = Matcher.new(team, step: 1)
  for (names, count) in arrivals {
    var scores = item_for(names)
    if favorite is some(name) and scores.has(name) { scores[name] = 99 }
    _ = send(edit matcher, count, scores)
  }

  matcher
}

// The report has to be the same whichever items come first, and whoever scores best.
fn report_in_any_order(team: [Destination], arrivals: [(Str, Int)]) -> List<Text> {
  ordered = if each(true, false) { copy arrivals } else { arrivals.reversed() }
  report(matcher_after(team, ordered, favorite: team[each(0..team.size)].name))
}

test "nothing is out of reach before any item, or because of rounding" {
  expect report(matcher_after(equal_shares("a b c"), [("a b c", each(0..10))])).is_empty()
  expect report(matcher_after(equal_shares("a b c"), [("a", 1), ("", 50)])).is_empty()
}

test "a destination that's seldom eligible can't get its share" {
  team = [
    Destination { name: "a" },
    Destination { name: "b", share: 2 },
    Destination { name: "c", share: 2 },
  ]

  expect report_in_any_order(team, [("a b c", 10), ("b c", 90)]) == [
    "a should get 20 items, but can get at most 10",
    "b + c should get 80 items, but 90 can go nowhere else",
  ]
}

test "two destinations that could each meet their target can't both" {
  matcher = matcher_after(equal_shares("a b c d"), [("a b", 15), ("b a", 15), ("c d", 70)])
  expect matcher.out_of_reach() == [
    OutOfReach { problem: :too_few_eligible, destinations: ["a", "b"], target: 50, closest: 30 },
    OutOfReach { problem: :too_many_exclusive, destinations: ["c", "d"], target: 50, closest: 70 },
  ]
}

test "a target comes back within reach when the items change" {
  expect report_in_any_order(equal_shares("a b"), [("a", 10)]).size == 2
  expect report_in_any_order(equal_shares("a b"), [("a", 10), ("a b", 10)]).is_empty()
}

const with_part_timer: List<Destination> = [
  Destination { name: "Ana", cap: 50 },
  Destination { name: "Ben" },
  Destination { name: "Cy" },
]

test "someone who's eligible for enough to fill their cap isn't reported" {
  expect report_in_any_order(with_part_timer, [("Ana Ben Cy", 100), ("Ben Cy", 800)]).is_empty()
}

test "someone who can't fill their cap is short of the cap, and the others share the rest" {
  expect report_in_any_order(with_part_timer, [("Ana Ben Cy", 30), ("Ben Cy", 871)]) == [
    "Ana should get 50 items, but can get at most 30",
    "Ben + Cy should get 852 items, but 871 can go nowhere else",
  ]
}

const capped_pair: List<Destination> = [
  Destination { name: "a", cap: 100 },
  Destination { name: "b", cap: 100 },
]

test "a team that's simply full isn't reported" {
  expect report_in_any_order(capped_pair, [("a b", 200), ("a", 900)]).is_empty()
}

test "with more items than the team has room for, only a cap that can't be filled is reported" {
  expect report_in_any_order(capped_pair, [("a b", 40), ("a", 900)])
    == ["b should get 100 items, but can get at most 40"]
}

test "a team with just enough room for the items isn't simply full" {
  expect report_in_any_order(capped_pair, [("a b", 40), ("a", 160)]) == [
    "b should get 100 items, but can get at most 40",
    "a should get 100 items, but 160 can go nowhere else",
  ]
}

test "a starting count uses up room, and what's left over can fill another cap" {
  team = [
    Destination { name: "a", cap: 30, placed: 20 },
    Destination { name: "b", cap: 40 },
    Destination { name: "c" },
  ]

  expect report_in_any_order(team, [("a b", 55), ("a b c", 45)]) == [
    "c should get 50 items, but can get at most 45",
    "a + b should get 50 items, but 55 can go nowhere else",
  ]
}

const one_capped: List<Destination> = [
  Destination { name: "a", cap: 10 },
  Destination { name: "b" },
]

test "eligibility isn't blamed for a cap" {
  expect report_in_any_order(one_capped, [("a b", 200)]).is_empty()
}

test "items that only a full destination was eligible for are reported" {
  expect report_in_any_order(one_capped, [("a", 100), ("b", 100)]) == [
    "b should get 190 items, but can get at most 100",
    "a should get 10 items, but 100 can go nowhere else",
  ]
}

test "a member that's eligible for too few even alone gets its own line" {
  team = [
    Destination { name: "small", share: 10 },
    Destination { name: "big", share: 45 },
    Destination { name: "rest", share: 45 },
  ]

  expect report_in_any_order(team, [("small big rest", 1), ("big rest", 449), ("rest", 550)]) == [
    "small + big should get 550 items, but can get at most 450",
    "small should get 100 items, but can get at most 1",
    "rest should get 450 items, but 550 can go nowhere else",
  ]
}

test "a member that has too many even alone gets its own line" {
  team = equal_shares("a b c")
  expect report_in_any_order(team, [("a", 40), ("a b", 40), ("a b c", 10)]) == [
    "c should get 30 items, but can get at most 10",
    "a + b should get 60 items, but 80 can go nowhere else",
    "a should get 30 items, but 40 can go nowhere else",
  ]
}

test "groups with too few come first, in the team's order, and then the others as they arrived" {
  expect report(matcher_after(equal_shares("a b c d"), [("d", 10), ("c", 10)])) == [
    "a should get 5 items, but can get at most 0",
    "b should get 5 items, but can get at most 0",
    "d should get 5 items, but 10 can go nowhere else",
    "c should get 5 items, but 10 can go nowhere else",
  ]
}

test "members' lines follow their group's, in the order that the destinations were given" {
  team = equal_shares("d c b a")
  expect report_in_any_order(team, [("a", 50), ("b", 40), ("a b", 1), ("c d", 2), ("c", 7)]) == [
    "d + c should get 50 items, but can get at most 9",
    "d should get 25 items, but can get at most 2",
    "c should get 25 items, but can get at most 9",
    "b + a should get 50 items, but 91 can go nowhere else",
    "b should get 25 items, but 40 can go nowhere else",
    "a should get 25 items, but 50 can go nowhere else",
  ]
}

// Each destination's target, rounded down and rounded up.
data Targets { low: List<Int>, high: List<Int>, is_team_full: Bool }

// The plain way to find the targets, which fills one cap at a time.
fn targets_by_hand(team: [Destination], total: Int) -> Targets {
  rooms = team.map(each => each.cap.map(cap => cap - each.placed))
  if rooms.all(room => room is not none) and rooms.filter_map(room => room).sum() < total {
    all_room = rooms.filter_map(room => room)
    return Targets { low: all_room, high: all_room, is_team_full: true }
  }

  var low = List.filled(team.size, 0), high = List.filled(team.size, 0)
  var open = List.filled_by(team.size, at => Int(at)), left = total
  loop {
    shares = open.sum(at => Int(team[at].share))
    for at in open {
      low[at] = (left * team[at].share).floor_div(shares)
      high[at] = (left * team[at].share).ceil_div(shares)
    }

    over = open.find_where(at => rooms[at] is some(room) and high[at] > room)
      else return Targets { low, high, is_team_full: false }
    filled = open.remove(over)
    low[filled] = rooms[filled] else panic("only a cap can be filled")
    high[filled] = low[filled]
    left -= low[filled]
  }
}

// A line for each destination that's out of reach even alone, in the order that they were given.
fn alone_by_hand(team: [Destination], arrivals: [(Str, Int)]) -> List<OutOfReach> {
  targets = targets_by_hand(team, arrivals.sum(((_, count)) => count))
  var alone = List<OutOfReach>()
  for at, each in team {
    eligible = arrivals.sum(((names, count)) => if names.contains(each.name) { count } else { 0 })
    exclusive = arrivals.sum(((names, count)) => if names == each.name { count } else { 0 })
    if eligible < targets.low[at] {
      alone.push(OutOfReach {
        problem: :too_few_eligible,
        destinations: [each.name],
        target: targets.low[at],
        closest: eligible,
      })
    }

    if exclusive > targets.high[at] and not targets.is_team_full {
      alone.push(OutOfReach {
        problem: :too_many_exclusive,
        destinations: [each.name],
        target: targets.high[at],
        closest: exclusive,
      })
    }
  }

  alone
}

fn is_member_of(line: OutOfReach, group: OutOfReach) -> Bool {
  line.problem == group.problem
    and line.destinations.size == 1
    and group.destinations.size > 1
    and group.destinations.has(line.destinations[0])
}

fn groups_in(found: [OutOfReach]) -> List<OutOfReach> {
  found.filter(line => not found.any(group => is_member_of(line, group)))
}

// Whoever is out of reach alone has just one line, and a group is followed by just its members'.
fn check_members(found: [OutOfReach], team: [Destination], arrivals: [(Str, Int)]) {
  alone = alone_by_hand(team, arrivals)
  expect alone.all(line => found.count(each => each == line) == 1)
  expect found
    == groups_in(found).flat_map(group => [group] + alone.filter(line => is_member_of(line, group)))
}

// In the generated tests, each destination is named by a letter.
fn letter(position: Int) -> Text { "abcdefgh"[position..position + 1] }

// The counts that the destinations could end up with, found by trying every assignment.
fn possible_counts(size: Size, items: [Text]) -> Set<List<Int>> {
  var possible = Set.of([List.filled(size, 0)])
  for eligible in items {
    var next = Set<List<Int>>()
    for counts in possible {
      for at in 0..size {
        if not eligible.contains(letter(at)) { continue }
        var more = copy counts
        more[at] += 1
        next.add(more)
      }
    }

    possible = next
  }

  possible
}

type SmallShare = Int where 1 <= it <= 4
type Subset = Int where 1 <= it <= 15
type Repeats = Int where 0 <= it <= 4

const positions: List<Int> = [0, 1, 2, 3]

fn is_member(subset: Int, at: Int) -> Bool { ((subset >> at) & 1) == 1 }

fn letters_of(subset: Int) -> Text {
  positions.filter(at => is_member(subset, at)).map(letter).join(" ")
}

// Each of the items is the letters that were eligible for it.
fn check_against_every_assignment(found: [OutOfReach], team: [Destination], items: [Text]) {
  possible = possible_counts(4, items).keys()
  Targets { low, high, is_team_full } = targets_by_hand(team, items.size)

  // What's sent to a destination beyond its cap is unplaced, which only a full team may allow.
  caps = team.map(each => each.cap.map(cap => Int(cap)) else Int.max_value())
  expect found.is_empty() == possible.any(sent => {
    kept = positions.map(at => min(sent[at], caps[at] - team[at].placed))
    (kept == sent or positions.all(at => team[at].placed + kept[at] == caps[at]))
      and positions.all(at => low[at] <= kept[at] <= high[at])
  })

  for group in found {
    members = positions.filter(at => group.destinations.has(letter(at)))
    totals = possible.map(counts => members.sum(at => counts[at]))
    match group.problem {
      :too_few_eligible => {
        expect group.closest == totals.max() and group.target == members.sum(at => low[at])
        expect group.closest < group.target
      }
      :too_many_exclusive => {
        expect group.closest == totals.min() and group.target == members.sum(at => high[at])
        expect group.closest > group.target
      }
    }
  }

  check_members(found, team, items.map(item => (item[..], 1)))

  // No group is left out: together they account for all that the best assignment misses by.
  too_few = groups_in(found).filter(group => group.problem == :too_few_eligible)
  too_many = groups_in(found).filter(group => group.problem == :too_many_exclusive)
  expect too_few.sum(group => group.target - group.closest)
    == possible.map(counts => positions.sum(at => max(low[at] - counts[at], 0))).min()
  least_excess = possible.map(counts => positions.sum(at => max(counts[at] - high[at], 0))).min()
  expect too_many.sum(group => group.closest - group.target)
    == if is_team_full { 0 } else { least_excess }
}

test "the report agrees with trying every assignment" (
  shares: [SmallShare; 4],
  bursts: [(Subset, Repeats); 5],
) {
  items = bursts.flat_map(((subset, repeats)) => List.filled(repeats, letters_of(subset)))
  team = positions.map(at => Destination { name: letter(at), share: shares[at] })
  found = matcher_after(team, items.map(item => (item[..], 1))).out_of_reach()
  check_against_every_assignment(found, team, items)
}

type SmallCount = Int where 0 <= it <= 3
type SmallRoom = Int where 0 <= it <= 6

// `room` is how far the cap is above the count that's carried over.
data Start { share: SmallShare, carried_over: SmallCount, room: SmallRoom? }

// What else happens before each item of a burst.
type Extra = nothing | preview | refused_item | empty_item | report

// The same item, several times over.
data Burst {
  subset: Subset,
  repeats: Repeats,
  favorite: SmallCount,
  is_reversed: Bool,
  extra: Extra,
}

fn team_from(starts: [Start; 4]) -> List<Destination> {
  positions.map(at => {
    start = starts[at]
    cap = start.room.map(room => Size(start.carried_over + room))
    Destination { name: letter(at), share: start.share, cap, placed: start.carried_over }
  })
}

fn Burst.scores(self) -> Scores {
  var names = letters_of(@subset).words().map(name => "{name}")
  if @is_reversed { names.reverse() }
  Map.of(names, name => (name, if name == letter(@favorite) { 9 } else { 0 }))
}

test "the report allows for caps and starting counts, but not for scores or refused items" (
  starts: [Start; 4],
  bursts: [Burst; 5],
) {
  team = team_from(starts)
  var matcher = Matcher.new(team, step: 1), items = List<Text>()
  for burst in bursts {
    for _ in 0..burst.repeats {
      match burst.extra {
        :nothing => {}
        :preview => _ = matcher.preview(burst.scores())
        :refused_item => {
          var scores = burst.scores()
          scores["z"] = 0
          expect matcher.assign(scores) fails UnknownDestination { name: "z" }
        }
        :empty_item => expect matcher.assign(Scores()) == :unplaced(:none_eligible)
        :report => _ = matcher.out_of_reach()
      }

      _ = matcher.assign(burst.scores())
      items.push(letters_of(burst.subset))
    }
  }

  check_against_every_assignment(matcher.out_of_reach(), team, items)
}

type WideShare = Int where 1 <= it <= 500_000_000
type WideSubset = Int where 1 <= it <= 255
type ManyRepeats = Int where 0 <= it <= 200

type Capped = nobody | a_few | everybody

// There are too many items here to try every assignment, so this tries every group of destinations.
// By Hall's theorem, the best assignment misses by just as much as the worst group does.
test "the report agrees with trying every group of eight destinations" (
  shares: [WideShare; 8],
  capped: Capped,
  caps: [(Bool, ManyRepeats); 8],
  bursts: [(WideSubset, WideSubset, ManyRepeats); 12],
) {
  // Two masks make small sets, which are the ones that form separate bottlenecks.
  sets = bursts
    .map(((subset, mask, repeats)) => (subset & mask, Int(repeats)))
    .filter(((set, _)) => set != 0)
  all = List.filled_by(8, at => Int(at))
  names = sets.map(((set, _)) => all.filter(at => is_member(set, at)).map(letter).join(" "))
  team = all.map(at => Destination {
    name: letter(at),
    share: shares[at],
    cap: if capped == :everybody or (capped == :a_few and caps[at].0) { caps[at].1 } else { none },
  })

  arrivals = List.filled_by(sets.size, at => (names[at][..], sets[at].1))
  found = matcher_after(team, arrivals).out_of_reach()
  check_members(found, team, arrivals)

  targets = targets_by_hand(team, sets.sum(((_, count)) => count))
  var worst_shortfall = 0, worst_excess = 0
  for group in 1..256 {
    members = all.filter(at => is_member(group, at))
    low = members.sum(at => targets.low[at])
    high = members.sum(at => targets.high[at])
    most = sets.sum(((set, count)) => if (set & group) != 0 { count } else { 0 })
    fewest = sets.sum(((set, count)) => if (set & group) == set { count } else { 0 })
    worst_shortfall = max(worst_shortfall, low - most)
    worst_excess = max(worst_excess, fewest - high)
    for line in found {
      if line.destinations != members.map(letter) { continue }
      expected = if line.problem == :too_few_eligible { (low, most) } else { (high, fewest) }
      expect (Int(line.target), Int(line.closest)) == expected
    }
  }

  too_few = groups_in(found).filter(group => group.problem == :too_few_eligible)
  too_many = groups_in(found).filter(group => group.problem == :too_many_exclusive)
  expect too_few.sum(group => group.target - group.closest) == worst_shortfall
  expect too_many.sum(group => group.closest - group.target)
    == if targets.is_team_full { 0 } else { worst_excess }
}

test "a report on billions of items is exact to the item" {
  half = 5_000_000_000
  extra = each(0, 1)
  var counts = Map<List<u32>, Size>()
  counts[[0]] = Size(half + extra)
  counts[[0, 1]] = Size(half - extra)
  tally = Tally { counts, total: Size(2 * half) }
  found = tally.out_of_reach(["a", "b"].map(name => Quota {
    name,
    weight: Fine { whole: 1 },
    room: tally.total,
  }))

  expect found.map(line => "{line}")
    == if extra == 0 {
      List<Text>()
    } else {
      [
        "b should get 5,000,000,000 items, but can get at most 4,999,999,999",
        "a should get 5,000,000,000 items, but 5,000,000,001 can go nowhere else",
      ]
    }
}

test "beside a share in the billions, the report finds a target that's out of reach by one item" {
  big = Destination { name: "big", share: each(1, 3, 4) * 1_000_000_000, cap: 0 }
  for_j_alone = each(500, 501)
  var matcher = Matcher.new([big, Destination { name: "j" }], step: 1)
  for k in 0..1_000 {
    matcher.join("t{k}")
    _ = matcher.assign(item_for(if k < for_j_alone { "j" } else { "j t{k}" }))
    matcher.pause("t{k}")
  }

  expect report(matcher).join("\n")
    == if for_j_alone == 500 { "" } else { "j should get 500 items, but 501 can go nowhere else" }
}

// A destination with no room has no bearing on the others' targets, so those are known by hand.
// One stays throughout, and its partners take turns. Each turn has an item for each of the pair's
// shares, so the targets are whole numbers, where the least rounding could tip them.
test "the report is exact to the item, whatever the share of a destination with no room" (
  stayer_share: SmallShare,
  partner_share: SmallShare,
  seed: Int,
) {
  // Rounding adds up over many turns, and counts for most beside the largest shares.
  var rng = random.new(seed)
  turns = rng.between(1, 2_000)
  most = [1_000, 1_000_000, max_total_share - 4 * (turns + 1)][min(rng.below(5), 2)]
  idle = Destination { name: "idle", share: rng.between(1, most), cap: 0 }
  partners = List.filled_by(turns, turn => Destination {
    name: "{turn}",
    share: partner_share,
    is_paused: true,
  })

  var even =
    Matcher.new([idle, Destination { name: "stayer", share: stayer_share }] + partners, step: 1)

  // Each of the pair has just its target to itself, except in one turn, where one has an item more.
  var over = copy even, under = copy even
  odd_turn = rng.below(turns)
  for turn in 0..turns {
    extra = if turn == odd_turn { 1 } else { 0 }
    take_turn(edit even, "{turn}", (stayer_share, partner_share))
    take_turn(edit over, "{turn}", (stayer_share + extra, partner_share - extra))
    take_turn(edit under, "{turn}", (stayer_share - extra, partner_share + extra))
  }

  target = turns * stayer_share
  expect even.out_of_reach().is_empty()
  expect over.out_of_reach() == [
    own_line(:too_few_eligible, "{odd_turn}", partner_share, partner_share - 1),
    own_line(:too_many_exclusive, "stayer", target, target + 1),
  ]

  expect under.out_of_reach() == [
    own_line(:too_few_eligible, "stayer", target, target - 1),
    own_line(:too_many_exclusive, "{odd_turn}", partner_share, partner_share + 1),
  ]
}

// `items` is how many arrive for the stayer alone, and how many for the partner alone.
fn take_turn(edit matcher: Matcher, partner: Str, items: (Int, Int)) {
  matcher.resume(partner)
  _ = send(edit matcher, items.0, item_for("stayer"))
  _ = send(edit matcher, items.1, item_for(partner))
  matcher.pause(partner)
}

fn own_line(problem: Problem, name: Str, target: Size, closest: Size) -> OutOfReach {
  OutOfReach { problem, destinations: [name], target, closest }
}

test "an item whose destinations were all full is in the report, though it isn't in the standings" {
  var matcher = Matcher.new([Destination { name: "a", cap: 0 }, Destination { name: "b" }], step: 1)
  for _ in 0..10 { expect matcher.assign(item_for("a")) == :unplaced(:all_full) }

  expect matcher.standings().all(standing => standing.target == 0.0)
  expect report(matcher) == [
    "b should get 10 items, but can get at most 0",
    "a should get 0 items, but 10 can go nowhere else",
  ]
}

test "a rebuilt matcher reports only on the items that it has seen itself" {
  var matcher = matcher_after(equal_shares("a b"), [("a", 10)])
  matcher = Matcher.new(matcher.destinations(), step: 1)
  expect matcher.out_of_reach().is_empty()

  // These even up the counts, but by themselves they couldn't have been shared.
  _ = send(edit matcher, 10, item_for("b"))
  expect matcher.standings().all(standing => F64(standing.placed) == standing.target)
  expect report(matcher) == [
    "a should get 5 items, but can get at most 0",
    "b should get 5 items, but 10 can go nowhere else",
  ]
}

test "a set of destinations is stored once, however the scores are listed" {
  var tally = Tally.new()
  for eligible in [[u32(2), 0, 1], [0, 1, 2], [1, 2, 0]] { tally.add(copy eligible[..]) }
  expect tally.counts.size == 1 and tally.total == 3
}

test "both numbers in a line are written the same way" {
  expect report_in_any_order(equal_shares("a b"), [("a", 3_000), ("b", 1_000)]) == [
    "b should get 2,000 items, but can get at most 1,000",
    "a should get 2,000 items, but 3,000 can go nowhere else",
  ]
}

test "many large groups that are out of reach are all reported" {
  // Every target is 10 items. Each team is a chain of neighbors, and each pair shares only 9. The
  // rest of the items can only go to the head office.
  teams = List.filled_by(12, team => List.filled_by(2 + 4 * team, at => "{team}/{at}"))
  names = teams.flat_map(team => team) + ["head office"]
  var matcher = Matcher.new(names.map(name => Destination { name }), step: 1)
  for team in teams {
    for at in 1..team.size {
      for _ in 0..9 {
        _ = matcher.assign(Scores.of_pairs([(team[at - 1], 0), (team[at], 0)]))
      }
    }
  }

  rest = Size(10 * names.size - matcher.placed)
  for _ in 0..rest { _ = matcher.assign(Scores.of_pairs([("head office", 0)])) }

  // Those at the ends of a chain have only one neighbor, so they're short even alone.
  too_few = teams.flat_map(
    team => [team, team.first_items(1), team.last_items(1)].map(group => OutOfReach {
      problem: :too_few_eligible,
      destinations: group,
      target: 10 * group.size,
      closest: 9 * max(group.size - 1, 1),
    })
  )

  too_many = OutOfReach {
    problem: :too_many_exclusive,
    destinations: ["head office"],
    target: 10,
    closest: rest,
  }

  expect matcher.out_of_reach() == too_few + [too_many]
}
