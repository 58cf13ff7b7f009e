import random

test "senders that each fit alone can be stuck together" {
  senders = [
    Sender { amount: 6, receivers: [0] },
    Sender { amount: 5, receivers: [0, 1] },
    Sender { amount: 6, receivers: [0] },
  ]

  expect find(senders, [12, 5]).is_empty()
  expect find(senders, [10, 9]) == [Bottleneck { senders: [0, 2], receivers: [0] }]
  expect find(senders, [12, 4]) == [Bottleneck { senders: [0, 1, 2], receivers: [0, 1] }]
}

test "bottlenecks that share no receiver are reported apart" {
  senders = [
    Sender { amount: 2, receivers: [1] },
    Sender { amount: 1, receivers: [] },
    Sender { amount: 0, receivers: [0, 1] },
    Sender { amount: 2, receivers: [0] },
  ]

  expect find(senders, [1, 0]) == [
    Bottleneck { senders: [0], receivers: [1] },
    Bottleneck { senders: [1], receivers: [] },
    Bottleneck { senders: [3], receivers: [0] },
  ]
}

test "amounts that don't fit in 32 bits are exact" {
  amount = each(0xffff_fffe, 0xffff_ffff, 0x1_0000_0000, 100_000_000_000)
  senders = [Sender { amount, receivers: [0] }]
  expect find(senders, [amount]).is_empty()
  expect find(senders, [amount - 1]) == [Bottleneck { senders: [0], receivers: [0] }]
}

test "the check refuses a group that isn't a bottleneck" {
  senders = [Sender { amount: 6, receivers: [0] }, Sender { amount: 5, receivers: [0, 1] }]
  expect passes_check(senders, [5, 9], Bottleneck { senders: [0], receivers: [0] })

  // These have just enough room, a way out, a sender that's counted twice, or no such receiver.
  expect not passes_check(senders, [6, 9], Bottleneck { senders: [0], receivers: [0] })
  expect not passes_check(senders, [6, 9], Bottleneck { senders: [0, 1], receivers: [0] })
  expect not passes_check(senders, [6, 9], Bottleneck { senders: [0, 0], receivers: [0] })
  expect not passes_check(senders, [5, 9], Bottleneck { senders: [0], receivers: [0, 2] })
}

// The plain way to find the stuck nodes, by the graph package's maximum flow.
fn stuck_by_max_flow(senders: [Sender], room: [Size]) -> List<Bool> {
  source = senders.size + room.size
  sink = source + 1
  var pipes = List<(Int, Int, Int)>()
  for node, sender in senders {
    pipes.push((source, node, sender.amount))

    // These are too wide to fill, so that a stuck sender's receivers are all stuck too.
    for receiver in sender.receivers {
      pipes.push((node, senders.size + receiver, sender.amount + 1))
    }
  }

  for receiver, amount in room { pipes.push((senders.size + receiver, sink, amount)) }
  network = graph.Network.from_edges(sink + 1, pipes.map(((from, to, _)) => (from, to)))
    else panic("the network is small")
  flow = network.max_flow(source, sink, pipes.map(((_, _, capacity)) => u32(capacity)))
  flow.is_source_side.first_items(source)
}

type NodeCount = Int where 1 <= it <= 100

test "either side can be the bins, and both agree with a maximum flow" (
  sender_count: NodeCount,
  receiver_count: NodeCount,
  seed: Int,
) {
  // Most senders reach a few neighbors, which makes long routes, and a few reach everyone.
  var rng = random.new(seed)
  most = [1, 5, 200][rng.below(3)]
  senders = List.filled_by(sender_count, _ => {
    first = rng.below(receiver_count)
    width = if rng.chance(0.05) { receiver_count } else { rng.below(5) }
    Sender {
      amount: rng.between(0, most),
      receivers: List.filled_by(width, at => u32((first + at) % receiver_count)),
    }
  })

  check_against_max_flow(senders, receiver_count, edit rng)
}

test "large sets that overlap agree with a maximum flow" (
  sender_count: NodeCount,
  receiver_count: NodeCount,
  is_nested: Bool,
  seed: Int,
) {
  var rng = random.new(seed)
  most = [1, 5, 200][rng.below(3)]
  absence = [0.0, 0.1, 0.7][rng.below(3)]
  senders = List.filled_by(sender_count, _ => {
    last = rng.below(receiver_count)
    first = if is_nested { 0 } else { rng.between(0, last) }
    range = List.filled_by(last + 1 - first, at => u32(first + at))
    Sender { amount: rng.between(0, most), receivers: range.filter(_ => not rng.chance(absence)) }
  })

  check_against_max_flow(senders, receiver_count, edit rng)
}

// The room is about what's sent, so that some groups are stuck and some aren't.
fn check_against_max_flow(senders: [Sender], receiver_count: NodeCount, edit rng: random.Rng) {
  average = senders.sum(sender => Int(sender.amount)).ceil_div(receiver_count)
  room = List.filled_by(receiver_count, _ => Size(rng.between(0, 2 * average)))
  expected = stuck_by_max_flow(senders, room)
  expect stuck_with_receivers_as_bins(senders, room) == expected
  expect stuck_with_senders_as_bins(senders, room) == expected
}
