// Finds the senders that have more to send than all of their receivers can take.
//
// Trying every group of senders would take exponential time. But once as much as possible has been
// sent, the nodes that the leftovers can still be rerouted to are exactly the ones in a bottleneck.

import graph

// A sender has `amount` to send, and may split it among any of its `receivers`, which are positions
// in the list of receivers.
pub data Sender { amount: Size, receivers: List<u32> }

// These senders can reach only these receivers, which can't take all that they have. Both are
// positions, in rising order.
pub data Bottleneck { senders: List<Int>, receivers: List<Int> }

// `room` is how much each receiver can take. The result is empty if everything can be sent.
// Otherwise it has the senders that could be left with something when as much as possible is sent,
// grouped by the receivers that they compete for.
pub fn find(senders: [Sender], room: [Size]) -> List<Bottleneck> {
  claim every group in result { is_bottleneck(senders, room, group) }

  // The search is too much to prove, but its answer is quick to check.
  groups = search(senders, room)
  if not groups.all(group => passes_check(senders, room, group)) {
    panic("a maximum flow leaves only real bottlenecks")
  }

  groups
}

fn passes_check(senders: [Sender], room: [Size], group: Bottleneck) -> Bool {
  claim result == is_bottleneck(senders, room, group)

  if not are_positions(group.senders, senders.size) { return false }
  if not are_positions(group.receivers, room.size) { return false }
  receivers = Set.of(group.receivers)
  group.senders.all(at => senders[at].receivers.all(receiver => receivers.has(Int(receiver))))
    and group.senders.sum(at => i128(senders[at].amount))
      > group.receivers.sum(at => i128(room[at]))
}

// Whether these are positions in a list of that size, in rising order.
fn are_positions(positions: [Int], size: Size) -> Bool {
  claim result == are_rising_below(positions, size)

  (positions.all(position => 0 <= position < size))
    and every at in 1..positions.size { positions[at - 1] < positions[at] }
}

fn search(senders: [Sender], room: [Size]) -> List<Bottleneck> {
  // The senders are the first nodes, and the receivers follow them.
  first_receiver = senders.size
  is_stuck = stuck_nodes(senders, room)
  var rivals = graph.UnionFind.new()
  for node, sender in senders {
    if not is_stuck[node] { continue }
    for receiver in sender.receivers {
      _ = rivals.union(node_id(node), node_id(first_receiver + receiver))
    }
  }

  var groups = Map<Size, Bottleneck>()
  for node, root in rivals.labels(senders.size + room.size) {
    if not is_stuck[node] { continue }
    edit group = groups.get_or_insert(root, Bottleneck { senders: [], receivers: [] })
    if node < first_receiver {
      group.senders.push(node)
    } else {
      group.receivers.push(node - first_receiver)
    }
  }

  groups.values()
}

fn node_id(node: Int) -> u32 {
  u32.of(node) else panic("the network had room for every node")
}

// Sends as much as possible, and says for each node whether the leftovers can be rerouted to it.
fn stuck_nodes(senders: [Sender], room: [Size]) -> List<Bool> {
  first_receiver = senders.size
  source = senders.size + room.size
  sink = source + 1
  var pipes = Pipes {}
  for node, sender in senders {
    pipes.add(source, node, sender.amount)

    // These are too wide to fill, so that a stuck sender's receivers are all stuck too.
    for receiver in sender.receivers {
      pipes.add(node, first_receiver + receiver, sender.amount + 1)
    }
  }

  for receiver, amount in room { pipes.add(first_receiver + receiver, sink, amount) }
  network = graph.Network.from_edges(sink + 1, pipes.edges)
    else panic("the network has at most 2^30 nodes and edges")
  network.max_flow(source, sink, pipes.capacities).is_source_side
}

type Pipes { edges: List<(Int, Int)> = [], capacities: List<u32> = [] }
  where edges.size == capacities.size

// An edge carries at most a u32, so a wider pipe is laid as several edges side by side.
fn Pipes.add(edit self, from: Int, to: Int, capacity: Int) {
  var left = capacity
  while left > 0 {
    part = u32(min(left, 0xffff_ffff))
    @edges.push((from, to))
    @capacities.push(part)
    left -= part
  }
}

// The claims above are written in terms of these definitions, which are never compiled.

pub spec fn is_bottleneck(senders: [Sender], room: [Size], group: Bottleneck) -> Bool {
  are_rising_below(group.senders, senders.size)
    and are_rising_below(group.receivers, room.size)
    and (every at in group.senders {
      every receiver in senders[at].receivers { group.receivers.has(receiver) }
    })
    and sum_at(senders.map(sender => sender.amount), group.senders) > sum_at(room, group.receivers)
}

pub spec fn are_rising_below(positions: [Int], size: Int) -> Bool {
  (every position in positions { 0 <= position < size })
    and every at in 1..positions.size { positions[at - 1] < positions[at] }
}

pub spec fn sum_at(amounts: [Size], positions: [Int]) -> Int {
  positions.sum(position => amounts.get(position) else 0)
}
