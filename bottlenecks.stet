// Finds the senders that have more to send than all of their receivers can take.
//
// Trying every group of senders would take exponential time. But once as much as possible has been
// sent, the nodes that the leftovers can still be rerouted to are exactly the ones in a bottleneck.

import graph
import ./packing { Batch }
import ./lookup { item_at, id_of }

// A sender has `amount` to send, and may split it among any of its `receivers`, which are positions
// in the list of receivers.
pub data Sender { amount: Size, receivers: List<u32> }

// These senders can reach only these receivers, which can't take all that they have. Both are
// positions, in rising order.
pub data Bottleneck { senders: List<Int>, receivers: List<Int> }

// `room` is how much each receiver can take. The result is empty if everything can be sent.
// Otherwise it has the senders that could be left with something when as much as possible is sent,
// grouped by the receivers that they compete for.
pub fn find(senders: [Sender], room: [Size]) -> List<Bottleneck> {
  claim every group in result { is_bottleneck(senders, room, group) }

  // The search is too much to prove, but its answer is quick to check.
  groups = search(senders, room)
  if not groups.all(group => passes_check(senders, room, group)) {
    panic("a maximum flow leaves only real bottlenecks")
  }

  groups
}

// The bottleneck that one sender makes by itself, or none if its receivers could take all that it
// has. They have to be in rising order.
pub fn alone(senders: [Sender], room: [Size], position: Int) -> Bottleneck? {
  claim if result is some(group) { is_bottleneck(senders, room, group) }

  Sender { amount, receivers } = item_at(senders, position)
  if receivers.sum(at => i128(item_at(room, at))) >= amount { return none }
  group = Bottleneck { senders: [position], receivers: receivers.map(at => Int(at)) }
  if not passes_check(senders, room, group) { panic("a sender's receivers are in rising order") }
  group
}

fn passes_check(senders: [Sender], room: [Size], group: Bottleneck) -> Bool {
  claim result == is_bottleneck(senders, room, group)

  if not are_positions(group.senders, senders.size) { return false }
  if not are_positions(group.receivers, room.size) { return false }
  receivers = Set.of(group.receivers)
  group.senders.all(at => senders[at].receivers.all(receiver => receivers.has(Int(receiver))))
    and group.senders.sum(at => i128(senders[at].amount))
      > group.receivers.sum(at => i128(room[at]))
}

// Whether these are positions in a list of that size, in rising order.
fn are_positions(positions: [Int], size: Size) -> Bool {
  claim result == are_rising_below(positions, size)

  (positions.all(position => 0 <= position < size))
    and every at in 1..positions.size { positions[at - 1] < positions[at] }
}

fn search(senders: [Sender], room: [Size]) -> List<Bottleneck> {
  // The senders are the first nodes, and the receivers follow them.
  first_receiver = senders.size
  is_stuck = stuck_nodes(senders, room)
  var rivals = graph.UnionFind.new()
  for node, sender in senders {
    if not item_at(is_stuck, node) { continue }
    for receiver in sender.receivers {
      _ = rivals.union(id_of(node), id_of(first_receiver + receiver))
    }
  }

  var groups = Map<Size, Bottleneck>()
  for node, root in rivals.labels(senders.size + room.size) {
    if not item_at(is_stuck, node) { continue }
    edit group = groups.get_or_insert(root, Bottleneck { senders: [], receivers: [] })
    if node < first_receiver {
      group.senders.push(node)
    } else {
      group.receivers.push(node - first_receiver)
    }
  }

  groups.values()
}

// Sends as much as possible, and says for each node whether the leftovers can be rerouted to it.
// Packing is quickest when the bins are few, so they're whichever side is smaller.
fn stuck_nodes(senders: [Sender], room: [Size]) -> List<Bool> {
  if room.size <= senders.size {
    stuck_with_receivers_as_bins(senders, room)
  } else {
    stuck_with_senders_as_bins(senders, room)
  }
}

fn stuck_with_receivers_as_bins(senders: [Sender], room: [Size]) -> List<Bool> {
  batches = senders.map(sender => Batch { items: sender.amount, bins: sender.receivers })
  is_stuck = packing.crowded_bins(batches, room)
  batches.map(batch => batch.items > 0 and batch.bins.all(at => item_at(is_stuck, at))) + is_stuck
}

// Here each receiver shares out its room, and a sender is stuck if it could be left short.
fn stuck_with_senders_as_bins(senders: [Sender], room: [Size]) -> List<Bool> {
  var batches = room.map(items => Batch { items, bins: [] })
  for node, sender in senders {
    for receiver in sender.receivers { item_at(edit batches, receiver).bins.push(id_of(node)) }
  }

  is_stuck = packing.short_bins(batches, senders.map(sender => sender.amount))
  is_stuck + batches.map(batch => batch.bins.any(at => item_at(is_stuck, at)))
}

// The claims above are written in terms of these definitions, which are never compiled.

pub spec fn is_bottleneck(senders: [Sender], room: [Size], group: Bottleneck) -> Bool {
  are_rising_below(group.senders, senders.size)
    and are_rising_below(group.receivers, room.size)
    and (every at in group.senders {
      every receiver in senders[at].receivers { group.receivers.has(receiver) }
    })
    and sum_at(senders.map(sender => sender.amount), group.senders) > sum_at(room, group.receivers)
}

pub spec fn are_rising_below(positions: [Int], size: Int) -> Bool {
  (every position in positions { 0 <= position < size })
    and every at in 1..positions.size { positions[at - 1] < positions[at] }
}

pub spec fn sum_at(amounts: [Size], positions: [Int]) -> Int {
  positions.sum(position => amounts.get(position) else 0)
}
