// Finds the groups of batches that have more items than all of their bins can take. reach.stet says
// what those stand for, and packing.stet fits them together.
//
// Trying every group of batches would take exponential time. But once as much as possible has been
// packed, the batches and bins that the leftovers can still be moved to are exactly the ones in a
// bottleneck. Those are called stuck.

import graph
import ./packing { Batch }
import ./lookup { item_at, id_of }

// These batches can go in only these bins, which can't take all of their items. Both are positions,
// in rising order.
pub data Bottleneck { batches: List<Int>, bins: List<Int> }

// `sizes` is how many items each bin can take. The result is empty if everything fits. Otherwise it
// has the batches that could have something left over in a best packing, grouped by the bins that
// they compete for.
pub fn find(batches: [Batch], sizes: [Size]) -> List<Bottleneck> {
  claim every group in result { is_bottleneck(batches, sizes, group) }

  // The search is too much to prove, but its answer is quick to check.
  groups = search(batches, sizes)
  if not groups.all(group => passes_check(batches, sizes, group)) {
    panic("a maximum flow leaves only real bottlenecks")
  }

  groups
}

// The bottleneck that one batch makes by itself, or none if its bins could take all of its items.
// They have to be in rising order.
pub fn alone(batches: [Batch], sizes: [Size], position: Int) -> Bottleneck? {
  claim if result is some(group) { is_bottleneck(batches, sizes, group) }

  Batch { items, bins } = item_at(batches, position)
  if bins.sum(at => i128(item_at(sizes, at))) >= items { return none }
  group = Bottleneck { batches: [position], bins: bins.map(at => Int(at)) }
  if not passes_check(batches, sizes, group) { panic("a batch's bins are in rising order") }
  group
}

fn passes_check(batches: [Batch], sizes: [Size], group: Bottleneck) -> Bool {
  claim result == is_bottleneck(batches, sizes, group)

  if not are_positions(group.batches, batches.size) { return false }
  if not are_positions(group.bins, sizes.size) { return false }
  bins = Set.of(group.bins)
  group.batches.all(at => batches[at].bins.all(bin => bins.has(Int(bin))))
    and group.batches.sum(at => i128(batches[at].items)) > group.bins.sum(at => i128(sizes[at]))
}

// Whether these are positions in a list of that size, in rising order.
fn are_positions(positions: [Int], size: Size) -> Bool {
  claim result == are_rising_below(positions, size)

  (positions.all(position => 0 <= position < size))
    and every at in 1..positions.size { positions[at - 1] < positions[at] }
}

fn search(batches: [Batch], sizes: [Size]) -> List<Bottleneck> {
  // The batches are the first nodes, and the bins follow them.
  first_bin = batches.size
  is_stuck = stuck_nodes(batches, sizes)
  var rivals = graph.UnionFind.new()
  for node, batch in batches {
    if not item_at(is_stuck, node) { continue }
    for bin in batch.bins { _ = rivals.union(id_of(node), id_of(first_bin + bin)) }
  }

  var groups = Map<Size, Bottleneck>()
  for node, root in rivals.labels(batches.size + sizes.size) {
    if not item_at(is_stuck, node) { continue }
    edit group = groups.get_or_insert(root, Bottleneck { batches: [], bins: [] })
    if node < first_bin { group.batches.push(node) } else { group.bins.push(node - first_bin) }
  }

  groups.values()
}

// Says for each batch, and then for each bin, whether it's stuck. Packing is quickest when the bins
// are few, so if they outnumber the batches, the two swap roles.
fn stuck_nodes(batches: [Batch], sizes: [Size]) -> List<Bool> {
  if sizes.size <= batches.size {
    stuck_by_packing(batches, sizes)
  } else {
    stuck_by_packing_swapped(batches, sizes)
  }
}

fn stuck_by_packing(batches: [Batch], sizes: [Size]) -> List<Bool> {
  is_stuck = packing.crowded_bins(batches, sizes)
  batches.map(batch => batch.items > 0 and batch.bins.all(at => item_at(is_stuck, at))) + is_stuck
}

// Here each bin shares out its room among the batches that could use it, and a batch is stuck if it
// could be left short.
fn stuck_by_packing_swapped(batches: [Batch], sizes: [Size]) -> List<Bool> {
  var swapped = sizes.map(items => Batch { items, bins: [] })
  for node, batch in batches {
    for bin in batch.bins { item_at(edit swapped, bin).bins.push(id_of(node)) }
  }

  is_stuck = packing.short_bins(swapped, batches.map(batch => batch.items))
  is_stuck + swapped.map(each => each.bins.any(at => item_at(is_stuck, at)))
}

// The claims above are written in terms of these definitions, which are never compiled.

pub spec fn is_bottleneck(batches: [Batch], sizes: [Size], group: Bottleneck) -> Bool {
  are_rising_below(group.batches, batches.size)
    and are_rising_below(group.bins, sizes.size)
    and (every at in group.batches {
      every bin in batches[at].bins { group.bins.has(bin) }
    })
    and sum_at(batches.map(batch => batch.items), group.batches) > sum_at(sizes, group.bins)
}

pub spec fn are_rising_below(positions: [Int], size: Int) -> Bool {
  (every position in positions { 0 <= position < size })
    and every at in 1..positions.size { positions[at - 1] < positions[at] }
}

pub spec fn sum_at(amounts: [Size], positions: [Int]) -> Int {
  positions.sum(position => amounts.get(position) else 0)
}
