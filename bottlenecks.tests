import random

test "batches that each fit alone can be stuck together" {
  batches = [
    Batch { items: 6, bins: [0] },
    Batch { items: 5, bins: [0, 1] },
    Batch { items: 6, bins: [0] },
  ]

  expect find(batches, [12, 5]).is_empty()
  expect find(batches, [10, 9]) == [Bottleneck { batches: [0, 2], bins: [0] }]
  expect find(batches, [12, 4]) == [Bottleneck { batches: [0, 1, 2], bins: [0, 1] }]
}

test "bottlenecks that share no bin are reported apart" {
  batches = [
    Batch { items: 2, bins: [1] },
    Batch { items: 1, bins: [] },
    Batch { items: 0, bins: [0, 1] },
    Batch { items: 2, bins: [0] },
  ]

  expect find(batches, [1, 0]) == [
    Bottleneck { batches: [0], bins: [1] },
    Bottleneck { batches: [1], bins: [] },
    Bottleneck { batches: [3], bins: [0] },
  ]
}

test "amounts that don't fit in 32 bits are exact" {
  items = each(0xffff_fffe, 0xffff_ffff, 0x1_0000_0000, 100_000_000_000)
  batches = [Batch { items, bins: [0] }]
  expect find(batches, [items]).is_empty()
  expect find(batches, [items - 1]) == [Bottleneck { batches: [0], bins: [0] }]
}

test "the check refuses a group that isn't a bottleneck" {
  batches = [Batch { items: 6, bins: [0] }, Batch { items: 5, bins: [0, 1] }]
  expect passes_check(batches, [5, 9], Bottleneck { batches: [0], bins: [0] })

  // These have just enough room, a way out, a batch that's counted twice, or no such bin.
  expect not passes_check(batches, [6, 9], Bottleneck { batches: [0], bins: [0] })
  expect not passes_check(batches, [6, 9], Bottleneck { batches: [0, 1], bins: [0] })
  expect not passes_check(batches, [6, 9], Bottleneck { batches: [0, 0], bins: [0] })
  expect not passes_check(batches, [5, 9], Bottleneck { batches: [0], bins: [0, 2] })
}

// The plain way to find the stuck nodes, by the graph package's maximum flow.
fn stuck_by_max_flow(batches: [Batch], sizes: [Size]) -> List<Bool> {
  source = batches.size + sizes.size
  sink = source + 1
  var pipes = List<(Int, Int, Int)>()
  for node, batch in batches {
    pipes.push((source, node, batch.items))

    // These are too wide to fill, so that a stuck batch's bins are all stuck too.
    for bin in batch.bins { pipes.push((node, batches.size + bin, batch.items + 1)) }
  }

  for bin, size in sizes { pipes.push((batches.size + bin, sink, size)) }
  network = graph.Network.from_edges(sink + 1, pipes.map(((from, to, _)) => (from, to)))
    else panic("the network is small")
  flow = network.max_flow(source, sink, pipes.map(((_, _, capacity)) => u32(capacity)))
  flow.is_source_side.first_items(source)
}

type NodeCount = Int where 1 <= it <= 100

test "batches and bins can swap roles, and both ways agree with a maximum flow" (
  batch_count: NodeCount,
  bin_count: NodeCount,
  seed: Int,
) {
  // Most batches reach a few neighbors, which makes long routes, and a few reach everyone.
  var rng = random.new(seed)
  most = [1, 5, 200][rng.below(3)]
  batches = List.filled_by(batch_count, _ => {
    first = rng.below(bin_count)
    width = if rng.chance(0.05) { bin_count } else { rng.below(5) }
    Batch {
      items: rng.between(0, most),
      bins: List.filled_by(width, at => u32((first + at) % bin_count)),
    }
  })

  check_against_max_flow(batches, bin_count, edit rng)
}

test "large sets that overlap agree with a maximum flow" (
  batch_count: NodeCount,
  bin_count: NodeCount,
  is_nested: Bool,
  seed: Int,
) {
  var rng = random.new(seed)
  most = [1, 5, 200][rng.below(3)]
  absence = [0.0, 0.1, 0.7][rng.below(3)]
  batches = List.filled_by(batch_count, _ => {
    last = rng.below(bin_count)
    first = if is_nested { 0 } else { rng.between(0, last) }
    range = List.filled_by(last + 1 - first, at => u32(first + at))
    Batch { items: rng.between(0, most), bins: range.filter(_ => not rng.chance(absence)) }
  })

  check_against_max_flow(batches, bin_count, edit rng)
}

// The room is about the number of items, so that some groups are stuck and some aren't.
fn check_against_max_flow(batches: [Batch], bin_count: NodeCount, edit rng: random.Rng) {
  average = batches.sum(batch => Int(batch.items)).ceil_div(bin_count)
  sizes = List.filled_by(bin_count, _ => Size(rng.between(0, 2 * average)))
  expected = stuck_by_max_flow(batches, sizes)
  expect stuck_by_packing(batches, sizes) == expected
  expect stuck_by_packing_swapped(batches, sizes) == expected
}
