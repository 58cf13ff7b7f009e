test "a surplus is passed along a chain to the only room, however far that is" {
  // Each bin shares a batch with the next, and the first has items that can go nowhere else.
  extra = each(1, 2)
  var batches = List.filled_by(299, at => Batch { items: 1, bins: [u32(at), u32(at + 1)] })
  batches.push(Batch { items: extra, bins: [0] })
  crowded = crowded_bins(batches, List.filled(300, Size(1)))
  expect crowded == List.filled_by(300, at => at == 0 and extra == 2)
}

test "a batch can be split among all the bins, with one entry in each" {
  everywhere = Batch { items: 1_000, bins: List.filled_by(500, at => u32(at)) }
  packing = Packing.best([everywhere], List.filled(500, Size(2)))
  expect packing.bins.all(bin => bin.surplus == 0)
  expect packing.bins.sum(bin => bin.held_by_batch.size) == 500
}

test "a batch that's split among all the bins is counted to the item" {
  sizes = List.filled(40, Size(1))
  items = each(39, 40, 41)
  everywhere = Batch { items, bins: List.filled_by(40, at => u32(at)) }
  expect short_bins([everywhere], sizes) == List.filled(40, items < 40)
  expect crowded_bins([everywhere], sizes) == List.filled(40, items > 40)
}
