// Puts batches of items into bins, so that as few items as possible are left over. This is the last
// step of the report, and bottlenecks.stet makes its groups from the answer.
//
// Every item goes into a bin at the start, and any surplus is then passed from bin to bin, by the
// push-relabel method. The graph package's `max_flow` would go over every batch once for each
// length of route, and there are hundreds of lengths where a bin shares batches only with its
// neighbors.
//
// A move is found by looking through a bin's batches, and then through that batch's bins. Nothing
// is kept for a pair of bins or for a past move, so the memory stays in proportion to the input.

import graph { Graph }
import random
import ./lookup { id_of, item_at }

// The items may be split among any of the `bins`, which are positions in the list of sizes.
pub data Batch { items: Size, bins: List<u32> }

// Says for each bin whether it has a surplus in the best packing, or one could be moved to it.
pub fn crowded_bins(take batches: List<Batch>, sizes: [Size]) -> List<Bool> {
  packing = Packing.best(batches, sizes)
  packing.routes().descendants(packing.bins.map(bin => bin.surplus > 0)).first_items(sizes.size)
}

// Says for each bin whether it has room in the best packing, or could pass an item to one that has.
pub fn short_bins(take batches: List<Batch>, sizes: [Size]) -> List<Bool> {
  Packing.best(batches, sizes).heights.map(height => height != no_route)
}

// The height of a bin that has no route to one with room.
const no_route: u32 = 0xffff_ffff

type Packing {
  bins: List<Bin>,
  // For each bin, a number of moves that no route from it to a bin with room is shorter than.
  heights: List<u32>,
  // For each batch, the bins that it may go in, and how far they've been searched.
  choices: Graph,
  searches: List<Search>,
  // How many more bins and batches to look at before the heights are measured again.
  work_left: Int = 0,
}

type Bin {
  // How many items it has beyond its size. This is negative while it has room.
  surplus: Int,
  held_by_batch: Map<u32, Int> = Map(),
  // The batches before this one can't be moved downhill.
  next_batch: Size = 0,
}

// None of the batch's bins is lower than `floor`, and those before `next_bin` are higher.
type Search { floor: u32 = no_route, next_bin: u32 = 0 }

// In the result, no bin with a surplus has a route to one with room, and the heights are exact.
fn Packing.best(take batches: List<Batch>, sizes: [Size]) -> Packing {
  // This puts batches that share bins near each other in memory.
  batches.sort_by_int(batch => batch.bins.first() else 0)
  var packing = Packing {
    bins: sizes.map(size => Bin { surplus: -size }),
    heights: List.filled(sizes.size, no_route),
    choices: table_of(batches, sizes.size, (rows, batch) => {
      for id in batch.bins { rows.add(id) }
    }),
    searches: List.filled(batches.size, Search {}),
  }

  packing.unload(batches)
  batches_by_bin = packing.choices.reversed()
  loop {
    var waiting = packing.measure_heights(batches_by_bin)
    if waiting.is_empty() { return packing }

    // Heights go stale as bins fill, so they're measured again after about as long as that takes.
    packing.work_left = packing.bins.size + packing.choices.targets.size / 2
    while packing.work_left > 0 and waiting.pop_front() is some(id) {
      packing.drain(id, edit waiting)
    }
  }
}

// Puts each batch whole into its emptiest bin. It only reads the batches, but takes them so that
// they're freed before the search begins, which lowers the report's peak memory.
fn Packing.unload(edit self, take batches: List<Batch>) {
  // A batch can fill the bins that later ones need, so those with the fewest bins go first, and
  // otherwise the order is random. The answer is the same in any order, so this only saves time.
  var order = List<(u32, Size, Size)>(), rng = random.new(0)
  for at, batch in batches { order.push((id_of(at), batch.items, batch.bins.size)) }
  rng.shuffle(edit order)
  order.sort_by_int(((_, _, width)) => width)
  for (batch, items, _) in order {
    if items > 0 and row(@choices, batch).min_by(id => @bin(id).surplus) is some(emptiest) {
      @bin(emptiest).put(batch, items)
    }
  }
}

fn Bin.put(edit self, batch: u32, items: Int) {
  add(edit @held_by_batch.get_or_insert(batch, 0), items)
  add(edit @surplus, items)
}

fn add(edit count: Int, items: Int) {
  count = count.checked_add(items) else panic("there are fewer than 2^63 items")
}

// Takes out as much of the surplus as is from this batch, and returns how many items that was.
fn Bin.take_surplus(edit self, batch: u32) -> Size {
  edit held = @held_by_batch.get(batch) else panic("the batch is in the bin")
  items = Size.of(min(@surplus, held)) else panic("a bin with a surplus holds items")
  held -= items
  if held == 0 { @held_by_batch.swap_remove(batch) }
  @surplus -= items
  items
}

// For each bin, the batches that it holds some of.
fn Packing.holdings(self) -> Graph {
  table_of(@bins, @searches.size, (rows, bin) => {
    for batch, _ in bin.held_by_batch { rows.add(batch) }
  })
}

// The bins are the first nodes, and lead to the batches that they hold, which lead to their bins.
fn Packing.routes(self) -> Graph {
  var routes = Graph.of(@bins, (edges, bin) => {
    for batch, _ in bin.held_by_batch { edges.add(@bins.size + batch) }
  })

  routes.append(@choices)
  routes
}

// Makes each height exact. Returns the bins whose surplus has a route to room, highest first.
fn Packing.measure_heights(edit self, batches_by_bin: Graph) -> Deque<u32> {
  var found = Deque<u32>(), waiting = Deque<u32>()
  @searches.fill(Search {})
  for at, edit bin in @bins {
    bin.next_batch = 0
    item_at(edit @heights, at) = if bin.surplus < 0 { 0 } else { no_route }
    if bin.surplus < 0 { found.push_back(id_of(at)) }
  }

  holders = @holdings().reversed()
  while found.pop_front() is some(id) {
    if @bin(id).surplus > 0 { waiting.push_front(id) }
    height = @height(id)
    for batch in row(batches_by_bin, id) {
      if @search(batch).floor != no_route { continue }
      @search(batch).floor = height
      for above in row(holders, batch) {
        if @height(above) != no_route { continue }
        @height(above) = one_above(height)
        found.push_back(above)
      }
    }
  }

  waiting
}

// Moves a bin's surplus downhill, or raises the bin if it can't. Any bin that's left with a surplus
// joins those that are waiting.
fn Packing.drain(edit self, id: u32, edit waiting: Deque<u32>) {
  height = @height(id)
  while @bin(id).surplus > 0 {
    @work_left -= 1
    at = @bin(id).next_batch
    if at >= @bin(id).held_by_batch.size {
      @height(id) = one_above(height)
      @bin(id).next_batch = 0
      waiting.push_back(id)
      break
    }

    batch = @bin(id).held_by_batch.key_at(at)
    if @bin_below(batch, height) is some(to) {
      items = @bin(id).take_surplus(batch)
      if -items < @bin(to).surplus <= 0 { waiting.push_back(to) }
      @bin(to).put(batch, items)
    } else {
      @bin(id).next_batch += 1
    }
  }
}

// One of the batch's bins that's lower than this height, which is that of a bin that holds it. Such
// a bin is at most one above the batch's floor, so the search can go on from where it stopped.
fn Packing.bin_below(edit self, batch: u32, height: u32) -> u32? {
  Search { floor, next_bin } = @search(batch)
  if floor >= height { return none }
  bins = row(@choices, batch)
  for at in next_bin..bins.size {
    @work_left -= 1
    if @height(bins[at]) < height {
      @search(batch).next_bin = id_of(at)
      return bins[at]
    }
  }

  @search(batch) = Search { floor: height }
  none
}

fn one_above(height: u32) -> u32 {
  if height >= no_route - 1 { panic("heights stay below 2^32 - 1") }
  height + 1
}

fn Packing.bin(self, id: u32) -> edit Bin { item_at(edit @bins, id) }
fn Packing.height(self, id: u32) -> edit u32 { item_at(edit @heights, id) }
fn Packing.search(self, batch: u32) -> edit Search { item_at(edit @searches, batch) }

// A Graph serves as a compact table, with a row of ids for each item. Its `reversed()` then has a
// row for each of the `id_count` ids, so it's padded with empty rows to give each of those a node.
fn table_of<T>(items: [T], id_count: Size, add_row: fn(edit Graph, T)) -> Graph {
  var rows = Graph.of(items, add_row)
  while rows.node_count < id_count { rows.end_node() }
  rows
}

fn row(rows: Graph, id: u32) -> [u32] {
  if id >= rows.node_count { panic("a table has a row for each id") }
  rows.successors(id)
}
