// Puts batches of items into bins, so that as few items as possible are left over.
//
// Every item goes into a bin at the start, and any surplus is then passed from bin to bin, by the
// push-relabel method. Routes are found among the bins alone, however many batches there are. The
// graph package's `max_flow` would go over every batch once for each length of route, and there are
// hundreds of lengths where a bin shares batches only with its neighbors.

import graph { Graph }
import random
import ./lookup { id_of, item_at }

// A batch that could be split more ways than this gets a junction. Otherwise each bin that had some
// of it would need an exit to every other, which takes the square of their number.
const most_ways_to_split = 32

// The items may be split among any of the `bins`, which are positions in the list of sizes.
pub data Batch { items: Size, bins: List<u32> }

// Says for each bin whether it has a surplus in the best packing, or one could be moved to it.
pub fn crowded_bins(take batches: List<Batch>, sizes: [Size]) -> List<Bool> {
  var packing = Packing.best(batches, sizes)
  packing.routes().descendants(packing.bins.map(bin => bin.surplus > 0)).first_items(sizes.size)
}

// Says for each bin whether it has room in the best packing, or could pass an item to one that has.
pub fn short_bins(take batches: List<Batch>, sizes: [Size]) -> List<Bool> {
  var packing = Packing.best(batches, sizes)
  packing.routes().ancestors(packing.bins.map(bin => bin.surplus < 0)).first_items(sizes.size)
}

type Packing {
  batches: List<Batch>,
  // The real bins come first, and then the junctions.
  bins: List<Bin>,
  // A junction is an extra bin that one batch passes through to get from any bin to another.
  junction_by_batch: Map<u32, u32> = Map(),
}

type Bin {
  // How many items it has beyond its size. This is negative while it has room.
  surplus: Int,
  held_by_batch: Map<u32, Int> = Map(),
  // For each other bin, the batches that could be moved there. One that has since left this bin is
  // dropped when it's next looked at.
  exits: Map<u32, List<u32>> = Map(),
  // No route to a bin with room has fewer moves than this. It's none if there's no route.
  height: u32? = none,
  // The exits before this one don't lead downhill.
  next_exit: Size = 0,
}

// In the result, no bin with a surplus has a route to one with room.
fn Packing.best(take batches: List<Batch>, sizes: [Size]) -> Packing {
  // Batches that come in order can fill the bins that later ones need. The answer is the same in
  // any order, so this only saves time.
  var rng = random.new(0)
  rng.shuffle(edit batches)
  var packing = Packing { batches, bins: sizes.map(size => Bin { surplus: -size }) }
  for at in 0..packing.batches.size { packing.unload(id_of(at)) }

  loop {
    routes = packing.routes()
    var waiting = packing.measure_heights(routes)
    if waiting.is_empty() { return packing }

    // Heights go stale as bins fill, so they're measured again after as much work as that takes.
    var work_left = packing.bins.size + routes.targets.size
    while work_left > 0 and waiting.pop_front() is some(id) {
      work_left -= packing.drain(id, edit waiting)
    }
  }
}

// Puts a whole batch into its emptiest bin, or its junction.
fn Packing.unload(edit self, batch: u32) {
  Batch { items, bins } = item_at(@batches, batch)
  if items == 0 { return }

  if min(items, bins.size) > most_ways_to_split {
    // A junction has room for just one spare item, which never leaves and so keeps its exits open.
    junction = id_of(@bins.size)
    @bins.push(Bin { surplus: -1 })
    @junction_by_batch[batch] = junction
    @put(batch, items + 1, junction)
  } else if bins.min_by(id => @bin(id).surplus) is some(emptiest) {
    @put(batch, items, emptiest)
  }
}

fn Packing.put(edit self, batch: u32, items: Int, id: u32) {
  if not @bin(id).held_by_batch.has(batch) {
    if @junction_by_batch.get(batch) is some(junction) and junction != id {
      @bin(id).add_exits(batch, [junction])
    } else {
      @bin(id).add_exits(batch, item_at(@batches, batch).bins.filter(other => other != id))
    }
  }

  edit bin = @bin(id)
  add(edit bin.held_by_batch.get_or_insert(batch, 0), items)
  add(edit bin.surplus, items)
}

fn add(edit count: Int, items: Int) {
  count = count.checked_add(items) else panic("there are fewer than 2^63 items")
}

fn Bin.add_exits(edit self, batch: u32, others: [u32]) {
  for other in others { @exits.get_or_insert(other, []).push(batch) }
}

// Takes out as much of the surplus as is from this batch, and returns how many items that was.
fn Bin.take_surplus(edit self, batch: u32) -> Size {
  held = @held_by_batch.swap_remove(batch) else panic("an open exit's batch is in the bin")
  items = Size.of(min(@surplus, held)) else panic("a bin with a surplus holds items")
  if items < held { @held_by_batch[batch] = held - items }
  @surplus -= items
  items
}

// A batch that can leave by the exit at this position, or none if the exit is closed.
fn Bin.batch_for(edit self, exit: Size) -> u32? {
  proved require exit < @exits.size

  edit batches = @exits.value_at(exit)
  while batches.last() is some(batch) and not @held_by_batch.has(batch) { _ = batches.pop() }
  batches.last()
}

// The open exits of each bin.
fn Packing.routes(edit self) -> Graph {
  var routes = Graph.new()
  for edit bin in @bins {
    for exit in 0..bin.exits.size {
      if bin.batch_for(exit) is not none { routes.add(bin.exits.key_at(exit)) }
    }

    routes.end_node()
  }

  routes
}

// Makes each height exact. Returns the bins whose surplus has a route to room, highest first.
fn Packing.measure_heights(edit self, routes: Graph) -> Deque<u32> {
  var found = Deque<(u32, u32)>(), waiting = Deque<u32>()
  for at, edit bin in @bins {
    bin.next_exit = 0
    bin.height = if bin.surplus < 0 { 0 } else { none }
    if bin.surplus < 0 { found.push_back((id_of(at), 0)) }
  }

  uphill = routes.reversed()
  while found.pop_front() is some((id, height)) {
    if @bin(id).surplus > 0 { waiting.push_front(id) }
    if id >= uphill.node_count { panic("the routes have a node for each bin") }
    for above in uphill.successors(id) {
      if @bin(above).height is not none { continue }
      @bin(above).height = one_above(height)
      found.push_back((above, one_above(height)))
    }
  }

  waiting
}

// Moves a bin's surplus downhill, or raises the bin if it can't. Any bin that's left with a surplus
// joins those that are waiting. Returns how many steps that took.
fn Packing.drain(edit self, id: u32, edit waiting: Deque<u32>) -> Int {
  height = @bin(id).height else panic("only a bin with a route to room waits")
  var steps = 0
  while @bin(id).surplus > 0 {
    steps += 1
    exit = @bin(id).next_exit
    if exit >= @bin(id).exits.size {
      @bin(id).height = one_above(height)
      @bin(id).next_exit = 0
      waiting.push_back(id)
      break
    }

    to = @bin(id).exits.key_at(exit)
    if @bin(to).height == Int(height) - 1 and @bin(id).batch_for(exit) is some(batch) {
      items = @bin(id).take_surplus(batch)
      if -items < @bin(to).surplus <= 0 { waiting.push_back(to) }
      @put(batch, items, to)
    } else {
      @bin(id).next_exit += 1
    }
  }

  steps
}

fn one_above(height: u32) -> u32 { height.checked_add(1) else panic("heights stay below 2^32") }

fn Packing.bin(self, id: u32) -> edit Bin { item_at(edit @bins, id) }
