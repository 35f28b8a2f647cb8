// The network and the hours in single precision, for passes that take sixteen hours at a time.
import parallel
import ./circuit { Circuit }
import ./grid { NodeId, substation }
import ./year { Hour, HourId, Year }

pub const width = 16

// One number for each lane.
pub type Wide = [F32; width]

pub const zeros: Wide = [0.0; width]

// Unlike `max` and `min`, these are one instruction. They may drop a NaN.
pub inline fn larger<T: Ordered + Plain>(a: T, b: T) -> T {
  if a > b { a } else { b }
}

pub inline fn smaller<T: Ordered + Plain>(a: T, b: T) -> T {
  if a < b { a } else { b }
}

pub data Draw { kw: F32, kvar: F32, kva: F32, shape: u32 }

// A node and its link. Most nodes have one load, which is `draw`, and some have solar as well,
// which draws `sun_kw` times the sun. Any other loads are in `Walk.extra`.
//
// A node that has children has a *slot* for as long as a pass needs it, to hold its voltage on the
// way out, or the sum of its limbs so far on the way back. `own` is `spare_slot` for a leaf. A
// backward pass reads the sums at `children` and `siblings`, which are `empty_slot` if there are
// none yet. Branching on that, or clearing a slot, would cost more than the arithmetic does.
pub data Step {
  own: u32,
  parent: u32,
  children: u32,
  siblings: u32,
  resistance: F32,
  reactance: F32,
  impedance: F32,
  scale_squared: F32,
  per_rating: F32,
  draw: Draw,
  sun_kw: F32,
  sun_gross: F32,
  extra_from: u32,
  extra_to: u32,
}

const empty_slot: u32 = 0
const spare_slot: u32 = 1
pub const substation_slot: u32 = 2

// Every node but the substation, each before those beyond it. The order is nearly depth first, so
// that the slots are few and stay in the cache. But it follows a few paths at once, so that a step
// seldom waits for the one before.
pub type Walk {
  pub readonly nodes: List<NodeId>,
  pub readonly steps: List<Step>,
  pub readonly slots: Size,
  extra: List<Draw>,
}

const paths_at_once = 4

// A node whose parent has had its step. `is_last` says that its siblings all come before it.
data Waiting { node: NodeId, parent: u32, is_last: Bool }

pub fn Walk.new(network: Circuit) -> Walk {
  var walk = Walk { nodes: [], steps: [], slots: substation_slot + 1, extra: [] }
  walk.steps.reserve(network.links.size)
  var waiting = List<Waiting>(), taken = List<Waiting>(), free = List<u32>()
  add_children(network, substation, substation_slot, edit waiting)
  while not waiting.is_empty() {
    taken.clear()
    for _ in 0..paths_at_once { taken.push(waiting.pop() else break) }
    for next in taken {
      if next.is_last { free.push(next.parent) }
      (first, end) = network.children(next.node)
      own = if first == end { spare_slot } else { free.pop() else walk.new_slot() }
      add_children(network, next.node, own, edit waiting)
      walk.add_step(network, next, own)
    }
  }

  walk
}

fn add_children(network: Circuit, node: NodeId, slot: u32, edit waiting: List<Waiting>) {
  (first, end) = network.children(node)
  for child in first..end {
    waiting.push(Waiting { node: child, parent: slot, is_last: child == first })
  }
}

fn Walk.new_slot(edit self) -> u32 {
  @slots += 1
  u32(@slots - 1)
}

fn Walk.add_step(edit self, network: Circuit, next: Waiting, own: u32) {
  extra_from = u32(@extra.size)
  var draw: Draw? = none, sun_kw = 0.0, sun_gross = 0.0
  for load in network.draws_at(next.node) {
    if load.shape == 0 and load.kvar == 0.0 {
      (sun_kw, sun_gross) = (sun_kw + load.kw, sun_gross + load.kva)
    } else if draw is none {
      draw = narrowed(load)
    } else {
      @extra.push(narrowed(load))
    }
  }

  link = network.links[next.node]
  @nodes.push(next.node)
  @steps.push(Step {
    own,
    parent: next.parent,
    children: if own == spare_slot { empty_slot } else { own },
    siblings: if next.is_last { empty_slot } else { next.parent },
    resistance: F32(link.resistance),
    reactance: F32(link.reactance),
    impedance: F32(link.impedance),
    scale_squared: F32(link.scale * link.scale),
    per_rating: F32(1.0 / link.rating),
    draw: draw else no_draw,
    sun_kw: F32(sun_kw),
    sun_gross: F32(sun_gross),
    extra_from,
    extra_to: u32(@extra.size),
  })
}

const no_draw = Draw { kw: 0.0, kvar: 0.0, kva: 0.0, shape: 0 }

fn narrowed(draw: circuit.Draw) -> Draw {
  Draw { kw: F32(draw.kw), kvar: F32(draw.kvar), kva: F32(draw.kva), shape: u32(draw.shape) }
}

// What some loads draw. `gross` adds up their sizes, so that none cancels another.
pub data Demand { kw: Wide, kvar: Wide, gross: Wide }

pub const no_demand = Demand { kw: zeros, kvar: zeros, gross: zeros }

// Returns `demand` plus the loads at a step's node, apart from `sun_kw`.
pub inline fn Walk.with_loads(self, demand: Demand, step: Step, shapes: [Wide]) -> Demand {
  var total = with_draw(demand, step.draw, shapes)

  // Setting up even an empty loop would cost more than this test does.
  if step.extra_from != step.extra_to {
    for i in step.extra_from..step.extra_to { total = with_draw(total, @extra[i], shapes) }
  }

  total
}

inline fn with_draw(demand: Demand, draw: Draw, shapes: [Wide]) -> Demand {
  level = shapes[draw.shape]
  var total = no_demand
  for k in 0..width {
    total.kw[k] = level[k].mul_add(draw.kw, demand.kw[k])
    total.kvar[k] = level[k].mul_add(draw.kvar, demand.kvar[k])
    total.gross[k] = level[k].abs().mul_add(draw.kva, demand.gross[k])
  }

  total
}

// Up to sixteen hours. The last is repeated in any spare lanes, and shape 0 is the sun.
pub data Block { source: Wide, shapes: List<Wide> }

pub fn Block.new(modeled: Year) -> Block {
  Block { source: zeros, shapes: List.filled(modeled.hours[0].levels.size() + 1, zeros) }
}

// Enough jobs to keep the cores evenly busy, and few enough that their scratch space costs little.
const jobs = 24

// Returns a result for each item, on all cores. `f` takes up to sixteen and gives a result in each
// lane, and may use the scratch space that `prepare` makes.
pub fn map<I: Plain, S, T: Plain>(
  items: [I],
  prepare: pure fn() -> S,
  f: pure fn(edit S, [I]) -> [T; width],
) -> List<T> {
  if items.is_empty() { return [] }
  parts = parallel.map(items.chunks(width * items.size.ceil_div(width * jobs)).list(), part => {
    var scratch = prepare(), results = List<T>()
    results.reserve(part.size)
    for some_items in part.chunks(width) {
      results.extend(f(edit scratch, some_items)[..some_items.size])
    }

    results
  })

  parts.flatten()
}

// Gives a lane to each of `hours`, which are positions in `all`.
pub fn Block.fill(edit self, all: [Hour], hours: [HourId]) {
  in_lanes = List.filled_by(width, lane => hours[min(lane, hours.size - 1)])
  var rows = List<[i16]>(), units = zeros
  for lane, id in in_lanes {
    hour = all[id]
    (@shapes[0][lane], @source[lane]) = (F32(hour.sun), F32(hour.source))
    if hour.levels is :short(counts, scale) {
      rows.push(counts)
      units[lane] = F32(1.0 / scale)
    } else {
      rows.push([])
    }
  }

  // Any short row can stand in for the full ones, whose lanes are then filled one at a time.
  if rows.find_where(row => not row.is_empty()) is some(short) {
    for lane in 0..width {
      if rows[lane].is_empty() { rows[lane] = rows[short] }
    }

    transpose(rows, units, edit @shapes[1..])
  }

  for lane, id in in_lanes {
    if all[id].levels is :full(values) {
      for i, value in values { @shapes[i + 1][lane] = F32(value) }
    }
  }
}

// Puts each row's counts in a lane of `shapes`, times that lane's unit.
simd fn transpose(rows: [[i16]], units: Wide, edit shapes: [Wide]) {
  require rows.size == width

  whole = shapes.size - shapes.size % width
  for at in 0..whole by width {
    var tile = [zeros; width]
    for lane in 0..width {
      counts = rows[lane][at..at + width]
      for k in 0..width { tile[lane][k] = F32(counts[k]) }
    }

    turned = riffled(riffled(riffled(riffled(tile))))
    for i in 0..width {
      for k in 0..width { shapes[at + i][k] = turned[i][k] * units[k] }
    }
  }

  for lane, row in rows {
    for at in whole..shapes.size { shapes[at][lane] = F32(row[at]) * units[lane] }
  }
}

// Interleaves a tile's two halves, like a pack of cards. Doing so four times transposes it.
inline fn riffled(tile: [Wide; width]) -> [Wide; width] {
  var out = [zeros; width]
  for i in 0..8 {
    for k in 0..width {
      out[2 * i][k] = if k % 2 == 0 { tile[i][k / 2] } else { tile[i + 8][k / 2] }
    }

    for k in 0..width {
      out[2 * i + 1][k] = if k % 2 == 0 { tile[i][8 + k / 2] } else { tile[i + 8][8 + k / 2] }
    }
  }

  out
}
