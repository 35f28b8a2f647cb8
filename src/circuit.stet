// The network, its loads and its limits, in the form that the quick estimates and bounds need.
//
// Taps are folded away here. Each node's voltage is divided by its `scale`, the product of the
// ratios above it, so that every branch has a ratio of 1. Powers stay as they are.
import ./flow
import ./grid { Grid, NodeId, substation }
import ./limits { Limits }
import ./year { Load }

// If an hour has a solution, and its stress (see rough.stet) is below this share of the square of
// any voltage in it, then flow.stet converges to that solution. Its first sweep leaves an error of
// at most a quarter of that voltage, and each later one at most two thirds of the last, so 50 are
// enough.
pub const max_stress = 0.49

// The bounds hold for squared voltages from `under` times a node's floor to `over` times its
// ceiling, so that they also cover an hour that only just fails.
pub const under = 0.98
pub const over = 1.02

// The branch that feeds a node. `impedance` is the size of the other two. An hour passes if the
// node's squared voltage is from `floor` to `ceiling`, and the squared current is up to its
// capacity.
pub data Link {
  parent: NodeId,
  depth: Size,
  scale: F64,
  resistance: F64,
  reactance: F64,
  impedance: F64,
  rating: F64,
  floor: F64,
  ceiling: F64,
  per_floor: F64,  // This allows for `under`.
  per_capacity: F64,
}

// A load, with `kva` as the size of its power.
pub data Draw { kw: F64, kvar: F64, kva: F64, shape: Size }

// `links` has an entry for every node, though the substation's stands for no branch.
pub type Circuit {
  pub readonly links: List<Link>,
  pub readonly least_scale: F64,
  pub readonly most_scale: F64,
  pub readonly lowest_floor: F64,
  pub readonly highest_ceiling: F64,

  // A bound on the relative error that single precision adds to a sum along the tree.
  pub readonly rounding: F64,

  // Where flow.stet stops near the limits, it has exactly solved a network whose loads and solar
  // are each off by at most this share, since its last sweep moved no voltage by more.
  pub readonly stray: F64,

  // It then works out the currents once more, which moves a flow by this share of its gross load.
  pub readonly current_stray: F64,

  // A bound on what rounding in double precision adds to a squared voltage.
  pub readonly slack: F64,

  // A node's children and its draws run from its entry here up to the next node's.
  first_child: List<NodeId>,
  first_draw: List<Size>,
  draws: List<Draw>,
}

pub fn Circuit.new(network: Grid, loads: [Load], allowed: Limits) -> Circuit {
  links = links_of(network, allowed)
  first_child = starts(links.size, network.branches.map(branch => branch.parent), 1)
  first_draw = starts(links.size, loads.map(load => load.node), 0)
  var draws = List.filled(loads.size, Draw { kw: 0.0, kvar: 0.0, kva: 0.0, shape: 0 })
  var next = copy first_draw
  for load in loads {
    kva = (load.kw * load.kw + load.kvar * load.kvar).sqrt()
    draws[next[load.node]] = Draw { kw: load.kw, kvar: load.kvar, kva, shape: load.shape }
    next[load.node] += 1
  }

  var least_scale = F64.infinity(), most_scale = 0.0
  for link in links[1..] {
    (least_scale, most_scale) = (min(least_scale, link.scale), max(most_scale, link.scale))
  }

  highest_ceiling = link_of(no_branch, 0, least_scale, allowed).ceiling
  stray = 1.02 * flow.tolerance / allowed.min_voltage
  single = rounding(links, first_child, first_draw)
  Circuit {
    least_scale,
    most_scale,
    lowest_floor: link_of(no_branch, 0, most_scale, allowed).floor,
    highest_ceiling,
    rounding: single,
    stray,
    current_stray: over * stray * (allowed.max_voltage / allowed.min_voltage)
      * (most_scale / least_scale),
    slack: 1e-7 * single * max(highest_ceiling, 1.0),
    links,
    first_child,
    first_draw,
    draws,
  }
}

// Returns the first of a node's children, and the node after the last.
pub inline fn Circuit.children(self, node: NodeId) -> (NodeId, NodeId) {
  (@first_child[node], @first_child[node + 1])
}

pub inline fn Circuit.draws_at(self, node: NodeId) -> [Draw] {
  @draws[@first_draw[node]..@first_draw[node + 1]]
}

// Returns the kilowatts of solar at or beyond each node, given those at each.
pub fn Circuit.totals(self, solar: [Int]) -> List<Int> {
  var totals = copy solar
  for node in reverse 1..totals.size { totals[@links[node].parent] += totals[node] }
  totals
}

// The same, with the most that `extra` has at any one of those nodes added to each total.
pub fn Circuit.totals_with_one(self, solar: [Int], extra: [Int]) -> List<Int> {
  var most = copy extra
  for node in reverse 1..most.size {
    parent = @links[node].parent
    most[parent] = max(most[parent], most[node])
  }

  for node, total in @totals(solar) { most[node] += total }
  most
}

fn links_of(network: Grid, allowed: Limits) -> List<Link> {
  var links = List<Link>()
  links.reserve(network.nodes.size)
  links.push(link_of(no_branch, 0, 1.0, allowed))
  for branch in network.branches {
    above = links[branch.parent]
    links.push(link_of(branch, above.depth + 1, above.scale * branch.ratio, allowed))
  }

  links
}

const no_branch = grid.Branch {
  parent: substation,
  ratio: 1.0,
  resistance: 0.0,
  reactance: 0.0,
  rating: 1.0,
}

fn link_of(branch: grid.Branch, depth: Size, scale: F64, allowed: Limits) -> Link {
  resistance = branch.resistance / (scale * scale)
  reactance = branch.reactance / (scale * scale)
  rating = branch.rating * scale
  floor = squared((allowed.min_voltage + limits.margin) / scale)
  Link {
    parent: branch.parent,
    depth,
    scale,
    resistance,
    reactance,
    impedance: (resistance * resistance + reactance * reactance).sqrt(),
    rating,
    floor,
    ceiling: squared((allowed.max_voltage - limits.margin) / scale),
    per_floor: 1.0 / (under * floor),
    per_capacity: 1.0 / squared(rating * (1.0 - limits.margin)),
  }
}

fn squared(x: F64) -> F64 { x * x }

// Where each node's items would start, and where the last's would end, if they were in order of
// their `owners` and counted from `first`.
fn starts(nodes: Size, owners: [NodeId], first: Size) -> List<Size> {
  var found = List<Size>.filled(nodes + 1, 0)
  found[0] = first
  for owner in owners { found[owner + 1] += 1 }
  for node in 0..nodes { found[node + 1] += found[node] }
  found
}

// Counts the roundings that a term can meet on its way to the substation: one for each load and
// child that it's added to, and a few for each branch. Returns 1, which makes every estimate and
// screen useless, if the network has values that single precision might not hold.
fn rounding(links: [Link], first_child: [NodeId], first_draw: [Size]) -> F64 {
  var counts = List.filled(links.size, 0), most = 0
  for node, link in links {
    if not (0.01 <= link.scale <= 100.0 and link.impedance <= 1e6 and link.rating >= 1e-6) {
      return 1.0
    }

    terms = first_child[node + 1] - first_child[node] + first_draw[node + 1] - first_draw[node]
    counts[node] = counts[link.parent] + terms + 4
    most = max(most, counts[node])
  }

  min(F64(most + 16) * F64(F32.epsilon()), 1.0)
}
