// Solves the voltages of a block of hours by backward/forward sweeps, with one hour in each lane.
//
// Loads and solar are constant power. Every solution starts from the no-load voltages, and a lane
// stops changing as soon as it converges. So an hour's answer depends neither on the hours beside
// it nor on what was solved before.
import ./grid { Branch, Grid, NodeId, substation }
import ./year { Block, Load, Row, lanes }

// An hour has converged once a sweep moves no voltage by more than this, per unit.
pub const tolerance = 1e-7
const max_sweeps = 50

pub data Extreme { value: F64, node: NodeId }

// Voltages are per unit. A loading is a current as a fraction of its rating, and its node is the
// one that the line or transformer feeds.
pub data Extremes { highest_voltage: Extreme, lowest_voltage: Extreme, heaviest_loading: Extreme }

pub type Outcome = converged(Extremes) | unconverged

pub data Reading { node: NodeId, voltage: F64, loading: F64 }

// A complex number in each lane.
data Phasors { re: Row, im: Row }

const zeros: Row = [0.0; lanes]
const no_phasors = Phasors { re: zeros, im: zeros }

// `current` is what the node itself draws, until `sum_currents` adds all that's beyond it.
data NodeState { voltage: Phasors, current: Phasors, power: Phasors }

// Stands for a Bool in each lane. It's as wide as an F64, so that a row of them is one vector.
type Flags = [u64; lanes]

// `solar` has the kilowatts of new solar at each node.
pub fn solve(network: Grid, loads: [Load], block: Block, solar: [Int]) -> [Outcome; lanes] {
  solve_each(network, loads, block, in_every_lane(solar))
}

fn in_every_lane(solar: [Int]) -> List<Row> { solar.map(kw => [F64(kw); lanes]) }

// The same, with a solar of its own in each lane.
pub fn solve_each(network: Grid, loads: [Load], block: Block, solar: [Row]) -> [Outcome; lanes] {
  (nodes, unsettled) = final_state(network, loads, block, solar)
  found = leaders(network.branches, nodes)

  var outcomes = [Outcome.unconverged; lanes]
  for lane in 0..lanes {
    if unsettled[lane] == 0 { outcomes[lane] = :converged(found.extremes(lane)) }
  }

  outcomes
}

// Returns the reading at each branch's far end in a block's first hour, or none if that hour
// doesn't converge.
pub fn readings(network: Grid, loads: [Load], block: Block, solar: [Int]) -> List<Reading>? {
  (nodes, unsettled) = final_state(network, loads, block, in_every_lane(solar))
  if unsettled[0] != 0 { return none }
  List.filled_by(network.branches.size, i => Reading {
    node: i + 1,
    voltage: nodes[i + 1].voltage.first_size(),
    loading: nodes[i + 1].current.first_size() / network.branches[i].rating,
  })
}

fn Phasors.first_size(self) -> F64 { squared_size(@re[0], @im[0]).sqrt() }

fn final_state(
  network: Grid,
  loads: [Load],
  block: Block,
  solar: [Row],
) -> (List<NodeState>, Flags) {
  var nodes = no_load_state(network.branches, block, solar)
  add_loads(edit nodes, loads, block)
  unsettled = sweep_until_settled(network.branches, edit nodes)
  (nodes, unsettled)
}

simd fn no_load_state(branches: [Branch], block: Block, solar: [Row]) -> List<NodeState> {
  require solar.size == branches.size + 1

  var nodes = List<NodeState>()
  nodes.reserve(solar.size)
  source = Phasors { re: block.source, im: zeros }
  nodes.push(NodeState { voltage: source, current: no_phasors, power: no_phasors })
  for i, branch in branches {
    above = nodes[branch.parent].voltage.re
    installed = solar[i + 1]
    var voltage = no_phasors, power = no_phasors
    for k in 0..lanes {
      voltage.re[k] = branch.ratio * above[k]
      power.re[k] = -installed[k] * block.sun[k]
    }

    nodes.push(NodeState { voltage, current: no_phasors, power })
  }

  nodes
}

simd fn add_loads(edit nodes: [NodeState], loads: [Load], block: Block) {
  for load in loads {
    shape = block.shapes[load.shape]
    edit power = nodes[load.node].power
    for k in 0..lanes { power.re[k] += load.kw * shape[k] }
    for k in 0..lanes { power.im[k] += load.kvar * shape[k] }
  }
}

// Leaves the currents that the final voltages give, and flags the lanes that didn't converge.
simd fn sweep_until_settled(branches: [Branch], edit nodes: [NodeState]) -> Flags {
  require nodes.size == branches.size + 1

  for edit node in nodes { node.current = drawn_current(node.power, node.voltage) }
  sum_currents(branches, edit nodes)

  var unsettled: Flags = [1; lanes]
  for _ in 0..max_sweeps {
    unsettled = pass_drops(branches, edit nodes, unsettled)
    sum_currents(branches, edit nodes)
    if unsettled.all(flag => flag == 0) { break }
  }

  unsettled
}

// The conjugate of power / voltage.
inline fn drawn_current(power: Phasors, voltage: Phasors) -> Phasors {
  var current = no_phasors
  for k in 0..lanes {
    scale = 1.0 / squared_size(voltage.re[k], voltage.im[k])
    current.re[k] = power.re[k].mul_add(voltage.re[k], power.im[k] * voltage.im[k]) * scale
    current.im[k] = power.re[k].mul_add(voltage.im[k], -power.im[k] * voltage.re[k]) * scale
  }

  current
}

inline fn squared_size(re: F64, im: F64) -> F64 { re.mul_add(re, im * im) }

// The backward sweep, toward the substation.
inline fn sum_currents(branches: [Branch], edit nodes: [NodeState]) {
  require nodes.size == branches.size + 1

  for i, branch in reverse branches {
    below = nodes[i + 1].current
    edit total = nodes[branch.parent].current
    for k in 0..lanes { total.re[k] = below.re[k].mul_add(branch.ratio, total.re[k]) }
    for k in 0..lanes { total.im[k] = below.im[k].mul_add(branch.ratio, total.im[k]) }
  }
}

// The forward sweep, which changes only the unsettled lanes, and flags those that are still moving.
// It also works out each node's next current, to save a pass over memory.
inline fn pass_drops(branches: [Branch], edit nodes: [NodeState], unsettled: Flags) -> Flags {
  require nodes.size == branches.size + 1

  var moving: Flags = [0; lanes]
  nodes[substation].current = no_phasors
  for i, branch in branches {
    above = nodes[branch.parent].voltage
    node = nodes[i + 1]
    var voltage = no_phasors
    for k in 0..lanes {
      (flow_re, flow_im) = (node.current.re[k], node.current.im[k])
      drop_re = flow_re.mul_add(branch.resistance, flow_im * -branch.reactance)
      drop_im = flow_im.mul_add(branch.resistance, flow_re * branch.reactance)
      re = above.re[k].mul_add(branch.ratio, -drop_re)
      im = above.im[k].mul_add(branch.ratio, -drop_im)

      // The test is this way around so that a NaN counts as moving.
      change = squared_size(re - node.voltage.re[k], im - node.voltage.im[k])
      moving[k] = if change <= tolerance * tolerance { moving[k] } else { unsettled[k] }
      voltage.re[k] = if unsettled[k] != 0 { re } else { node.voltage.re[k] }
      voltage.im[k] = if unsettled[k] != 0 { im } else { node.voltage.im[k] }
    }

    current = drawn_current(node.power, voltage)
    nodes[i + 1].voltage = voltage
    nodes[i + 1].current = current
  }

  moving
}

// The greatest score so far in each lane, and the first node that had it.
data Leaders {
  scores: Row = [-F64.infinity(); lanes],
  nodes: [NodeId; lanes] = [substation; lanes],
}

inline fn Leaders.add(edit self, scores: Row, node: NodeId) {
  for k in 0..lanes {
    @nodes[k] = if scores[k] > @scores[k] { node } else { @nodes[k] }
    @scores[k] = if scores[k] > @scores[k] { scores[k] } else { @scores[k] }
  }
}

// The scores are squares, and those of `low` are negated.
data AllLeaders { high: Leaders, low: Leaders, heavy: Leaders }

fn AllLeaders.extremes(self, lane: Size) -> Extremes {
  Extremes {
    highest_voltage: Extreme { value: @high.scores[lane].sqrt(), node: @high.nodes[lane] },
    lowest_voltage: Extreme { value: (-@low.scores[lane]).sqrt(), node: @low.nodes[lane] },
    heaviest_loading: Extreme { value: @heavy.scores[lane].sqrt(), node: @heavy.nodes[lane] },
  }
}

// The substation's own voltage is an input, and isn't counted.
simd fn leaders(branches: [Branch], nodes: [NodeState]) -> AllLeaders {
  require nodes.size == branches.size + 1

  var high = Leaders {}, low = Leaders {}, heavy = Leaders {}
  for i, branch in branches {
    node = nodes[i + 1]
    per_rating = 1.0 / (branch.rating * branch.rating)
    var squares = zeros, negated = zeros, loadings = zeros
    for k in 0..lanes {
      squares[k] = squared_size(node.voltage.re[k], node.voltage.im[k])
      negated[k] = -squares[k]
      loadings[k] = squared_size(node.current.re[k], node.current.im[k]) * per_rating
    }

    high.add(squares, i + 1)
    low.add(negated, i + 1)
    heavy.add(loadings, i + 1)
  }

  AllLeaders { high, low, heavy }
}
