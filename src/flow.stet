// Solves the voltages of a block of hours by backward/forward sweeps, with one hour in each lane.
//
// Loads and solar are constant power. Every solution starts from the no-load voltages, and a lane
// stops changing as soon as it converges. So an hour's answer depends neither on the hours beside
// it nor on what was solved before. The claims say so by tying each lane to scalar.stet.
part proofs/flow

import ./grid { Branch, Grid, NodeId, substation }
import ./scalar { Inputs, Phasor }
import ./year { Block, Lane, Load, Row, lanes }

// An hour has converged once a sweep moves no voltage by more than this, per unit.
pub const tolerance = 1e-7
pub const max_sweeps = 50

pub data Extreme { value: F64, node: NodeId }

// Voltages are per unit. A loading is a current as a fraction of its rating, and its node is the
// one that the line or transformer feeds.
pub data Extremes { highest_voltage: Extreme, lowest_voltage: Extreme, heaviest_loading: Extreme }

pub type Outcome = converged(Extremes) | unconverged

pub data Reading { node: NodeId, voltage: F64, loading: F64 }

// A complex number in each lane.
data Phasors { re: Row, im: Row }

const zeros: Row = [0.0; lanes]
const no_phasors = Phasors { re: zeros, im: zeros }

// `current` is what the node itself draws, until `sum_currents` adds all that's beyond it.
data NodeState { voltage: Phasors, current: Phasors, power: Phasors }

// Stands for a Bool in each lane. It's as wide as an F64, so that a row of them is one vector.
type Flags = [u64; lanes]

pub spec fn column(solar: [Row], k: Lane) -> [F64] { solar.map(kw => kw[k]) }

// All that one lane's answer depends on, besides the network and the loads.
pub spec fn inputs(loads: [Load], block: Block, solar: [F64], k: Lane) -> Inputs {
  Inputs {
    source: block.source[k],
    levels: loads.map(load => if block.shapes.get(load.shape) is some(row) { row[k] } else { 0.0 }),
    output: solar.map(kw => scalar.output(kw, block.sun[k])),
  }
}

// `solar` has the kilowatts of new solar at each node.
pub fn solve(network: Grid, loads: [Load], block: Block, solar: [Int]) -> [Outcome; lanes] {
  claim every k, outcome in result {
    identical(
      outcome,
      scalar.outcome(network, loads, inputs(loads, block, solar.map(kw => scalar.float(kw)), k)),
    )
  }

  solve_each(network, loads, block, in_every_lane(solar))
}

fn in_every_lane(solar: [Int]) -> List<Row> { solar.map(kw => [F64(kw); lanes]) }

// The same, with a solar of its own in each lane.
pub fn solve_each(network: Grid, loads: [Load], block: Block, solar: [Row]) -> [Outcome; lanes] {
  claim every k, outcome in result {
    identical(outcome, scalar.outcome(network, loads, inputs(loads, block, column(solar, k), k)))
  }

  (nodes, unsettled) = final_state(network, loads, block, solar)
  found = leaders(network.branches, nodes)

  var outcomes = [Outcome.unconverged; lanes]
  for lane in 0..lanes {
    invariant every k in 0..lanes {
      identical(
        outcomes[k],
        if k < lane and unsettled[k] == 0 { :converged(found.extremes(k)) } else { :unconverged },
      )
    }

    if unsettled[lane] == 0 { outcomes[lane] = :converged(found.extremes(lane)) }
  }

  outcomes
}

// Returns the reading at each branch's far end in a block's first hour, or none if that hour
// doesn't converge.
pub fn readings(network: Grid, loads: [Load], block: Block, solar: [Int]) -> List<Reading>? {
  (nodes, unsettled) = final_state(network, loads, block, in_every_lane(solar))
  if unsettled[0] != 0 { return none }
  List.filled_by(network.branches.size, i => Reading {
    node: i + 1,
    voltage: nodes[i + 1].voltage.first_size(),
    loading: nodes[i + 1].current.first_size() / network.branches[i].rating,
  })
}

fn Phasors.first_size(self) -> F64 { squared_size(@re[0], @im[0]).sqrt() }

fn final_state(
  network: Grid,
  loads: [Load],
  block: Block,
  solar: [Row],
) -> (List<NodeState>, Flags) {
  claim every k in 0..lanes {
    given = inputs(loads, block, column(solar, k), k)
    drawn = scalar.powers(network.branches.size + 1, loads, given, loads.size)
    start = scalar.unloaded(network.branches, given.source, network.branches.size)
    identical(powers(result.0, k), drawn)
      and has_currents(network.branches, result.0, k)
      and identical(
        scalar.settled(network.branches, drawn, start, max_sweeps),
        if result.1[k] == 0 { some(voltages(result.0, k)) } else { none },
      )
  }

  var nodes = no_load_state(network.branches, block, solar)
  add_loads(edit nodes, loads, block, proof_only(solar))
  unsettled = sweep_until_settled(network.branches, edit nodes)
  (nodes, unsettled)
}

simd fn no_load_state(branches: [Branch], block: Block, solar: [Row]) -> List<NodeState> {
  require solar.size == branches.size + 1
  claim result.size == solar.size
  claim every k in 0..lanes {
    identical(voltages(result, k), scalar.unloaded(branches, block.source[k], branches.size))
  }

  claim every n, node in result { has_only_solar(node, n, block, solar[n]) }

  var nodes = List<NodeState>()
  nodes.reserve(solar.size)
  source = Phasors { re: block.source, im: zeros }
  nodes.push(NodeState { voltage: source, current: no_phasors, power: no_phasors })
  for i, branch in branches {
    invariant nodes.size == i + 1

    above = nodes[branch.parent].voltage.re
    installed = solar[i + 1]
    var voltage = no_phasors, power = no_phasors
    for k in 0..lanes {
      voltage.re[k] = branch.ratio * above[k]
      power.re[k] = -(if block.sun[k] > 0.0 { installed[k] * block.sun[k] } else { 0.0 })
    }

    nodes.push(NodeState { voltage, current: no_phasors, power })
  }

  nodes
}

simd fn add_loads(
  edit nodes: [NodeState],
  loads: [Load],
  block: Block,
  solar: ProofOnly<List<Row>>,
) {
  proved require nodes.size == solar.size
    and every n, node in nodes { has_only_solar(node, n, block, solar[n]) }
  claim every k in 0..lanes {
    identical(voltages(nodes, k), voltages(old nodes, k))
      and identical(
        powers(nodes, k),
        scalar.powers(nodes.size, loads, inputs(loads, block, column(solar, k), k), loads.size),
      )
  }

  for i, load in loads {
    invariant every k in 0..lanes {
      identical(
        powers(nodes, k),
        scalar.powers(nodes.size, loads, inputs(loads, block, column(solar, k), k), i),
      )
    }

    spec before = nodes
    shape = block.shapes[load.shape]
    edit power = nodes[load.node].power
    for k in 0..lanes { power.re[k] += load.kw * shape[k] }
    for k in 0..lanes { power.im[k] += load.kvar * shape[k] }
    prove every k in 0..lanes {
      was = before[load.node].power.lane(k)
      now = Phasor { re: was.re + load.kw * shape[k], im: was.im + load.kvar * shape[k] }
      identical(powers(nodes, k), powers(before, k).with_item_at(load.node, now))
    }
  }
}

// Leaves the currents that the final voltages give, and flags the lanes that didn't converge.
simd fn sweep_until_settled(branches: [Branch], edit nodes: [NodeState]) -> Flags {
  require nodes.size == branches.size + 1
  claim every k in 0..lanes {
    identical(powers(nodes, k), powers(old nodes, k))
      and has_currents(branches, nodes, k)
      and identical(
        destination(branches, nodes, result, 0, k),
        scalar.settled(branches, powers(old nodes, k), voltages(old nodes, k), max_sweeps),
      )
  }

  for edit node in nodes { node.current = drawn_current(node.power, node.voltage) }
  nodes[substation].current = no_phasors
  sum_currents(branches, edit nodes)

  var unsettled: Flags = [1; lanes]
  for sweep in 0..max_sweeps {
    invariant every k in 0..lanes {
      identical(powers(nodes, k), powers(old nodes, k))
        and has_currents(branches, nodes, k)
        and identical(
          destination(branches, nodes, unsettled, max_sweeps - sweep, k),
          scalar.settled(branches, powers(old nodes, k), voltages(old nodes, k), max_sweeps),
        )
    }

    unsettled = pass_drops(branches, edit nodes, unsettled)
    sum_currents(branches, edit nodes)
    if unsettled.all(flag => flag == 0) { break }
  }

  unsettled
}

// The conjugate of power / voltage.
inline fn drawn_current(power: Phasors, voltage: Phasors) -> Phasors {
  claim every k in 0..lanes {
    identical(result.lane(k), scalar.current(power.lane(k), voltage.lane(k)))
  }

  var current = no_phasors
  for k in 0..lanes {
    scale = 1.0 / squared_size(voltage.re[k], voltage.im[k])
    current.re[k] = power.re[k].mul_add(voltage.re[k], power.im[k] * voltage.im[k]) * scale
    current.im[k] = power.re[k].mul_add(voltage.im[k], -power.im[k] * voltage.re[k]) * scale
  }

  current
}

inline fn squared_size(re: F64, im: F64) -> F64 { re.mul_add(re, im * im) }

// The backward sweep, toward the substation.
inline fn sum_currents(branches: [Branch], edit nodes: [NodeState]) {
  require nodes.size == branches.size + 1
  claim every k in 0..lanes {
    identical(voltages(nodes, k), voltages(old nodes, k))
      and identical(powers(nodes, k), powers(old nodes, k))
      and identical(currents(nodes, k), scalar.summed(branches, currents(old nodes, k), 0))
  }

  for i, branch in reverse branches {
    // Each lane has the plain solver's sums for the branches that are done.
    invariant every k in 0..lanes {
      identical(currents(nodes, k), scalar.summed(branches, currents(old nodes, k), i))
    }

    spec before = nodes
    below = nodes[i + 1].current
    edit total = nodes[branch.parent].current
    for k in 0..lanes { total.re[k] = below.re[k].mul_add(branch.ratio, total.re[k]) }
    for k in 0..lanes { total.im[k] = below.im[k].mul_add(branch.ratio, total.im[k]) }

    // In each lane, only the parent's current has changed. Saying so saves a long search.
    prove every k in 0..lanes {
      was = currents(before, k)
      now = scalar.joined(was[branch.parent], branch, scalar.at(was, i + 1))
      identical(currents(nodes, k), was.with_item_at(branch.parent, now))
    }
  }
}

// The forward sweep, which changes only the unsettled lanes, and flags those that are still moving.
// It also works out each node's next current, to save a pass over memory.
inline fn pass_drops(branches: [Branch], edit nodes: [NodeState], unsettled: Flags) -> Flags {
  require nodes.size == branches.size + 1
  claim every k in 0..lanes {
    identical(powers(nodes, k), powers(old nodes, k))
      and identical(currents(nodes, k), scalar.own_currents(powers(nodes, k), voltages(nodes, k)))
      and has_dropped(branches, old nodes, nodes, unsettled, result, branches.size, k)
  }

  var moving: Flags = [0; lanes]
  nodes[substation].current = no_phasors
  for i, branch in branches {
    invariant every n, node in nodes { identical(node.power, (old nodes)[n].power) }
    invariant every n in i + 1..nodes.size { identical(nodes[n].current, (old nodes)[n].current) }
    invariant identical(nodes[substation].current, no_phasors)
    invariant every n in 1..i + 1 {
      every k in 0..lanes {
        identical(
          nodes[n].current.lane(k),
          scalar.current(nodes[n].power.lane(k), nodes[n].voltage.lane(k)),
        )
      }
    }

    invariant every k in 0..lanes {
      has_dropped(branches, old nodes, nodes, unsettled, moving, i, k)
    }

    above = nodes[branch.parent].voltage
    node = nodes[i + 1]
    var voltage = no_phasors
    for k in 0..lanes {
      (flow_re, flow_im) = (node.current.re[k], node.current.im[k])
      drop_re = flow_re.mul_add(branch.resistance, flow_im * -branch.reactance)
      drop_im = flow_im.mul_add(branch.resistance, flow_re * branch.reactance)
      re = above.re[k].mul_add(branch.ratio, -drop_re)
      im = above.im[k].mul_add(branch.ratio, -drop_im)

      // The test is this way around so that a NaN counts as moving.
      change = squared_size(re - node.voltage.re[k], im - node.voltage.im[k])
      moving[k] = if change <= tolerance * tolerance { moving[k] } else { unsettled[k] }
      voltage.re[k] = if unsettled[k] != 0 { re } else { node.voltage.re[k] }
      voltage.im[k] = if unsettled[k] != 0 { im } else { node.voltage.im[k] }
    }

    current = drawn_current(node.power, voltage)
    nodes[i + 1].voltage = voltage
    nodes[i + 1].current = current
  }

  moving
}

// The greatest score so far in each lane, and the first node that had it.
data Leaders {
  scores: Row = [-F64.infinity(); lanes],
  nodes: [NodeId; lanes] = [substation; lanes],
}

inline fn Leaders.add(edit self, scores: Row, node: NodeId) {
  claim every k in 0..lanes {
    identical(@lane(k), (old self).lane(k).against(scores[k], node))
  }

  for k in 0..lanes {
    @nodes[k] = if scores[k] > @scores[k] { node } else { @nodes[k] }
    @scores[k] = if scores[k] > @scores[k] { scores[k] } else { @scores[k] }
  }
}

// The scores are squares, and those of `low` are negated.
data AllLeaders { high: Leaders, low: Leaders, heavy: Leaders }

fn AllLeaders.extremes(self, lane: Size) -> Extremes {
  Extremes {
    highest_voltage: Extreme { value: @high.scores[lane].sqrt(), node: @high.nodes[lane] },
    lowest_voltage: Extreme { value: (-@low.scores[lane]).sqrt(), node: @low.nodes[lane] },
    heaviest_loading: Extreme { value: @heavy.scores[lane].sqrt(), node: @heavy.nodes[lane] },
  }
}

// The substation's own voltage is an input, and isn't counted.
simd fn leaders(branches: [Branch], nodes: [NodeState]) -> AllLeaders {
  require nodes.size == branches.size + 1
  claim are_leaders(result.high, result.low, result.heavy, branches, nodes, branches.size)

  var high = Leaders {}, low = Leaders {}, heavy = Leaders {}
  for i, branch in branches {
    node = nodes[i + 1]
    per_rating = 1.0 / (branch.rating * branch.rating)
    var squares = zeros, negated = zeros, loadings = zeros
    for k in 0..lanes {
      squares[k] = squared_size(node.voltage.re[k], node.voltage.im[k])
      negated[k] = -squares[k]
      loadings[k] = squared_size(node.current.re[k], node.current.im[k]) * per_rating
    }

    prove every k in 0..lanes {
      square = scalar.at(voltages(nodes, k), i + 1).squared_size()
      identical(squares[k], square)
        and identical(negated[k], -square)
        and identical(loadings[k], scalar.at(currents(nodes, k), i + 1).squared_size() * per_rating)
    }

    high.add(squares, i + 1)
    low.add(negated, i + 1)
    heavy.add(loadings, i + 1)
  }

  AllLeaders { high, low, heavy }
}
