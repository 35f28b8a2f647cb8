// What the solver makes of one hour by itself, with no lanes. This is only for claims.
//
// flow.stet is proved to give this answer in every lane, to the last bit. So an hour has one
// outcome, whichever hours are beside it, and the other claims can speak of that.
import ./flow { Extreme, Extremes, Outcome }
import ./grid { Branch, Grid, NodeId, substation }
import ./year { Load }

// `levels` has the value of each load's shape. `output` has the kW from new solar at each node.
pub spec data Inputs { source: F64, levels: [F64], output: [F64] }

pub spec data Phasor { re: F64, im: F64 }

pub spec fn outcome(network: Grid, loads: [Load], given: Inputs) -> Outcome {
  opaque

  branches = network.branches
  drawn = powers(branches.size + 1, loads, given, loads.size)
  start = unloaded(branches, given.source, branches.size)
  voltages = settled(branches, drawn, start, flow.max_sweeps) else return :unconverged
  :converged(extremes(network, voltages, currents(branches, drawn, voltages)))
}

// A proof's numbers have no limit, but the program's do.
pub spec fn float(kw: Int) -> F64 {
  if -(1 << 63) <= kw < 1 << 63 { F64(kw) } else { 0.0 }
}

// The kilowatts that some solar produces.
pub spec fn output(kw: F64, sun: F64) -> F64 {
  if sun > 0.0 { kw * sun } else { 0.0 }
}

pub spec fn zero() -> Phasor { Phasor { re: 0.0, im: 0.0 } }

pub spec fn at(phasors: [Phasor], node: Int) -> Phasor { phasors.get(node) else zero() }

pub spec fn Phasor.squared_size(self) -> F64 { @re.mul_add(@re, @im * @im) }

// The power that each node draws, with the first `count` loads.
pub spec fn powers(nodes: Int, loads: [Load], given: Inputs, count: Int) -> [Phasor] {
  claim result.size == max(nodes, 0)

  if not 0 < count <= loads.size {
    return range_list(0, nodes).map(node => if node == substation {
      zero()
    } else {
      Phasor { re: -(given.output.get(node) else 0.0), im: 0.0 }
    })
  }

  before = powers(nodes, loads, given, count - 1)
  (load, level) = (loads[count - 1], given.levels.get(count - 1) else 0.0)
  power = before.get(load.node) else return before
  before.with_item_at(load.node, Phasor {
    re: power.re + load.kw * level,
    im: power.im + load.kvar * level,
  })
}

// The voltages with no load, as far as the first `count` branches reach.
pub spec fn unloaded(branches: [Branch], source: F64, count: Int) -> [Phasor] {
  if not 0 < count <= branches.size { return [Phasor { re: source, im: 0.0 }] }
  before = unloaded(branches, source, count - 1)
  branch = branches[count - 1]
  before + [Phasor { re: branch.ratio * at(before, branch.parent).re, im: 0.0 }]
}

// The voltages after the first sweep that moves none of them by more than the tolerance.
pub spec fn settled(
  branches: [Branch],
  drawn: [Phasor],
  voltages: [Phasor],
  sweeps: Int,
) -> [Phasor]? {
  if sweeps <= 0 { return none }
  next = dropped(branches, currents(branches, drawn, voltages), voltages, branches.size)
  if next.is_moving { settled(branches, drawn, next.voltages, sweeps - 1) } else { next.voltages }
}

// The current in the branch that feeds each node.
pub spec fn currents(branches: [Branch], drawn: [Phasor], voltages: [Phasor]) -> [Phasor] {
  summed(branches, own_currents(drawn, voltages), 0)
}

pub spec fn own_currents(drawn: [Phasor], voltages: [Phasor]) -> [Phasor] {
  range_list(0, drawn.size)
    .map(node => if node == substation { zero() } else { current(drawn[node], at(voltages, node)) })
}

// The conjugate of power / voltage.
pub spec fn current(power: Phasor, voltage: Phasor) -> Phasor {
  scale = 1.0 / voltage.squared_size()
  Phasor {
    re: power.re.mul_add(voltage.re, power.im * voltage.im) * scale,
    im: power.re.mul_add(voltage.im, -power.im * voltage.re) * scale,
  }
}

// The backward sweep, over the branches from `first` on.
pub spec fn summed(branches: [Branch], own: [Phasor], first: Int) -> [Phasor] {
  decreases branches.size - first
  claim result.size == own.size

  branch = branches.get(first) else return own
  before = summed(branches, own, first + 1)
  total = before.get(branch.parent) else return before
  before.with_item_at(branch.parent, joined(total, branch, at(before, first + 1)))
}

pub spec fn joined(total: Phasor, branch: Branch, below: Phasor) -> Phasor {
  Phasor {
    re: below.re.mul_add(branch.ratio, total.re),
    im: below.im.mul_add(branch.ratio, total.im),
  }
}

pub spec data Sweep { voltages: [Phasor], is_moving: Bool }

// The forward sweep, over the first `count` branches.
pub spec fn dropped(branches: [Branch], flows: [Phasor], voltages: [Phasor], count: Int) -> Sweep {
  claim result.voltages.size == voltages.size

  if not (0 < count <= branches.size and count < voltages.size) {
    return Sweep { voltages, is_moving: false }
  }

  before = dropped(branches, flows, voltages, count - 1)
  branch = branches[count - 1]
  voltage = far_end(branch, at(before.voltages, branch.parent), at(flows, count))
  Sweep {
    voltages: before.voltages.with_item_at(count, voltage),
    is_moving: before.is_moving or has_moved(before.voltages[count], voltage),
  }
}

pub spec fn far_end(branch: Branch, above: Phasor, through: Phasor) -> Phasor {
  drop_re = through.re.mul_add(branch.resistance, through.im * -branch.reactance)
  drop_im = through.im.mul_add(branch.resistance, through.re * branch.reactance)
  Phasor {
    re: above.re.mul_add(branch.ratio, -drop_re),
    im: above.im.mul_add(branch.ratio, -drop_im),
  }
}

// A NaN counts as moving.
pub spec fn has_moved(from: Phasor, to: Phasor) -> Bool {
  change = Phasor { re: to.re - from.re, im: to.im - from.im }
  not change.squared_size() <= flow.tolerance * flow.tolerance
}

pub spec fn extremes(network: Grid, voltages: [Phasor], flows: [Phasor]) -> Extremes {
  found = leaders(network.branches, voltages, flows, network.branches.size)
  Extremes {
    highest_voltage: Extreme { value: found.high.score.sqrt(), node: found.high.node },
    lowest_voltage: Extreme { value: (-found.low.score).sqrt(), node: found.low.node },
    heaviest_loading: Extreme { value: found.heavy.score.sqrt(), node: found.heavy.node },
  }
}

// The greatest score so far, and the first node that had it.
pub spec data Leader { score: F64, node: Int }

pub spec fn Leader.against(self, score: F64, node: Int) -> Leader {
  if score > @score { Leader { score, node } } else { self }
}

// The scores are squares, and those of `low` are negated.
pub spec data Leaders { high: Leader, low: Leader, heavy: Leader }

// The leaders among the far ends of the first `count` branches.
pub spec fn leaders(
  branches: [Branch],
  voltages: [Phasor],
  flows: [Phasor],
  count: Int,
) -> Leaders {
  claim every leader in [result.high, result.low, result.heavy] {
    0 <= leader.node <= max(count, 0)
  }

  // No node is overlooked.
  claim count > branches.size or every node in 1..count + 1 {
    not at(voltages, node).squared_size() > result.high.score
      and not -at(voltages, node).squared_size() > result.low.score
      and not squared_loading(branches[node - 1], at(flows, node)) > result.heavy.score
  }

  nobody = Leader { score: -F64.infinity(), node: substation }
  if not 0 < count <= branches.size { return Leaders { high: nobody, low: nobody, heavy: nobody } }
  before = leaders(branches, voltages, flows, count - 1)
  square = at(voltages, count).squared_size()
  Leaders {
    high: before.high.against(square, count),
    low: before.low.against(-square, count),
    heavy: before.heavy.against(squared_loading(branches[count - 1], at(flows, count)), count),
  }
}

spec fn squared_loading(branch: Branch, through: Phasor) -> F64 {
  through.squared_size() * (1.0 / (branch.rating * branch.rating))
}
