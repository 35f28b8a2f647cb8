// Terms that tie one lane of the solver to scalar.stet.
part of flow

spec fn Phasors.lane(self, k: Lane) -> Phasor { Phasor { re: @re[k], im: @im[k] } }

spec fn voltages(nodes: [NodeState], k: Lane) -> [Phasor] {
  nodes.map(node => node.voltage.lane(k))
}

spec fn currents(nodes: [NodeState], k: Lane) -> [Phasor] {
  nodes.map(node => node.current.lane(k))
}

spec fn powers(nodes: [NodeState], k: Lane) -> [Phasor] { nodes.map(node => node.power.lane(k)) }

spec fn has_only_solar(node: NodeState, id: Int, block: Block, installed: Row) -> Bool {
  every k in 0..lanes {
    drawn = if id == substation { 0.0 } else { -scalar.output(installed[k], block.sun[k]) }
    identical(node.power.lane(k), Phasor { re: drawn, im: 0.0 })
  }
}

// A lane's currents are those that its voltages give.
spec fn has_currents(branches: [Branch], nodes: [NodeState], k: Lane) -> Bool {
  identical(currents(nodes, k), scalar.currents(branches, powers(nodes, k), voltages(nodes, k)))
}

// Where a lane would end up, with this many sweeps left.
spec fn destination(
  branches: [Branch],
  nodes: [NodeState],
  unsettled: Flags,
  sweeps: Int,
  k: Lane,
) -> [Phasor]? {
  if unsettled[k] == 0 { return voltages(nodes, k) }
  scalar.settled(branches, powers(nodes, k), voltages(nodes, k), sweeps)
}

// The forward sweep has gone over `count` branches, unless this lane had settled.
spec fn has_dropped(
  branches: [Branch],
  before: [NodeState],
  after: [NodeState],
  unsettled: Flags,
  moving: Flags,
  count: Int,
  k: Lane,
) -> Bool {
  if unsettled[k] == 0 {
    return moving[k] == 0 and identical(voltages(after, k), voltages(before, k))
  }

  swept = scalar.dropped(branches, currents(before, k), voltages(before, k), count)
  identical(voltages(after, k), swept.voltages) and (moving[k] != 0) == swept.is_moving
}

spec fn Leaders.lane(self, k: Lane) -> scalar.Leader {
  scalar.Leader { score: @scores[k], node: @nodes[k] }
}

spec fn are_leaders(
  high: Leaders,
  low: Leaders,
  heavy: Leaders,
  branches: [Branch],
  nodes: [NodeState],
  count: Int,
) -> Bool {
  every k in 0..lanes {
    identical(
      scalar.Leaders { high: high.lane(k), low: low.lane(k), heavy: heavy.lane(k) },
      scalar.leaders(branches, voltages(nodes, k), currents(nodes, k), count),
    )
  }
}
