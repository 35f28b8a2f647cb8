// Tries a range of sizes at some nodes of a sketch, looking only at the paths to those nodes.
import ./beyond { Beyond, Blurred, Limb, zeros }
import ./circuit { Circuit, Link }
import ./grid { NodeId, substation }
import ./sketch { Entry, Sketch }
import ./wide { larger, smaller }
import ./year { Lane, Row, lanes }

// A set of lanes, with a bit for each.
pub type Lanes = u8

pub const all_lanes: Lanes = 0xff

pub fn has(set: Lanes, lane: Lane) -> Bool { ((set >> lane) & 1) == 1 }

// The hours in which flow.stet is sure to pass every size at every node, and sure to fail them all.
// A `strained` hour has too much stress to be found passing, however far it is from the limits.
pub data Verdict { passing: Lanes, failing: Lanes, strained: Lanes }

// A node on one of the paths. `aside` has its own loads and its limbs that are off the paths, at
// the sketch's guess at its voltage. `is_shared` says that every path goes through it.
data Stop {
  node: NodeId,
  parent: Size,
  onward: Size,
  is_shared: Bool,
  aside: Limb,
  voltage: Row,
  drop: Row,
}

const blank_stop = Stop {
  node: substation,
  parent: 0,
  onward: 0,
  is_shared: false,
  aside: beyond.no_limb,
  voltage: zeros,
  drop: zeros,
}

// The first `stop_count` stops are depth first from the substation. The rest is scratch space.
pub type Probe {
  pub readonly targets: List<NodeId> = [],
  stops: List<Stop> = [],
  stop_count: Size = 0,
  limbs: List<Limb> = [],
  waiting: List<(NodeId, Size)> = [],
  paths_through: List<u32>,
}

pub fn Probe.new(network: Circuit) -> Probe {
  Probe { paths_through: List.filled(network.links.size, 0) }
}

// Chooses the nodes for `judge`. It has to be called again if the sketch changes.
pub simd fn Probe.aim(edit self, network: Circuit, drawn: Sketch, nodes: [NodeId]) {
  claim @targets == nodes

  @targets.clear()
  @targets.extend(nodes)
  for target in nodes {
    var node = target
    while node != substation {
      @paths_through[node] += 1
      node = network.links[node].parent
    }
  }

  @limbs.grow_to(nodes.size, beyond.no_limb)
  @stop_count = 0
  @waiting.push((substation, 0))
  while @waiting.pop() is some((node, parent)) {
    voltage = drawn.entries[node].voltage
    var aside = beyond.own(network, drawn.block, node, F64(drawn.solar[node])), onward: Size = 0
    (first, end) = network.children(node)
    for child in first..end {
      if @paths_through[child] == 0 {
        aside.add(drawn.entries[child].limb.at(voltage))
      } else {
        @waiting.push((child, @stop_count))
        onward += 1
      }
    }

    if @stop_count == @stops.size { @stops.push(blank_stop) }
    edit stop = @stops[@stop_count]
    (stop.node, stop.parent, stop.onward) = (node, parent, onward)
    stop.is_shared = replace(edit @paths_through[node], 0) == nodes.size
    stop.aside.store(aside, Blurred { value: voltage, error: zeros })
    stop.voltage = voltage
    @stop_count += 1
  }
}

// Tries every size from `least` to `most` kilowatts, at any one of the nodes. Each of up to
// `sweeps` has a better guess at the voltages. They end early once every lane is decided.
pub fn Probe.judge(
  edit self,
  network: Circuit,
  drawn: Sketch,
  least: Int,
  most: Int,
  sweeps: Int,
) -> Verdict {
  claim @targets == old @targets

  var verdict = Verdict { passing: 0, failing: 0, strained: 0 }
  for _ in 0..sweeps {
    found = @sweep(network, drawn.block.sun, F64(least), F64(most))
    verdict.passing |= found.passing
    verdict.failing |= found.failing
    verdict.strained = found.strained & ~verdict.passing
    if (verdict.passing | verdict.failing) == all_lanes { break }
  }

  verdict
}

simd fn Probe.sweep(edit self, network: Circuit, sun: Row, least: F64, most: F64) -> Verdict {
  // A branch that only some of the paths use may export none of the trial.
  shared = trial_of(network, sun, least, most)
  unshared = trial_of(network, sun, 0.0, most)

  var doom = zeros, height: Size = 0
  for i in reverse 1..@stop_count {
    edit stop = @stops[i]
    here = gather(stop, @limbs, edit height)
    link = network.links[stop.node]
    trial = if stop.is_shared { shared } else { unshared }
    edit limb = @limbs[height]
    limb.carry(here, network, link, stop.voltage, trial)
    for k in 0..lanes { stop.drop[k] = limb.above.value[k] - stop.voltage[k] }
    doom = with_doom(doom, here, network, link, stop.voltage, trial)
    height += 1
  }

  verdict = verdict_of(network, gather(@stops[0], @limbs, edit height), @stops[0].voltage, doom)
  for i in 1..@stop_count {
    link = network.links[@stops[i].node]
    @stops[i].voltage = beyond.guess(link, @stops[@stops[i].parent].voltage, @stops[i].drop)
  }

  verdict
}

// The path to a node, by depth, and its entries with a trial there. The trial is in their voltages,
// but not in their powers.
pub data Trace { nodes: List<NodeId>, entries: List<Entry>, trial: Blurred }

// The probe has to be aimed at one node. The bounds are tightest if `kw` has just been judged.
pub simd fn Probe.trace(self, network: Circuit, drawn: Sketch, kw: Int) -> Trace {
  stops = @stops[..@stop_count]
  trial = trial_of(network, drawn.block.sun, F64(kw), F64(kw))
  var entries = List.filled(stops.size, Entry { limb: beyond.no_limb, voltage: zeros })
  for i in reverse 1..stops.size {
    voltage = stops[i].voltage
    var here = stops[i].aside.at(voltage)
    if i + 1 < stops.size { here.add(entries[i + 1].limb.at(voltage)) }
    entries[i].limb.carry(here, network, network.links[stops[i].node], voltage, trial)
    entries[i].voltage = voltage
  }

  Trace { nodes: stops.map(stop => stop.node), entries, trial }
}

inline fn trial_of(network: Circuit, sun: Row, least: F64, most: F64) -> Blurred {
  var value = zeros, error = zeros
  for k in 0..lanes {
    value[k] = sun[k] * (0.5 * (least + most))
    error[k] = sun[k] * (0.5 * (most - least) + most * network.stray)
  }

  Blurred { value, error }
}

// All that's beyond a stop. Going backward through the stops leaves its onward limbs on top of the
// stack, which has `height` limbs.
inline fn gather(stop: Stop, stack: [Limb], edit height: Size) -> Beyond {
  var here = stop.aside.at(stop.voltage)
  for _ in 0..stop.onward {
    height -= 1
    here.add(stack[height].at(stop.voltage))
  }

  here
}

// Makes a lane positive if the node's branch is overloaded, or a voltage beyond it is too high,
// wherever in its limits the node's own voltage is. That catches a size so large that the bounds
// are lost before they reach the substation.
inline fn with_doom(
  doom: Row,
  here: Beyond,
  network: Circuit,
  link: Link,
  voltage: Row,
  trial: Blurred,
) -> Row {
  most_power = (link.ceiling / link.per_capacity).sqrt()
  var out = doom
  for k in 0..lanes {
    distance = larger(voltage[k] - link.floor, link.ceiling - voltage[k])
    too_high =
      (link.floor - network.slack) + here.voltage_slope[k].mul_add(-distance, here.top.least[k])
    gross = here.gross[k] + trial.value[k] + trial.error[k]
    error = gross.mul_add(network.current_stray, here.kw.error[k] + trial.error[k])
    export = here.power_slope[k].mul_add(-distance, trial.value[k] - here.kw.value[k] - error)
    worst = larger(too_high, export - most_power)
    out[k] = if here.stress[k] < F64.infinity() { larger(worst, doom[k]) } else { doom[k] }
  }

  out
}

// If the solver passes, its answer is within the bounds, so bounds beyond a limit mean that it
// fails. Bounds inside the limits show that there's a solution, and the stress that it's found.
inline fn verdict_of(network: Circuit, whole: Beyond, source: Row, doom: Row) -> Verdict {
  var passing: u64 = 0, failing: u64 = 0, strained: u64 = 0
  for k in 0..lanes {
    most = larger(source[k] + whole.top.most[k], whole.bottom.most[k] - source[k])
    least = larger(source[k] + whole.top.least[k], whole.bottom.least[k] - source[k])
    converges = whole.stress[k] < circuit.max_stress * smaller(network.lowest_floor, source[k])
    is_sound = whole.stress[k] < F64.infinity()
    passing |= if converges & (most < -network.slack) { u64(1) << k } else { 0 }
    failing |= if (is_sound & (least > network.slack)) | (doom[k] > 0.0) { u64(1) << k } else { 0 }
    strained |= if converges { 0 } else { u64(1) << k }
  }

  Verdict { passing: u8(passing), failing: u8(failing), strained: u8(strained) }
}
