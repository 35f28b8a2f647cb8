// Solves sixteen hours at a time in single precision, to find the few that flow.stet has to solve.
//
// These are the same sweeps, stopped once the voltages agree to a few places. How fast they come to
// agree follows from an hour's *stress*: the greatest sum, along a path from the substation, of
// each impedance times the gross load and solar beyond it. If no voltage is below v, a sweep leaves
// at most stress / v^2 of the error. That bounds what's left here, and if it's at most a half, it
// shows that flow.stet converges.
import ./circuit { Circuit }
import ./flow
import ./wide { Block, Demand, Step, Walk, Wide, larger, no_demand, smaller, width, zeros }
import ./year { HourId, Year }

// Bounds on what flow.stet would find.
pub data Bounds { least: F32, most: F32 }

// Voltages are per unit, and a loading is a fraction of a rating.
pub data Gauges { highest_voltage: Bounds, lowest_voltage: Bounds, heaviest_loading: Bounds }

// `gauges` is none if the hour is too stressed to be sure of, or even to be sure that it converges.
pub data Estimate { hour: HourId, gauges: Gauges? }

pub spec fn Estimate.allows(self, outcome: flow.Outcome) -> Bool {
  bounds = @gauges else return true
  outcome is :converged(found)
    and bounds.highest_voltage.contain(found.highest_voltage.value)
    and bounds.lowest_voltage.contain(found.lowest_voltage.value)
    and bounds.heaviest_loading.contain(found.heaviest_loading.value)
}

spec fn Bounds.contain(self, value: F64) -> Bool { F64(@least) <= value <= F64(@most) }

// `solar` has the kilowatts of new solar at each node. The sweeps go on until no voltage can be off
// by more than `tolerance`, apart from rounding.
pub fn estimates(
  network: Circuit,
  walk: Walk,
  modeled: Year,
  hours: [HourId],
  solar: [Int],
  tolerance: F32,
) -> List<Estimate> {
  require tolerance > 0.0
  claim result.size == hours.size and every i, estimate in result { estimate.hour == hours[i] }

  if network.rounding >= 1.0 { return hours.map(hour => Estimate { hour, gauges: none }) }
  installed = List.filled_by(walk.steps.size, i => {
    (step, kw) = (walk.steps[i], F32(solar[walk.nodes[i]]))
    Solar { kw: step.sun_kw - kw, gross: step.sun_gross + kw }
  })

  found = wide.map(
    hours,
    () => (Scratch(walk), Block(modeled)),
    (edit space, some_hours) => {
      space.1.fill(modeled.hours, some_hours)
      space.0.solve(network, walk, installed, space.1, tolerance)
    },
  )

  List.filled_by(hours.size, i => Estimate { hour: hours[i], gauges: found[i] })
}

// What all the solar at a node draws, old and new, for each unit of sun.
data Solar { kw: F32, gross: F32 }

data Phasors { re: Wide, im: Wide }

const no_phasors = Phasors { re: zeros, im: zeros }

// What the first backward sweep adds up beyond a node.
data Beyond { demand: Demand, stress: Wide }

const nothing_beyond = Beyond { demand: no_demand, stress: zeros }

// `currents` has an entry for each step, and the others have one for each slot.
type Scratch { currents: List<Phasors>, path: List<Phasors>, beyond: List<Beyond> }

fn Scratch.new(walk: Walk) -> Scratch {
  Scratch {
    currents: List.filled(walk.steps.size, no_phasors),
    path: List.filled(walk.slots, no_phasors),
    beyond: List.filled(walk.slots, nothing_beyond),
  }
}

fn Scratch.solve(
  edit self,
  network: Circuit,
  walk: Walk,
  solar: [Solar],
  block: Block,
  tolerance: F32,
) -> [Gauges?; width] {
  (whole, gross_loading) = first_currents(walk, solar, block, edit @currents, edit @beyond)
  first_change = pass_drops(walk, solar, block, edit @currents, edit @path)

  // `error` bounds how far the latest voltages are from the solution, and is 0 in a hopeless lane.
  var least = zeros, shrink = zeros, error = zeros, is_sure = [false; width]
  for k in 0..width {
    change = first_change[k].sqrt()
    least[k] = block.source[k] - 2.0 * change
    ratio = whole.stress[k] / (least[k] * least[k])
    is_sure[k] = least[k] > 0.25 and ratio < 0.5 and whole.demand.gross[k] < 1e12
    if is_sure[k] {
      (shrink[k], error[k]) = (ratio, change * ratio / (1.0 - ratio))
    }
  }

  var heaviest = sum_currents(walk.steps, edit @currents, edit @path)
  while (any k in 0..width { error[k] * shrink[k] > tolerance }) {
    _ = pass_drops(walk, solar, block, edit @currents, edit @path)
    heaviest = sum_currents(walk.steps, edit @currents, edit @path)
    for k in 0..width { error[k] *= shrink[k] }
  }

  (lowest, highest) = voltage_range(walk.steps, block, @currents, edit @path)

  // This is the rounding here, and what flow.stet leaves when it stops.
  noise = F32(4.0 * network.rounding + flow.tolerance / network.least_scale)
  var found: [Gauges?; width] = [none; width]
  for k in 0..width {
    if not is_sure[k] { continue }
    voltage_error = (error[k] * shrink[k] + noise) * F32(network.most_scale)
    loading_error = gross_loading[k] * (error[k] + 3.0 * noise) / (least[k] * least[k])
    found[k] = Gauges {
      highest_voltage: around(highest[k].sqrt(), voltage_error),
      lowest_voltage: around(lowest[k].sqrt(), voltage_error),
      heaviest_loading: around(heaviest[k].sqrt(), loading_error + 1e-12),
    }
  }

  found
}

fn around(value: F32, error: F32) -> Bounds { Bounds { least: value - error, most: value + error } }

inline fn with_solar(demand: Demand, solar: Solar, sun: Wide) -> Demand {
  var total = demand
  for k in 0..width { total.kw[k] = sun[k].mul_add(solar.kw, demand.kw[k]) }
  for k in 0..width {
    total.gross[k] = sun[k].mul_add(solar.gross, demand.gross[k])
  }

  total
}

inline fn squared_size(re: F32, im: F32) -> F32 { re.mul_add(re, im * im) }

// The first backward sweep, from the no-load voltages. Returns what's beyond the substation, and
// the heaviest loading that the gross load and solar would make at nominal voltage.
simd fn first_currents(
  walk: Walk,
  solar: [Solar],
  block: Block,
  edit currents: [Phasors],
  edit beyond: [Beyond],
) -> (Beyond, Wide) {
  require solar.size == walk.steps.size, currents.size == walk.steps.size

  sun = block.shapes[0]
  var per_volt = zeros, gross_loading = zeros
  for k in 0..width { per_volt[k] = 1.0 / block.source[k] }
  for i, step in reverse walk.steps {
    below = beyond[step.children]
    total = with_solar(walk.with_loads(below.demand, step, block.shapes), solar[i], sun)
    beside = beyond[step.siblings]
    var current = no_phasors, sum = no_demand, stress = zeros
    for k in 0..width {
      (current.re[k], current.im[k]) = (total.kw[k] * per_volt[k], total.kvar[k] * -per_volt[k])
      sum.kw[k] = beside.demand.kw[k] + total.kw[k]
      sum.kvar[k] = beside.demand.kvar[k] + total.kvar[k]
      sum.gross[k] = beside.demand.gross[k] + total.gross[k]
      stress[k] = larger(beside.stress[k], total.gross[k].mul_add(step.impedance, below.stress[k]))
      gross_loading[k] = larger(gross_loading[k], total.gross[k] * step.per_rating)
    }

    currents[i] = current
    beyond[step.parent].demand = sum
    beyond[step.parent].stress = stress
  }

  (beyond[wide.substation_slot], gross_loading)
}

inline fn after_drop(above: Phasors, step: Step, current: Phasors) -> Phasors {
  var voltage = no_phasors
  for k in 0..width {
    (re, im) = (current.re[k], current.im[k])
    voltage.re[k] = im.mul_add(step.reactance, re.mul_add(-step.resistance, above.re[k]))
    voltage.im[k] = im.mul_add(-step.resistance, re.mul_add(-step.reactance, above.im[k]))
  }

  voltage
}

// The forward sweep, which leaves the current that each node itself draws. Returns the square of
// the greatest distance from the no-load voltage.
simd fn pass_drops(
  walk: Walk,
  solar: [Solar],
  block: Block,
  edit currents: [Phasors],
  edit path: [Phasors],
) -> Wide {
  require solar.size == walk.steps.size, currents.size == walk.steps.size

  (source, sun) = (block.source, block.shapes[0])
  var furthest = zeros
  path[wide.substation_slot] = Phasors { re: source, im: zeros }
  for i, step in walk.steps {
    voltage = after_drop(path[step.parent], step, currents[i])
    path[step.own] = voltage
    power = with_solar(walk.with_loads(no_demand, step, block.shapes), solar[i], sun)
    var drawn = no_phasors
    for k in 0..width {
      (re, im) = (voltage.re[k], voltage.im[k])
      furthest[k] = larger(furthest[k], squared_size(re - source[k], im))
      scale = 1.0 / squared_size(re, im)
      drawn.re[k] = power.kw[k].mul_add(re, power.kvar[k] * im) * scale
      drawn.im[k] = power.kw[k].mul_add(im, -power.kvar[k] * re) * scale
    }

    currents[i] = drawn
  }

  furthest
}

inline fn plus(a: Phasors, b: Phasors) -> Phasors {
  var sum = no_phasors
  for k in 0..width {
    (sum.re[k], sum.im[k]) = (a.re[k] + b.re[k], a.im[k] + b.im[k])
  }

  sum
}

// The backward sweep. Returns the square of the heaviest loading.
simd fn sum_currents(steps: [Step], edit currents: [Phasors], edit beyond: [Phasors]) -> Wide {
  require currents.size == steps.size

  var heaviest = zeros
  for i, step in reverse steps {
    total = plus(beyond[step.children], currents[i])
    currents[i] = total
    beyond[step.parent] = plus(beyond[step.siblings], total)
    per_square = step.per_rating * step.per_rating
    for k in 0..width {
      heaviest[k] = larger(heaviest[k], squared_size(total.re[k], total.im[k]) * per_square)
    }
  }

  heaviest
}

// The last forward sweep. Returns the squares of the lowest and the highest voltage, per unit.
simd fn voltage_range(
  steps: [Step],
  block: Block,
  currents: [Phasors],
  edit path: [Phasors],
) -> (Wide, Wide) {
  require currents.size == steps.size

  var lowest = [F32.infinity(); width], highest = zeros
  path[wide.substation_slot] = Phasors { re: block.source, im: zeros }
  for i, step in steps {
    voltage = after_drop(path[step.parent], step, currents[i])
    path[step.own] = voltage
    for k in 0..width {
      square = squared_size(voltage.re[k], voltage.im[k]) * step.scale_squared
      (lowest[k], highest[k]) = (smaller(lowest[k], square), larger(highest[k], square))
    }
  }

  (lowest, highest)
}
