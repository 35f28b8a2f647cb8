// Random studies that are harder than model.tests' own, for comparing the quick ways with the
// plain. They have long lines, taps, negative reactance, loads that cancel, loose ratings and wide
// limits.
import random
import ./decision { Application }
import ./grid { Grid }
import ./inputs
import ./limits { Limits }
import ./plain
import ./roofs { Roof }
import ./samples
import ./search { Kilowatts }
import ./study { Study }
import ./year { Hour }

fn among(edit rng: random.Rng, choices: [F64]) -> F64 { choices[rng.below(choices.size)] }

fn any_network(edit rng: random.Rng, size: Int) -> Grid {
  var nodes = "n0,1,\n", lines = "", transformers = ""
  ohms = among(edit rng, [0.05, 0.2, 0.2, 1.0])
  reactive = among(edit rng, [0.0, 0.5, 0.5, 1.0, 3.0])
  amps = among(edit rng, [40.0, 100.0, 300.0, 1e6])
  for n in 1..size {
    parent = rng.between(max(0, n - rng.between(1, 4)), n - 1)
    nodes.add("n{n},1,{if rng.chance(0.85) { "s{n / 4}" } else { "" }}\n")
    if rng.chance(0.2) {
      tap = among(edit rng, [1.0, 0.99, 1.012])
      transformers.add("T{n},n{parent},n{n},{60 + rng.below(300)},{rng.below(2)},4,{tap}\n")
    } else {
      r = if rng.chance(0.1) { 0.0 } else { ohms * rng.float() }
      x = ohms * reactive * (if rng.chance(0.1) { -rng.float() } else { rng.float() })
      lines.add("L{n},n{parent},n{n},{r},{x},{amps * (0.5 + rng.float())}\n")
    }
  }

  inputs.network(nodes, lines, transformers)
}

pub fn any_study(seed: u64) -> Study {
  var rng = random.new(seed)
  size = rng.between(2, 14)
  network = any_network(edit rng, size)

  var loads = ""
  kw = among(edit rng, [0.0, 2.0, 2.0, 6.0, 60.0])
  for _ in 0..rng.below(2 * size) {
    (node, shape) = (rng.between(1, size - 1), ["a", "b", "sun"][rng.below(3)])
    loads.add("n{node},{kw * (rng.float() - 0.2)},{0.5 * kw * (rng.float() - 0.3)},{shape}\n")
  }

  // Some hours come twice, so that there are ties.
  var hours = "hour,sun,source_pu,a,b\n", values = ""
  swing = among(edit rng, [0.0, 0.01, 0.04])
  for h in 0..rng.between(1, 80) {
    if h == 0 or rng.chance(0.9) {
      sun = if h == 0 or rng.chance(0.8) { 1.0 - rng.float() * rng.float() } else { 0.0 }
      values = "{sun},{0.995 + swing * rng.float()},{rng.float()},{rng.float() - 0.1}"
    }

    hours.add("h{h},{values}\n")
  }

  band = among(edit rng, [0.05, 0.05, 0.05, 0.1, 0.5])
  allowed = Limits { min_voltage: 1.0 - band, max_voltage: 1.0 + band }
  Study(network, inputs.year(network, loads, hours), allowed)
}

// Solar at a few nodes, from a little to far too much.
pub fn any_solar(study: Study, seed: u64) -> List<Int> {
  var rng = random.new(~seed), solar = study.no_solar()
  most = [1, 10, 10, 60, 600][rng.below(5)]
  for _ in 0..rng.below(5) {
    solar[rng.between(1, solar.size - 1)] += rng.between(1, most)
  }

  solar
}

// Applications at random nodes, with the sizes that `any_kw` draws.
pub fn any_queue(
  study: Study,
  count: Int,
  edit rng: random.Rng,
  any_kw: fn(edit random.Rng) -> Int,
) -> List<Application> {
  requests = List.filled_by(count, _ => {
    kw: Kilowatts = any_kw(edit rng)
    Roof { node: rng.between(1, study.network.nodes.size - 1), kw }
  })

  samples.applications(study, requests)
}

// The names of about a third of the applications.
pub fn any_withdrawn(applications: [Application], seed: u64) -> Set<Text> {
  var rng = random.new(seed ^ 0x5555), withdrawn = Set<Text>()
  for application in applications {
    if rng.chance(0.35) { withdrawn.add(application.name) }
  }

  withdrawn
}

// The most nodes and hours that a study may have. It has at least half as many.
pub data Extent { nodes: Int, hours: Int }

// A tree that is nearly a chain, with short side branches. Its impedances shrink as it grows, so
// that it usually passes without new solar.
fn deep_network(edit rng: random.Rng, size: Int) -> Grid {
  var nodes = "n0,1,\n", lines = "", transformers = ""
  ohms = among(edit rng, [1.0, 2.0, 4.0]) / F64(size)
  reactive = among(edit rng, [0.0, 0.5, 1.0, 3.0])
  amps = among(edit rng, [60.0, 150.0, 1e6])
  (reach, street_size) = (rng.between(1, 4), rng.between(3, 24))
  for n in 1..size {
    parent = rng.between(max(0, n - reach), n - 1)
    nodes.add("n{n},1,s{n / street_size}\n")
    if rng.chance(2.0 / F64(size)) {
      tap = among(edit rng, [1.0, 0.995, 1.005])
      transformers.add("T{n},n{parent},n{n},{150 + rng.below(300)},1,4,{tap}\n")
    } else {
      x = ohms * reactive * (rng.float() - 0.1)
      lines.add("L{n},n{parent},n{n},{ohms * rng.float()},{x},{amps * (0.5 + rng.float())}\n")
    }
  }

  inputs.network(nodes, lines, transformers)
}

// Every hour that has sun is bright, and each shape is light in different hours. So many hours are
// near a limit, and the one that cuts depends on the node.
pub fn crowded_study(seed: u64, most: Extent) -> Study {
  var rng = random.new(seed)
  size = rng.between(most.nodes / 2, most.nodes)
  network = deep_network(edit rng, size)

  var loads = ""
  kw = among(edit rng, [2.0, 15.0, 40.0]) / F64(size)
  for node in 1..size {
    shape = ["a", "b", "c"][rng.below(3)]
    loads.add("n{node},{kw * (2.0 * rng.float() - 0.3)},{kw * (rng.float() - 0.5)},{shape}\n")
  }

  var hours = "hour,sun,source_pu,a,b,c\n"
  (haze, swing) = (among(edit rng, [0.0, 0.02, 0.2]), among(edit rng, [0.0, 0.0005, 0.01]))
  for h in 0..rng.between(most.hours / 2, most.hours) {
    sun = if h == 0 or rng.chance(0.9) { 1.0 - haze * rng.float() } else { 0.0 }
    levels = "{rng.float()},{rng.float()},{rng.float()}"
    hours.add("h{h},{sun},{1.01 + swing * rng.float()},{levels}\n")
  }

  allowed = Limits { min_voltage: 0.95, max_voltage: 1.05 }
  Study(network, inputs.year(network, loads, hours), allowed)
}

// Any of these powers of ten.
fn magnitude(edit rng: random.Rng, exponents: [Int]) -> F64 {
  F64(10).powi(exponents[rng.below(exponents.size)])
}

// The same kind of network at a very different scale, with taps that undo each other, reactances
// that cancel, and ratings from tight to none. `size` is how many kilowatts strain it.
fn odd_network(edit rng: random.Rng, nodes_count: Int, size: F64) -> Grid {
  var nodes = "n0,1,\n", lines = "", transformers = ""
  var scales: List<F64> = [1.0], reactances: List<F64> = [0.0]
  (tap_range, reactive) = (among(edit rng, [0.0, 0.03, 0.25]), among(edit rng, [0.0, 1.0, 8.0]))
  is_star = rng.chance(0.2)
  for n in 1..nodes_count {
    parent = if is_star { min(1, n - 1) } else { rng.between(max(0, n - 2), n - 1) }
    nodes.add("n{n},1,s{n % 2}\n")
    rating = min(size * among(edit rng, [0.5, 2.0, 10.0, 1e6]) * (0.5 + rng.float()), 1e9)
    if rng.chance(0.3) {
      scales.push(max(1.0 + tap_range * (2.0 * rng.float() - 1.0), 0.85))
      reactances.push(0.0)
      transformers.add(
        "T{n},n{parent},n{n},{rating},{rng.below(2)},{rng.below(9)},{scales[n] / scales[parent]}\n"
      )
    } else {
      ohms = among(edit rng, [0.0, 1e-6, 10.0, 30.0, 60.0]) / size
      scales.push(scales[parent])
      reactances.push(
        if rng.chance(0.3) { -reactances[parent] } else { reactive * ohms * rng.float() }
      )
      lines.add("L{n},n{parent},n{n},{ohms * rng.float()},{reactances[n]},{rating}\n")
    }
  }

  inputs.network(nodes, lines, transformers)
}

// Valid studies that no engineer would write, to strain the bounds' allowances for rounding. The
// sun may be faint or fierce, large loads may cancel, and the substation may be right at a limit.
pub fn odd_study(seed: u64) -> Study {
  var rng = random.new(seed)
  (count, size) = (rng.between(2, 9), magnitude(edit rng, [-4, 0, 1, 2, 2, 4, 7]))
  network = odd_network(edit rng, count, size)

  var loads = ""
  for _ in 0..rng.below(count + 1) {
    (node, shape) = (rng.between(1, count - 1), ["a", "b", "sun"][rng.below(3)])
    power = size * among(edit rng, [0.0, 0.01, 0.1, 0.3])
    loads.add(
      "n{node},{power * (rng.float() - 0.5)},{power * among(edit rng, [0.0, 0.0, 0.5, -0.5])},{shape}\n"
    )
    if rng.chance(0.15) {
      huge = min(size * magnitude(edit rng, [0, 1, 3, 6]), 1e9)
      loads.add("n{node},{huge},0,{shape}\nn{node},{-huge},0,{shape}\n")
    }
  }

  (below, above) =
    (among(edit rng, [0.05, 0.2, 0.2, 0.5]), among(edit rng, [0.002, 0.05, 0.3, 0.5]))
  source = if rng.chance(0.15) { 1.0 + above - among(edit rng, [1e-6, 2e-6, 1e-4]) } else { 1.0 }
  brightness = if rng.chance(0.5) { 1.0 } else { size * magnitude(edit rng, [-9, -6, -3, -2, 0]) }
  (haze, swing) = (among(edit rng, [0.0, 1e-7, 1e-3, 1.0]), among(edit rng, [0.0, 1e-7, 0.02]))
  var hours = "hour,sun,source_pu,a,b\n"
  for h in 0..rng.between(1, 70) {
    sun = if h == 0 or rng.chance(0.85) { brightness * (1.0 - haze * rng.float()) } else { 0.0 }
    hours.add(
      "h{h},{sun},{source - swing * rng.float()},{1.0 - haze * rng.float()},{rng.below(3) - 1}\n"
    )
  }

  allowed = Limits { min_voltage: 1.0 - below, max_voltage: 1.0 + above }
  Study(network, inputs.year(network, loads, hours), allowed)
}

// A long reactive line, with capacitors that hold every node near its nominal voltage. So its one
// hour has a solution within the limits, but too much stress to be sure that the solver reaches it.
// From about 785 kW, it doesn't.
pub fn compensated_study(seed: u64) -> Study {
  var rng = random.new(seed)
  var nodes = "n0,1,\n", lines = ""
  (stretches, kw) = (rng.between(20, 60), 500.0 + 400.0 * rng.float())
  ohms = 1.0 / F64(stretches)
  var loads = "n{stretches},{kw},0,sun\n"
  for n in 1..=stretches {
    nodes.add("n{n},1,\n")
    lines.add("L{n},n{n - 1},n{n},0,{ohms},1e6\n")
    loads.add("n{n},0,{-kw * kw * ohms / (if n == stretches { 2000.0 } else { 1000.0 })},sun\n")
  }

  network = inputs.network(nodes, lines)
  modeled = inputs.year(network, loads, "hour,sun,source_pu\nnoon,1,1")
  Study(network, modeled, Limits { min_voltage: 0.99, max_voltage: 1.01 })
}

// A trunk forks into four short lines, which reach their ratings before any voltage limit. Solar on
// one raises the voltage of the others, and so lets them export more.
pub fn forked_study(seed: u64) -> Study {
  var rng = random.new(seed)
  var nodes = "n0,1,\nn1,1,\n"
  var lines = "L1,n0,n1,{0.2 * rng.float()},0.1,1000\n"
  for n in 2..6 {
    nodes.add("n{n},1,s{n}\n")
    lines.add("L{n},n1,n{n},0.01,0,{20.0 + 10.0 * rng.float()}\n")
  }

  network = inputs.network(nodes, lines)
  hours = "hour,sun,source_pu\nhazy,0.99,{0.985 + 0.01 * rng.float()}\nnoon,1,1\nnight,0,1"
  modeled = inputs.year(network, "", hours)
  Study(network, modeled, Limits { min_voltage: 0.95, max_voltage: 1.05 })
}

// The same study, with some of its hours listed again after the others.
pub fn with_repeats(study: Study, seed: u64) -> Study {
  var rng = random.new(seed), longer = copy study.year
  for i in 0..rng.between(1, 60) {
    longer.hours.push(Hour { ..longer.hours[rng.below(longer.hours.size)], label: "again{i}" })
  }

  Study(study.network, longer, study.limits)
}

pub type Kind = ordinary | deep | odd

pub fn Kind.study(self, seed: u64) -> Study {
  match self {
    :ordinary => any_study(seed)
    :deep => crowded_study(seed, Extent { nodes: 60, hours: 40 })
    :odd => odd_study(seed)
  }
}

// Two feeders share a reactive transformer, and a farm fills the first to its voltage limit. Solar
// on the second then barely moves that voltage, and first raises it and then lowers it. So sizes
// are close calls, and a larger one may pass where a smaller one fails.
pub fn farm_study(seed: u64) -> (Study, List<Int>) {
  var rng = random.new(seed)
  var nodes = "n0,110,\nn1,20,\nn2,20,\n", loads = ""
  var lines = "L2,n1,n2,3,3,400\n"
  var transformers = "Main,n0,n1,10000,0.5,{7.0 + 4.0 * rng.float()},1\n"
  for s in 0..rng.between(1, 5) {
    (pole, house) = (3 + 2 * s, 4 + 2 * s)
    nodes.add("n{pole},20,{if rng.chance(0.5) { "s{s}" } else { "" }}\nn{house},0.4,s{s}\n")
    lines.add("L{pole},n{max(pole - 2, 1)},n{pole},{3.0 * rng.float()},{3.0 * rng.float()},400\n")
    transformers.add("T{s},n{pole},n{house},{rng.between(300, 500)},1.2,3.5,1\n")
    loads.add("n{house},{5.0 * rng.float()},1,a\n")
  }

  var hours = "hour,sun,source_pu,a\n"
  (haze, swing) = (among(edit rng, [0.0, 1e-4, 0.1]), among(edit rng, [0.0, 1e-3, 1.0]))
  for h in 0..rng.between(1, 60) {
    hours.add("h{h},{0.885 - haze * rng.float()},1.02,{1.0 - swing * rng.float()}\n")
  }

  network = inputs.network(nodes, lines, transformers)
  allowed = Limits { min_voltage: 0.95, max_voltage: 1.05 }
  study = Study(network, inputs.year(network, loads, hours), allowed)
  farm = samples.node_called(study, "n2")
  kw = search.largest_fit(study, study.no_solar(), [farm], 10_000).kw
  (study, search.with_added(study.no_solar(), farm, kw))
}

// A study of any kind, and some solar that it passes with.
pub fn passing_case(seed: u64, kind: Kind?) -> (Study, List<Int>)? {
  study = (kind else return farm_study(seed)).study(seed)
  solar = any_solar(study, seed).map(kw => kw % 8)
  if study.worst_breach(plain.solve_year(study, solar)) is none { (study, solar) } else { none }
}
