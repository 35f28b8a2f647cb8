import ./inputs
import ./model
import ./year { Year, group, groups }

fn solve_hours(network: Grid, loads: Str, hours: Str) -> [Outcome; lanes] {
  given = inputs.year(network, loads, "hour,sun,source_pu,use\n{hours}")
  block = given.block(group(List<Size>.filled_by(given.hours.size, id => id)))
  solve(network, given.loads, block, List.filled(network.nodes.size, 0))
}

// A 1 kV line of 1 ohm. P kW at its end give V * (1 - V) = P / 1000, so it can carry 250 kW at
// most.
fn one_line() -> Grid { inputs.network("sub,1,\nend,1,", "L,sub,end,1,0,100") }

test "one line gives the textbook voltage and current, in both directions" {
  outcomes = solve_hours(one_line(), "end,1,0,use", "load,0,1,90\nexport,1,1,-110")
  [:converged(drawing), :converged(exporting), ..] = outcomes else panic("both converge")
  expect (drawing.lowest_voltage.value - 0.9).abs() < 1e-7
  expect (exporting.highest_voltage.value - 1.1).abs() < 1e-7

  // Each way it's 100 kVA at nominal voltage, or 57.735 A.
  expect (drawing.heaviest_loading.value - 0.57735).abs() < 1e-6
  expect (exporting.heaviest_loading.value - 0.57735).abs() < 1e-6
}

// At 1,000 kW, the first sweep gives a voltage of exactly 0, and NaN follows.
test "an hour with no solution doesn't converge, and doesn't disturb its neighbors" {
  kw = each("250.1", "500", "1000", "1e9")
  outcomes = solve_hours(one_line(), "end,1,0,use", "a,1,1,90\nb,1,1,{kw}\nc,1,1,1")
  expect outcomes[1] == :unconverged
  expect outcomes[0] == solve_hours(one_line(), "end,1,0,use", "a,1,1,90")[0]
  expect outcomes[2] == solve_hours(one_line(), "end,1,0,use", "c,1,1,1")[0]
}

// Each sweep leaves 0.71 of the error here. The bounds count on convergence up to two thirds.
test "an hour that converges slowly is given enough sweeps" {
  :converged(found) = solve_hours(one_line(), "end,1,0,use", "a,1,1,243")[0] else panic("it can")
  expect (found.lowest_voltage.value - 0.583666).abs() < 1e-6
}

// Baran and Wu's 33-bus feeder (1989). For buses 2 to 33: the parent, ohms R and X, kW and kvar.
const baran_wu = """
  1 .0922 .047 100 60;2 .493 .2511 90 40;3 .366 .1864 120 80;4 .3811 .1941 60 30
  5 .819 .707 60 20;6 .1872 .6188 200 100;7 .7114 .2351 200 100;8 1.03 .74 60 20
  9 1.044 .74 60 20;10 .1966 .065 45 30;11 .3744 .1238 60 35;12 1.468 1.155 60 35
  13 .5416 .7129 120 80;14 .591 .526 60 10;15 .7463 .545 60 20;16 1.289 1.721 60 20
  17 .732 .574 90 40;2 .164 .1565 90 40;19 1.5042 1.3554 90 40;20 .4095 .4784 90 40
  21 .7089 .9373 90 40;3 .4512 .3083 90 50;23 .898 .7091 420 200;24 .896 .7011 420 200
  6 .203 .1034 60 25;26 .2842 .1447 60 25;27 1.059 .9337 60 20;28 .8042 .7006 120 70
  29 .5075 .2585 200 600;30 .9744 .963 150 70;31 .3105 .3619 210 100;32 .341 .5302 60 40
  """

test "the 33-bus feeder has its published 0.91309 pu at bus 18, and 210.4 A at its head" {
  var nodes = "1,12.66,\n", lines = "", loads = ""
  for i, entry in baran_wu.replace("\n", ";").split(';').list() {
    [parent, r, x, kw, kvar] = entry.words().list() else panic("each has five numbers")
    bus = i + 2
    nodes.add("{bus},12.66,\n")
    lines.add("{bus},{parent},{bus},{r},{x},1000\n")
    loads.add("{bus},{kw},{kvar},use\n")
  }

  network = inputs.network(nodes, lines)
  :converged(found) = solve_hours(network, loads, "peak,1,1,1")[0] else panic("it converges")
  expect network.nodes[found.lowest_voltage.node].name == "18"
  expect found.lowest_voltage.value.to_fixed(5) == "0.91309"
  expect (1000.0 * found.heaviest_loading.value).to_fixed(1) == "210.4"
}

test "every lane agrees with the plain solver" (seed: u64, kw: [u8; 9]) {
  sample = model.any_sample(seed)
  network = Grid.read(sample.nodes_csv(), sample.lines_csv(), sample.transformers_csv(), "n0")
  given = Year.read(network, sample.loads_csv(), sample.hours_csv())
  site_of = network.nodes.map(node => model.site_number(node.name))
  solar_by_site = kw.map(size => Int(size % 32))
  solar = site_of.map(site => solar_by_site[site])

  for hours in groups(given.sunny_hours() + given.dark_hours()) {
    for lane, outcome in solve(network, given.loads, given.block(hours), solar) {
      hour = hours[lane]
      alone = given.block(group([hour]))
      expect outcome == solve(network, given.loads, alone, solar)[0]

      meters = sample.solve(sample.hours[hour], solar_by_site) else panic("the samples are mild")
      :converged(found) = outcome else panic("the samples are mild")
      (high, low, heavy) = (found.highest_voltage, found.lowest_voltage, found.heaviest_loading)
      expect (meters[site_of[high.node]].voltage - high.value).abs() < 1e-7
      expect (meters[site_of[low.node]].voltage - low.value).abs() < 1e-7
      expect (meters[site_of[heavy.node]].loading - heavy.value).abs() < 1e-7
      for meter in meters[1..] {
        expect low.value - 1e-7 < meter.voltage < high.value + 1e-7
        expect meter.loading < heavy.value + 1e-7
      }

      all = readings(network, given.loads, alone, solar) else panic("it converged")
      expect all.size == meters.size - 1
      for reading in all {
        expect (meters[site_of[reading.node]].voltage - reading.voltage).abs() < 1e-7
        expect (meters[site_of[reading.node]].loading - reading.loading).abs() < 1e-7
      }
    }
  }
}
