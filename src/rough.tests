import ./feeders
import ./inputs
import ./limits { Limits }
import ./plain
import ./samples
import ./study { Study }

fn Bounds.hold(self, value: F64) -> Bool { @least <= value <= @most }

test "an hour that has bounds converges to values within them" (seed: u64, is_close: Bool) {
  study = each(feeders.Kind.all).study(seed)
  solar = feeders.any_solar(study, seed)
  hours = plain.solve_year(study, solar)
  tolerance: F32 = if is_close { 1e-6 } else { 2e-3 }
  ids = hours.map(solved => solved.hour)
  for estimate in estimates(study.circuit, study.walk, study.year, ids, solar, tolerance) {
    bounds = estimate.gauges else continue
    :converged(found) = hours[estimate.hour].outcome else panic("it has to converge")
    expect bounds.highest_voltage.hold(found.highest_voltage.value)
    expect bounds.lowest_voltage.hold(found.lowest_voltage.value)
    expect bounds.heaviest_loading.hold(found.heaviest_loading.value)
  }
}

fn lowest_voltage(line: Str, kw: Str) -> Bounds? {
  study = samples.one_line(line, "noon,1,1,{kw}")
  estimates(study.circuit, study.walk, study.year, [0], [0, 0], 1e-6)[0].gauges?.lowest_voltage
}

test "an ordinary hour has close bounds, and one that's overloaded or extreme has none" {
  expect lowest_voltage("1,0,100", "90") is some(found)
    and 0.8999 < found.least < found.most < 0.9001
  expect lowest_voltage("1,0,100", each("240", "1000", "1e9", "-1e9")) is none
  expect lowest_voltage("1,0,1e-9", "0") is none
}

test "a tap that raises a voltage widens its bounds too" {
  network =
    inputs.network("sub,1,\nbus,1,\nend,1,", "", "A,sub,bus,100,0,0,1.5\nB,bus,end,100,10,0,1.5")

  modeled = inputs.year(network, "end,{each(10, 30, 90)},0,sun", "hour,sun,source_pu\nnoon,1,0.5")
  study = Study(network, modeled, Limits { min_voltage: 0.5, max_voltage: 1.5 })
  estimate = estimates(study.circuit, study.walk, modeled, [0], [0, 0, 0], 2e-3)[0]
  :converged(found) = plain.solve_year(study, [0, 0, 0])[0].outcome else panic("the load is light")
  expect estimate.gauges is some(bounds)
    and bounds.highest_voltage.hold(found.highest_voltage.value)
}
