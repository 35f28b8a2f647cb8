import ./limits { Limits }
import ./plain
import ./samples

fn room(line: Str, hours: Str, ceiling: Kilowatts) -> Int {
  study = samples.one_line(line, hours)
  largest_fit(study, study.no_solar(), [1], ceiling).kw
}

// On 1 ohm at 1 kV, the voltage reaches 1.05 pu at 52.5 kW of export. 10 A there is 17.32 kVA,
// which is 17.62 kW at the raised voltage.
test room {
  "1,0,100", "noon,1,1,0", 1000               => 52
  "1,0,100", "noon,1,1,0", 53                 => 52
  "1,0,100", "noon,1,1,0", 52                 => 52
  "1,0,100", "noon,1,1,0", 7                  => 7
  "1,0,100", "noon,1,1,0", 0                  => 0
  "1,0,100", "noon,1,1,10", max_kilowatts     => 62
  "1,0,100", "noon,1,1.0499,0", 9             => 0
  "1,0,10", "noon,1,1,0", 1000                => 17
  "1,0,100", "faint,1e-12,1,0", max_kilowatts => max_kilowatts
}

test "the limiting hour is found wherever it comes in the search" {
  limiting = each(0..27)
  var hours = ""
  for h in 0..27 {
    hours.add("h{h},{1.0 - F64(h) / 52.0},1,{if h == limiting { -40 } else { 0 }}\n")
  }

  expect F64(room("1,0,100", hours, 1000)) == (12.5 / (1.0 - F64(limiting) / 52.0) - 1e-9).floor()
}

// With this much reactance, the voltage rises with export and then falls again. It's over the limit
// from 69.31 to 196.7 kW. So the bright hours pass at 700 kW, and fail at the 346 kW that the dim
// hour allows.
test "an hour that passed at a larger size is checked again at a smaller one" {
  var hours = "dim,0.2,1,0\n"
  for h in 0..8 { hours.add("bright{h},0.3,1,0\n") }
  expect room("1,2.7,1000", hours, 700) == 231
}

test "only the given hours are checked, so a size may fail at a lower output" {
  expect room("1,2.7,1000", "noon,1,1,0", 200) == 200
  expect room("1,2.7,1000", "noon,1,1,0\nhazy,0.5,1,0", 200) == 69
}

test "a size that doesn't converge isn't approved, even with no limit in the way" {
  study = samples.one_line("1,2,1e6", "noon,1,1,0")
  wide = Study(study.network, study.year, Limits { min_voltage: 0.5, max_voltage: 1.5 })
  fit = largest_fit(wide, wide.no_solar(), [1], 10_000)
  expect plain.solve_year(wide, [0, fit.kw])[0].outcome is :converged(_)
  expect plain.solve_year(wide, [0, fit.kw + 1])[0].outcome is :unconverged
}
