import ./flow { Extremes }

const usual = Limits { min_voltage: 0.95, max_voltage: 1.05 }

fn verdict(highest: F64, lowest: F64, loading: F64) -> Str {
  found = Extremes {
    highest_voltage: Extreme { value: highest, node: 1 },
    lowest_voltage: Extreme { value: lowest, node: 2 },
    heaviest_loading: Extreme { value: loading, node: 3 },
  }

  match usual.cause(:converged(found)) {
    none => "passes"
    some(:high_voltage(Extreme { node: 1, .. })) => "high"
    some(:low_voltage(Extreme { node: 2, .. })) => "low"
    some(:overload(Extreme { node: 3, .. })) => "overload"
    else => "something else"
  }
}

test verdict {
  1.04999, 0.95001, 0.99999 => "passes"
  1.05, 1.0, 0.5            => "high"
  1.0, 0.95, 0.5            => "low"
  1.0, 1.0, 1.0             => "overload"
  1.06, 0.93, 1.001         => "low"
  1.06, 0.93, 1.2           => "overload"
}

test "neither a NaN nor an hour that didn't converge passes" {
  nan = F64.nan()
  expect verdict(nan, 1.0, 0.5) != "passes"
  expect verdict(1.0, nan, 0.5) != "passes"
  expect verdict(1.0, 1.0, nan) != "passes"
  expect usual.cause(:unconverged) == :unconverged
}

test "rounding a cause doesn't change how it's shown" (value: F64) {
  at = Extreme { value, node: 1 }
  expect Cause.low_voltage(at).rounded() is :low_voltage(low)
    and figures.per_unit(low.value) == figures.per_unit(value)
  expect Cause.overload(at).rounded() is :overload(load)
    and figures.percent(load.value) == figures.percent(value)
}
