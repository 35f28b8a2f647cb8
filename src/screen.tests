import random
import ./feeders
import ./inputs
import ./limits { Limits }
import ./plain
import ./samples
import ./search
import ./study { Study }

fn suspects_between(study: Study, least: [Int], most: [Int]) -> List<HourId> {
  range = Range { least, most, extra: study.no_solar() }
  suspects(study.circuit, study.walk, study.year, study.sunny_hours, range)
}

test "an hour that's cleared passes with any solar in the range" (seed: u64) {
  study = each(feeders.Kind.all).study(seed)
  var rng = random.new(seed)
  most = feeders.any_solar(study, seed)
  least = most.map(kw => if rng.chance(0.5) { 0 } else { rng.between(0, kw) })
  doubtful = suspects_between(study, least, most)
  between = List.filled_by(most.size, node => rng.between(least[node], most[node]))
  for solar in [least, between, most] {
    for solved in plain.solve_sunny(study, solar) {
      expect doubtful.has(solved.hour) or study.limits.allow(solved.outcome)
    }
  }
}

test "an hour that's cleared passes with the extra solar at any one node" (seed: u64) {
  study = each(feeders.Kind.all).study(seed)
  var rng = random.new(seed)
  solar = feeders.any_solar(study, seed).map(kw => kw % 16)
  most = 1 << rng.below(8)
  range = Range { least: solar, most: solar, extra: solar.map(_ => rng.between(0, most)) }
  doubtful = suspects(study.circuit, study.walk, study.year, study.sunny_hours, range)
  for node, extra in range.extra {
    kw = if rng.chance(0.7) { extra } else { rng.between(0, extra) }
    for solved in plain.solve_sunny(study, search.with_added(solar, node, kw)) {
      expect doubtful.has(solved.hour) or study.limits.allow(solved.outcome)
    }
  }
}

// The line takes 52.5 kW of export. Ignoring its losses, it would take 51.25.
test "only the hours near a limit are left, with the worst first" {
  study = samples.one_line("1,0,100", "a,0.5,1,0\nb,0.9,1,0\nc,1,1,0\nd,1,1,9\ne,0.1,1,49")
  expect suspects_between(study, [0, 0], [0, 51]) == [4]
  expect suspects_between(study, [0, 51], [0, 51]) == []
  expect suspects_between(study, [0, 0], [0, 58]) == [2, 4, 1]
  expect suspects_between(study, [0, 0], [0, 1_000_000_000]).size == 5
}

// Only the allowance for rounding keeps such an hour from being cleared.
test "an hour that fails by a hair isn't cleared" (seed: u64, is_high: Bool) {
  study = feeders.odd_study(seed)
  :converged(found) = study.solve(year.group([0]), study.no_solar())[0] else return
  (low, high) =
    (found.lowest_voltage.value - limits.margin, found.highest_voltage.value + limits.margin)
  if low < 0.6 or high > 1.4 { return }
  allowed = if is_high {
    Limits { min_voltage: low - 0.1, max_voltage: high - 1e-13 }
  } else {
    Limits { min_voltage: low + 1e-13, max_voltage: high + 0.1 }
  }

  tight = Study(study.network, study.year, allowed)
  expect suspects_between(tight, tight.no_solar(), tight.no_solar()).has(0)
}

// The line can carry 247.5 kW at 0.55 pu, but the solver's sweeps don't get there in time.
test "an hour that has a solution within the limits isn't cleared unless the solver finds it" {
  line = samples.one_line("1,0,1e6", "heavy,1,1,247.5")
  study = Study(line.network, line.year, Limits { min_voltage: 0.5, max_voltage: 1.5 })
  expect plain.solve_year(study, [0, 0])[0].outcome is :unconverged
  expect suspects_between(study, [0, 0], [0, 0]) == [0]
}

// What the second line loses in kvar flows through the first, and raises the voltage between them.
test "an hour isn't cleared if losses raise its voltage through a series capacitor" {
  network =
    inputs.network("sub,1,\nmiddle,1,\nend,1,", "C,sub,middle,0,-2,100\nL,middle,end,0,2,100")

  modeled = inputs.year(network, "", "hour,sun,source_pu\nnoon,1,1")
  study = Study(network, modeled, Limits { min_voltage: 0.95, max_voltage: 1.005 })
  expect study.worst_breach(plain.solve_year(study, [0, 0, 60]))?.cause is some(:high_voltage(_))
  expect suspects_between(study, [0, 0, 60], [0, 0, 60]) == [0]
}
