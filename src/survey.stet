// Finds a year's extremes. Every hour is solved roughly, and only the contenders in full.
part proofs/survey

import ./bounds { Trust, are_estimates }
import ./flow { Outcome }
import ./limits { Limits }
import ./rough { Estimate, Gauges }
import ./study { Solved, Study }
import ./wide { larger, smaller }
import ./year { HourId, groups }

// The first leaves a few dozen contenders, and the second usually parts them.
const first_tolerance: F32 = 2e-3
const second_tolerance: F32 = 1e-6

pub fn estimates(study: Study, hours: [HourId], solar: [Int], edit trust: Trust) -> List<Estimate> {
  claim result.size == hours.size and every i, estimate in result { estimate.hour == hours[i] }
  claim trust.holds == (old trust.holds and are_estimates(study, result, solar))

  bounds.estimates(study, hours, solar, first_tolerance, edit trust)
}

// Whether an hour is sure to converge, and to be within the limits.
pub fn is_clear(study: Study, estimate: Estimate) -> Bool {
  claim every outcome: Outcome {
    if result and estimate.allows(outcome) { study.limits.allow(outcome) }
  }

  found = estimate.gauges else return false
  found.highest_voltage.most <= study.limits.max_voltage - limits.margin
    and found.lowest_voltage.least >= study.limits.min_voltage + limits.margin
    and found.heaviest_loading.most <= 1.0 - limits.margin
}

// Solves each of the hours that may not converge, or may have the highest voltage, the lowest or
// the heaviest loading, and returns them in order. If any hour fails, the worst is one of these.
pub fn extreme_hours(
  study: Study,
  estimated: [Estimate],
  solar: [Int],
  edit trust: Trust,
) -> List<Solved> {
  claim study.are_solved(result, solar)
  claim if trust.holds { old trust.holds }

  // It keeps every hour that doesn't converge, and one that fails if any does.
  claim if trust.holds and are_estimates(study, estimated, solar) {
    every estimate in estimated {
      (study.outcome(estimate.hour, solar) is :converged(_)
          or result.any(solved => solved.hour == estimate.hour))
        and (not study.fails_in(estimate.hour, solar)
          or result.any(solved => not study.limits.allow(solved.outcome)))
    }
  }

  hours = contenders(study, estimated, solar)
  closer = bounds.estimates(study, hours, solar, second_tolerance, edit trust)
  closest = contenders(study, closer, solar)
  solved = study.solve_all(groups(closest), solar)
  prove every hour in hours { closer.any(estimate => estimate.hour == hour) }
  prove every hour in closest { solved.any(entry => entry.hour == hour) }
  solved
}

// `_study` and `_solar` are only for the claims.
fn contenders(_study: Study, estimated: [Estimate], _solar: [Int]) -> List<HourId> {
  claim every estimate in estimated { estimate.gauges is not none or result.has(estimate.hour) }
  claim if are_estimates(_study, estimated, _solar) and _study.passes_in(result, _solar) {
    every estimate in estimated { not _study.fails_in(estimate.hour, _solar) }
  }

  mark = Records.of(estimated)
  kept = estimated.filter_map(estimate => if mark.outdo(estimate) { none } else { estimate.hour })
  prove if are_estimates(_study, estimated, _solar) and _study.passes_in(kept, _solar) {
    every estimate in estimated { not _study.fails_in(estimate.hour, _solar) }
  } by {
    records_cover_the_rest(_study, estimated, _solar, mark)
  }

  kept
}

// What the most extreme hours are sure to reach.
data Records { highest: F64, lowest: F64, heaviest: F64 }

fn Records.of(estimated: [Estimate]) -> Records {
  claim result.are_reached(estimated)

  var records = Records { highest: 0.0, lowest: F64.infinity(), heaviest: 0.0 }
  for estimate in estimated {
    found = estimate.gauges else continue
    records.highest = larger(F64(found.highest_voltage.least), records.highest)
    records.lowest = smaller(F64(found.lowest_voltage.most), records.lowest)
    records.heaviest = larger(F64(found.heaviest_loading.least), records.heaviest)
  }

  records
}

spec fn Records.are_reached(self, estimated: [Estimate]) -> Bool {
  (@highest == 0.0 or any estimate in estimated {
    estimate.gauges is some(found) and identical(F64(found.highest_voltage.least), @highest)
  })
    and (@lowest == F64.infinity() or any estimate in estimated {
      estimate.gauges is some(found) and identical(F64(found.lowest_voltage.most), @lowest)
    })
    and (@heaviest == 0.0 or any estimate in estimated {
      estimate.gauges is some(found) and identical(F64(found.heaviest_loading.least), @heaviest)
    })
}

fn Records.outdo(self, estimate: Estimate) -> Bool {
  estimate.gauges is some(found)
    and F64(found.highest_voltage.most) < @highest
    and F64(found.lowest_voltage.least) > @lowest
    and F64(found.heaviest_loading.most) < @heaviest
}

// Returns one group of the sunny hours that are likeliest to limit more solar: the brightest, and
// those with the highest voltage or loading now. `estimated` is brightest first.
pub fn likely_hours(estimated: [Estimate]) -> List<HourId> {
  var hours = List<HourId>()
  for _ in 0..4 {
    add_greatest(edit hours, estimated, found => found.highest_voltage.most)
  }

  for _ in 0..2 {
    add_greatest(edit hours, estimated, found => found.heaviest_loading.most)
  }

  for estimate in estimated {
    if hours.size == year.lanes { break }
    _ = hours.push_unique(estimate.hour)
  }

  hours
}

fn add_greatest(edit hours: List<HourId>, estimated: [Estimate], score: fn(Gauges) -> F32) {
  var best: HourId? = none, greatest = F32(0)
  for estimate in estimated {
    if estimate.gauges is some(found) and score(found) > greatest and not hours.has(estimate.hour) {
      (best, greatest) = (estimate.hour, score(found))
    }
  }

  if best is some(hour) { hours.push(hour) }
}
