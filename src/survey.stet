// Finds a year's extremes. Every hour is solved roughly, and only the contenders in full.
import ./limits
import ./rough { Estimate, Gauges }
import ./study { Solved, Study }
import ./year { HourId, groups }

// The first leaves a few dozen contenders, and the second usually parts them.
const first_tolerance: F32 = 2e-3
const second_tolerance: F32 = 1e-6

pub fn estimates(study: Study, hours: [HourId], solar: [Int]) -> List<Estimate> {
  rough.estimates(study.circuit, study.walk, study.year, hours, solar, first_tolerance)
}

// Whether an hour is sure to converge, and to be within the limits.
pub fn is_clear(study: Study, estimate: Estimate) -> Bool {
  found = estimate.gauges else return false
  found.highest_voltage.most <= study.limits.max_voltage - limits.margin
    and found.lowest_voltage.least >= study.limits.min_voltage + limits.margin
    and found.heaviest_loading.most <= 1.0 - limits.margin
}

// Solves each of the hours that may not converge, or may have the highest voltage, the lowest or
// the heaviest loading, and returns them in order. If any hour fails, the worst is one of these.
pub fn extreme_hours(study: Study, estimated: [Estimate], solar: [Int]) -> List<Solved> {
  hours = contenders(estimated)
  closer = rough.estimates(study.circuit, study.walk, study.year, hours, solar, second_tolerance)
  study.solve_all(groups(contenders(closer)), solar)
}

fn contenders(estimated: [Estimate]) -> List<HourId> {
  var highest = F32(0), lowest = F32.infinity(), heaviest = F32(0)
  for estimate in estimated {
    found = estimate.gauges else continue
    highest = max(highest, found.highest_voltage.least)
    lowest = min(lowest, found.lowest_voltage.most)
    heaviest = max(heaviest, found.heaviest_loading.least)
  }

  estimated.filter_map(estimate => {
    is_outdone = estimate.gauges is some(found)
      and found.highest_voltage.most < highest
      and found.lowest_voltage.least > lowest
      and found.heaviest_loading.most < heaviest
    if is_outdone { none } else { estimate.hour }
  })
}

// Returns one group of the sunny hours that are likeliest to limit more solar: the brightest, and
// those with the highest voltage or loading now. `estimated` is brightest first.
pub fn likely_hours(estimated: [Estimate]) -> List<HourId> {
  var hours = List<HourId>()
  for _ in 0..4 {
    add_greatest(edit hours, estimated, found => found.highest_voltage.most)
  }

  for _ in 0..2 {
    add_greatest(edit hours, estimated, found => found.heaviest_loading.most)
  }

  for estimate in estimated {
    if hours.size == year.lanes { break }
    _ = hours.push_unique(estimate.hour)
  }

  hours
}

fn add_greatest(edit hours: List<HourId>, estimated: [Estimate], score: fn(Gauges) -> F32) {
  var best: HourId? = none, greatest = F32(0)
  for estimate in estimated {
    if estimate.gauges is some(found) and score(found) > greatest and not hours.has(estimate.hour) {
      (best, greatest) = (estimate.hour, score(found))
    }
  }

  if best is some(hour) { hours.push(hour) }
}
