// Why some contender fails if any hour does.
part of survey

// An hour that's outdone is inside each limit if the hour that holds that record is.
proof fn records_cover_the_rest(study: Study, estimated: [Estimate], solar: [Int], mark: Records) {
  require are_estimates(study, estimated, solar), mark.are_reached(estimated)
  require every estimate in estimated {
    mark.outdo(estimate) or not study.fails_in(estimate.hour, solar)
  }

  claim every estimate in estimated { not study.fails_in(estimate.hour, solar) }

  prove mark.are_inside(study.limits) by {
    prove every estimate in estimated { mark.are_inside_if_held_by(study.limits, estimate) } by {
      holder_is_inside(study.limits, mark, estimate, study.outcome(estimate.hour, solar))
    }
  }
}

spec fn Records.are_inside(self, allowed: Limits) -> Bool {
  @highest <= allowed.max_voltage - limits.margin
    and @lowest >= allowed.min_voltage + limits.margin
    and @heaviest <= 1.0 - limits.margin
}

spec fn Records.are_inside_if_held_by(self, allowed: Limits, estimate: Estimate) -> Bool {
  found = estimate.gauges else return true
  (not identical(F64(found.highest_voltage.least), @highest)
      or @highest <= allowed.max_voltage - limits.margin)
    and (not identical(F64(found.lowest_voltage.most), @lowest)
      or @lowest >= allowed.min_voltage + limits.margin)
    and (not identical(F64(found.heaviest_loading.least), @heaviest)
      or @heaviest <= 1.0 - limits.margin)
}

proof fn holder_is_inside(allowed: Limits, mark: Records, estimate: Estimate, outcome: Outcome) {
  claim if estimate.allows(outcome) and (mark.outdo(estimate) or allowed.allow(outcome)) {
    mark.are_inside_if_held_by(allowed, estimate)
  }
}
