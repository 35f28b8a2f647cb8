import ./feeders
import ./plain
import ./report

test "the contenders give the same extremes and the same worst hour as every hour does" (
  seed: u64,
) {
  study = each(feeders.Kind.all).study(seed)
  solar = feeders.any_solar(study, seed)
  all = plain.solve_year(study, solar)
  var trust = Trust()
  estimated = estimates(study, all.map(solved => solved.hour), solar, edit trust)
  few = extreme_hours(study, estimated, solar, edit trust)
  expect report.extremes(study, few) == report.extremes(study, all)
  expect study.worst_breach(few) == study.worst_breach(all)
  for estimate in estimated {
    if is_clear(study, estimate) { expect study.limits.allow(all[estimate.hour].outcome) }
  }
}
