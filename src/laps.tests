import ./feeders

fn check_against_plain(study: Study, solar: [Int]) {
  var trust = Trust()
  streets = study.network.streets.first_items(5).map(street => street.nodes)
  for i, sized in sizings(study, solar, streets, edit trust) {
    expect sized.fit == search.largest_fit(study, solar, streets[i], max_kilowatts)
    listed =
      (sized.failures else panic("there are few enough to list")).map(failure => failure.hour)
    expect listed.all(hour => study.distinct_hours.has(hour))
    more = with_added(solar, sized.fit.weakest else continue, sized.fit.kw + 1)
    for solved in study.solve_all(year.groups(study.distinct_hours), more) {
      expect listed.has(solved.hour) or study.limits.allow(solved.outcome)
    }
  }
}

test "each fit is the plain search's, and has every hour that fails" (
  seed: u64,
  kind: feeders.Kind?,
  has_repeats: Bool,
) {
  set_time_limit(120s)
  (study, solar) = feeders.passing_case(seed, kind) else return
  check_against_plain(if has_repeats { feeders.with_repeats(study, seed) } else { study }, solar)
}

// The comparison would show little if any route led to the same size.
test "beside a farm, some sizes pass above one that fails" {
  var telling = 0
  for seed in 0..100 {
    (study, solar) = feeders.farm_study(u64(seed))
    nodes = study.network.streets[0].nodes
    passing =
      List.filled_by(40, i => search.fits_at_each(study, study.sunny[0], solar, nodes, 10 * i))
    if any i in 1..passing.size { passing[i] and not passing[i - 1] } {
      check_against_plain(study, solar)
      telling += 1
    }
  }

  expect telling >= 5
}
