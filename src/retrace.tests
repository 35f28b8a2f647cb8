import ./feeders
import ./samples

test "the fit is the plain search's" (seed: u64, kind: feeders.Kind?, kw: u16) {
  set_time_limit(120s)
  (study, solar) = feeders.passing_case(seed, kind) else return
  ceiling: Kilowatts = if kw % 2 == 0 { search.max_kilowatts } else { kw % 512 }
  var trust = Trust()
  for node in max(1, solar.size - 6)..solar.size {
    expect largest_fit(study, solar, node, ceiling, edit trust)
      == search.largest_fit(study, solar, [node], ceiling)
  }
}

// The line is over the limit from 69.31 to 196.7 kW only, as in search.tests.
test "a group that passed at a larger size is checked again at a smaller one" {
  var hours = "dim,0.2,1,0\n", trust = Trust()
  for h in 0..8 { hours.add("bright{h},0.3,1,0\n") }
  expect largest_fit(samples.one_line("1,2.7,1000", hours), [0, 0], 1, 700, edit trust).kw == 231
}
