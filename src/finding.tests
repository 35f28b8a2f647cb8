import ./feeders
import ./plain
import ./samples

// Narrows on every sunny hour, in the opposite order to the search's.
fn find(study: Study, solar: [Int], nodes: [NodeId], ceiling: Kilowatts) -> Finding? {
  var found = Finding(ceiling), tool = Probe(study.circuit)
  for hours in year.groups(study.sunny_hours.reversed()) {
    found.narrow(study, Sketch(study, hours, solar), nodes, edit tool) catch _ { return none }
  }

  found
}

test "a finding's fit is the search's, and it has every hour that fails" (seed: u64, kw: u8) {
  study = feeders.any_study(seed)
  solar = feeders.any_solar(study, seed).map(size => size % 8)
  ceiling: Kilowatts = if kw % 2 == 0 { search.max_kilowatts } else { kw }
  for street in study.network.streets {
    found = find(study, solar, street.nodes, ceiling) else continue
    fit = found.fit(study, solar, street.nodes) else continue
    expect fit == search.largest_fit(study, solar, street.nodes, ceiling)
    more = search.with_added(solar, fit.weakest else continue, found.size)
    for solved in plain.solve_sunny(study, more) {
      expect found.has(solved.hour) or study.limits.allow(solved.outcome)
    }
  }
}

fn room(line: Str, hours: Str, ceiling: Kilowatts) -> Int? {
  study = samples.one_line(line, hours)
  fit = try (try find(study, [0, 0], [1], ceiling)).fit(study, [0, 0], [1])
  fit.kw
}

// The second is a close call. The last line is over the limit from 69.31 to 196.7 kW only.
test room {
  "1,0,100", "noon,1,1,0", search.max_kilowatts      => 52
  "1,0,100", "noon,1,1.00047513,0", 60               => 52
  "1,0,1e6", "noon,1,1,0", search.max_kilowatts      => 52
  "1,0,10", "noon,1,1,0", 1000                       => 17
  "1,0,100", "noon,1,1,0", 0                         => 0
  "1,0,100", "faint,1e-12,1,0", search.max_kilowatts => search.max_kilowatts
  "1,2.7,1000", "noon,1,1,0", 200                    => none
}
