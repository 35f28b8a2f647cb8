import ./feeders
import ./inputs
import ./limits { Limits }
import ./plain
import ./samples

fn answered(study: Study, requests: [Roof], suspected: [HourId]) -> List<Sizing> {
  var trust = Trust()
  sizings(study, requests, suspected, edit trust).sizes
}

fn sizes(study: Study, requests: [Roof], suspected: [HourId]) -> List<Int> {
  answered(study, requests, suspected).map(sized => Int(sized.fit.kw))
}

test "the order of the suspects makes no difference" (seed: u64, asked: [(u8, u8); 6]) {
  study = feeders.any_study(seed)
  if study.worst_breach(plain.solve_year(study, study.no_solar())) is not none { return }
  nodes = study.network.nodes.size
  requests = asked.map(((at, kw)) => Roof { node: 1 + Int(at) % (nodes - 1), kw })
  var trust = Trust()
  suspected = suspects(study, requests, edit trust)
  expect sizes(study, requests, suspected.reversed()) == sizes(study, requests, suspected)
}

test "an hour that isn't watched at first still cuts, and is named" {
  var hours = ""
  for h in 0..50 { hours.add("h{h},1,1,{if h == 49 { -10 } else { 0 }}\n") }
  study = samples.one_line("1,0,100", hours)
  requests = [Roof { node: 1, kw: 30 }, Roof { node: 1, kw: 30 }, Roof { node: 1, kw: 1 }]
  found = answered(study, requests, study.sunny_hours)
  expect found.map(sized => sized.fit.kw) == [30, 12, 0]
  expect found.map(sized => sized.failures.map(all => all.map(failure => failure.hour)))
    == [some([]), some([49]), some([49])]
}

// Each line takes 52.5 kW of export, less what its one odd hour already sends.
test "hours in different waves of review each cut their own application" {
  network =
    inputs.network("sub,1,\na,1,\nb,1,\nc,1,", "A,sub,a,1,0,100\nB,sub,b,1,0,100\nC,sub,c,1,0,100")

  odd = each([20, 70, 140], [140, 70, 20], [8, 39, 40], [149, 148, 147])
  var hours = "hour,sun,source_pu,a,b,c\n"
  for h in 0..150 {
    hours.add("h{h},1,1,{odd.map(at => "{Int(at == h)}").join(",")}\n")
  }

  modeled = inputs.year(network, "a,-1,0,a\nb,-2,0,b\nc,-3,0,c", hours)
  study = Study(network, modeled, Limits { min_voltage: 0.95, max_voltage: 1.05 })
  requests = List.filled_by(3, i => Roof { node: i + 1, kw: 60 })
  found = answered(study, requests, study.sunny_hours)
  expect found.map(sized => sized.fit.kw) == [51, 50, 49]
  expect found.map(sized => sized.failures.map(all => all.map(failure => Int(failure.hour))))
    == odd.map(hour => some(List.filled(1, hour)))
}
