import ./feeders
import ./samples

fn sizes(study: Study, requests: [Request], suspected: [HourId]) -> List<Int> {
  sizings(study, requests, suspected).map(sized => Int(sized.fit.kw))
}

test "the order of the suspects makes no difference" (seed: u64, asked: [(u8, u8); 6]) {
  study = feeders.any_study(seed)
  if study.worst_breach(study.survey(study.no_solar())) is not none { return }
  nodes = study.network.nodes.size
  requests = asked.map(((at, kw)) => Request { node: 1 + Int(at) % (nodes - 1), kw })
  suspected = suspects(study, requests)
  expect sizes(study, requests, suspected.reversed()) == sizes(study, requests, suspected)
}

test "an hour that isn't watched at first still cuts, and is named" {
  var hours = ""
  for h in 0..50 { hours.add("h{h},1,1,{if h == 49 { -10 } else { 0 }}\n") }
  study = samples.one_line("1,0,100", hours)
  requests = [Request { node: 1, kw: 30 }, Request { node: 1, kw: 30 }, Request { node: 1, kw: 1 }]
  found = sizings(study, requests, study.sunny_hours)
  expect found.map(sized => sized.fit.kw) == [30, 12, 0]
  expect found.map(sized => sized.failures.map(all => all.map(failure => failure.hour)))
    == [some([]), some([49]), some([49])]
}
