import random
import ./feeders
import ./probe { Probe }
import ./report
import ./samples
import ./search
import ./year { group, lanes }

fn glimpse_at(study: Study, drawn: Sketch, node: NodeId, kw: Int, lane: Size) -> Glimpse? {
  var tool = Probe(study.circuit)
  tool.aim(study.circuit, drawn, [node])
  _ = tool.judge(study.circuit, drawn, kw, kw, 4)
  of(study, drawn, tool.trace(study.circuit, drawn, kw), lane)
}

test "a glimpse has the solver's excess, and any cause is worded as the solver's is" (seed: u64) {
  study = each(feeders.Kind.all).study(seed)
  var rng = random.new(seed)
  hours = group(List<HourId>.filled_by(lanes, _ => rng.below(study.year.hours.size)))
  drawn = Sketch(study, hours, feeders.any_solar(study, seed).map(kw => kw % 16))
  node = rng.between(1, drawn.solar.size - 1)
  for kw in [1, 10, 20, 40, 60, 90, 130, 200, 400] {
    for lane, outcome in study.solve(hours, search.with_added(drawn.solar, node, kw)) {
      cause = study.limits.cause(outcome) else continue
      seen = glimpse_at(study, drawn, node, kw, lane) else continue
      expect seen.least <= study.limits.excess(cause) <= seen.most
      if seen.cause is some(named) {
        expect report.cause_text(study.network, named) == report.cause_text(study.network, cause)
      }
    }
  }
}

fn worded(line: Str, hour: Str, kw: Int) -> Text {
  study = samples.one_line(line, hour)
  seen = glimpse_at(study, Sketch(study, group([0]), [0, 0]), 1, kw, 0)
  report.cause_text(study.network, (seen?.cause) else return "unclear")
}

// The last is 1.0504450 pu, which could round either way.
test worded {
  "1,0,100", "noon,1,1,0", 53          => "high voltage, 1.05045 pu, at end (line L)"
  "1,0,10", "noon,1,1,0", 18           => "overload, 102.12%, on line L"
  "1,0,100", "noon,1,1,50", 1          => "low voltage, 0.94833 pu, at end (line L)"
  "1,0,100", "noon,1,1,0", 90          => "unclear"
  "1,0,100", "noon,1,0.99999019,0", 53 => "unclear"
}

test "an hour is the worst only if the bounds part it from the others" {
  first = Failure { hour: 3, glimpse: Glimpse { least: 0.1, most: 0.2, cause: none } }
  second = Failure { hour: 5, glimpse: Glimpse { least: 0.3, most: 0.4, cause: :unconverged } }
  expect worst_breach([first, second]) == Breach { hour: 5, cause: :unconverged }
  expect worst_breach([first]) is none
  expect worst_breach([second, second]) is none
  expect worst_breach([second, Failure { hour: 1, glimpse: none }]) is none
}

test "an hour that may not converge is never given another cause" (seed: u64) {
  line = feeders.compensated_study(seed)
  study = Study(line.network, line.year, Limits { min_voltage: 0.99, max_voltage: 0.9999 })
  drawn = Sketch(study, group([0]), study.no_solar())
  expect glimpse_at(study, drawn, drawn.solar.size - 1, 1, 0) is none
}
