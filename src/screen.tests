import random
import ./feeders
import ./samples
import ./search
import ./study { Study }

fn suspects_between(study: Study, least: [Int], most: [Int]) -> List<HourId> {
  range = Range { least, most, extra: study.no_solar() }
  suspects(study.circuit, study.walk, study.year, study.sunny_hours, range)
}

test "an hour that's cleared passes with any solar in the range" (seed: u64) {
  study = each(feeders.Kind.all).study(seed)
  var rng = random.new(seed)
  most = feeders.any_solar(study, seed)
  least = most.map(kw => if rng.chance(0.5) { 0 } else { rng.between(0, kw) })
  doubtful = suspects_between(study, least, most)
  between = List.filled_by(most.size, node => rng.between(least[node], most[node]))
  for solar in [least, between, most] {
    for solved in study.survey_sunny(solar) {
      expect doubtful.has(solved.hour) or study.limits.allow(solved.outcome)
    }
  }
}

test "an hour that's cleared passes with the extra solar at any one node" (seed: u64) {
  study = each(feeders.Kind.all).study(seed)
  var rng = random.new(seed)
  solar = feeders.any_solar(study, seed).map(kw => kw % 16)
  most = 1 << rng.below(8)
  range = Range { least: solar, most: solar, extra: solar.map(_ => rng.between(0, most)) }
  doubtful = suspects(study.circuit, study.walk, study.year, study.sunny_hours, range)
  for node, extra in range.extra {
    kw = if rng.chance(0.7) { extra } else { rng.between(0, extra) }
    for solved in study.survey_sunny(search.with_added(solar, node, kw)) {
      expect doubtful.has(solved.hour) or study.limits.allow(solved.outcome)
    }
  }
}

// The line takes 52.5 kW of export. Ignoring its losses, it would take 51.25.
test "only the hours near a limit are left, with the worst first" {
  study = samples.one_line("1,0,100", "a,0.5,1,0\nb,0.9,1,0\nc,1,1,0\nd,1,1,9\ne,0.1,1,49")
  expect suspects_between(study, [0, 0], [0, 51]) == [4]
  expect suspects_between(study, [0, 51], [0, 51]) == []
  expect suspects_between(study, [0, 0], [0, 58]) == [2, 4, 1]
  expect suspects_between(study, [0, 0], [0, 1_000_000_000]).size == 5
}
