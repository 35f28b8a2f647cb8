// What holds of the streets' findings while the hours are gone through.
part of rooms

spec fn is_sound(study: Study, solar: [Int], nodes: [NodeId], entry: Finding?) -> Bool {
  found = entry else return true
  found.ceiling == max_kilowatts and found.is_sound(study, solar, nodes)
}

spec fn are_sound(
  study: Study,
  solar: [Int],
  streets: [List<NodeId>],
  findings: [Finding?],
) -> Bool {
  findings.size == streets.size
    and every i, entry in findings { is_sound(study, solar, streets[i], entry) }
}

// The hour passes at every size below the finding's, if that's to be used.
spec fn clears(study: Study, solar: [Int], nodes: [NodeId], entry: Finding?, hour: HourId) -> Bool {
  found = entry else return true
  not found.trust.holds or every node in nodes {
    every kw in 1..found.size { not study.fails_in(hour, plus(solar, node, kw)) }
  }
}

spec fn all_clear(
  study: Study,
  solar: [Int],
  streets: [List<NodeId>],
  findings: [Finding?],
  hour: HourId,
) -> Bool {
  findings.size == streets.size
    and every i, entry in findings { clears(study, solar, streets[i], entry, hour) }
}

spec fn is_narrowed(
  study: Study,
  solar: [Int],
  nodes: [NodeId],
  sketches: [Sketch],
  before: Finding?,
  after: Finding?,
) -> Bool {
  found = after else return true
  before is some(earlier)
    and found.follows(earlier)
    and is_sound(study, solar, nodes, after)
    and every drawn in sketches {
      every hour in drawn.hours { clears(study, solar, nodes, after, hour) }
    }
}
