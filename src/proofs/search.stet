// The search's route, said without its loops. Code that takes the same route has the same answer.
part of search

// Where the search ends, once it has got to `kw` and to the group at `start`.
pub spec fn destination(study: Study, solar: [Int], nodes: [NodeId], kw: Int, start: Int) -> Int {
  decreases kw

  claim kw < 0 or 0 <= result <= kw
  claim result <= 0 or every group in study.sunny { fits_all(study, group, solar, nodes, result) }
  claim result == kw
    or any group in study.sunny { not fits_all(study, group, solar, nodes, result + 1) }

  if kw <= 0 { return kw }
  at = next_failing(study, solar, nodes, kw, start) else return kw
  destination(study, solar, nodes, shrunk(study, study.sunny[at], solar, nodes, kw), at)
}

pub spec fn fits_all(study: Study, group: Group, solar: [Int], nodes: [NodeId], kw: Int) -> Bool {
  every node in nodes { can_fit(study, group, solar, node, kw) }
}

// The first group that fails, going once around from `start`.
spec fn next_failing(study: Study, solar: [Int], nodes: [NodeId], kw: Int, start: Int) -> Int? {
  claim if result is some(at) {
    0 <= at < study.sunny.size and not fits_all(study, study.sunny[at], solar, nodes, kw)
  } else {
    every group in study.sunny { fits_all(study, group, solar, nodes, kw) }
  }

  failing_from(study, solar, nodes, kw, max(start, 0)) else failing_from(study, solar, nodes, kw, 0)
}

// The groups from `start` up to `next` pass, or all of them if that's none.
pub spec fn skips_no_failure(
  study: Study,
  solar: [Int],
  nodes: [NodeId],
  kw: Int,
  start: Int,
  next: Size?,
) -> Bool {
  failing = next_failing(study, solar, nodes, kw, start)
  at = next else return failing is none
  failing == next_failing(study, solar, nodes, kw, at)
}

spec fn failing_from(study: Study, solar: [Int], nodes: [NodeId], kw: Int, from: Int) -> Int? {
  opaque

  decreases study.sunny.size - from

  claim if from >= 0 {
    (every i in from..(result else study.sunny.size) {
      i < study.sunny.size and fits_all(study, study.sunny[i], solar, nodes, kw)
    })
      and if result is some(at) {
        from <= at < study.sunny.size and not fits_all(study, study.sunny[at], solar, nodes, kw)
      } else {
        true
      }
  }

  group = try study.sunny.get(from)
  if not fits_all(study, group, solar, nodes, kw) { return from }
  failing_from(study, solar, nodes, kw, from + 1)
}

// The size once a group has been tried at each node, in order.
pub spec fn shrunk(study: Study, group: Group, solar: [Int], nodes: [NodeId], kw: Int) -> Int {
  claim kw < 0 or 0 <= result <= kw
  claim (result == kw) == (kw <= 0 or fits_all(study, group, solar, nodes, kw))
  claim result == kw or not fits_all(study, group, solar, nodes, result + 1)

  node = nodes.last() else return kw
  so_far = shrunk(study, group, solar, nodes[..nodes.size - 1], kw)
  if so_far <= 0 or can_fit(study, group, solar, node, so_far) { return so_far }
  bisected(study, group, solar, node, 0, so_far)
}

spec fn bisected(
  study: Study,
  group: Group,
  solar: [Int],
  node: NodeId,
  low: Int,
  high: Int,
) -> Int {
  decreases high - low

  claim if 0 <= low < high and not can_fit(study, group, solar, node, high) {
    low <= result < high and not can_fit(study, group, solar, node, result + 1)
  }

  if low < 0 or high - low <= 1 { return low }
  kw = min(2 * low + 1, (low + high) / 2)
  if can_fit(study, group, solar, node, kw) {
    bisected(study, group, solar, node, kw, high)
  } else {
    bisected(study, group, solar, node, low, kw)
  }
}

// The search ends at a size that passes, and at its ceiling unless one more kilowatt fails.
pub proof fn ends_at_an_edge(study: Study, solar: [Int], nodes: [NodeId], ceiling: Kilowatts) {
  spec kw = destination(study, solar, nodes, ceiling, 0)
  claim kw == 0 or every node in nodes { passes_in_sun(study, plus(solar, node, kw)) }
  claim kw == ceiling or any node in nodes { not passes_in_sun(study, plus(solar, node, kw + 1)) }
}

// A request that passes in full isn't cut.
pub proof fn passing_size_stands(study: Study, solar: [Int], node: NodeId, kw: Kilowatts) {
  claim if kw == 0 or passes_in_sun(study, plus(solar, node, kw)) {
    Fit { kw, weakest: none }.is_right(study, solar, [node], kw)
  }
}
