// Why a size has only one answer, however it was found.
part of search

pub spec fn search_gives(
  study: Study,
  solar: [Int],
  nodes: [NodeId],
  ceiling: Kilowatts,
  kw: Kilowatts,
) -> Bool {
  opaque

  any given: Arguments {
    given.solar == solar and given.nodes == nodes and given.lead_to(study, ceiling, kw)
  }
}

// A proof's lists have no limits. These are lists that the program could pass.
pub data Arguments { solar: List<Int>, nodes: List<NodeId> }

pub spec fn Arguments.lead_to(self, study: Study, ceiling: Kilowatts, kw: Kilowatts) -> Bool {
  largest_fit(study, @solar, @nodes, ceiling) returns _
    and largest_fit(study, @solar, @nodes, ceiling).kw == kw
}

pub spec fn is_last_before_failing(
  study: Study,
  solar: [Int],
  nodes: [NodeId],
  ceiling: Kilowatts,
  kw: Kilowatts,
) -> Bool {
  kw <= ceiling
    and (every node in nodes {
      every size in 1..kw + 1 { passes_in_sun(study, plus(solar, node, size)) }
    })
    and (kw == ceiling or any node in nodes { not passes_in_sun(study, plus(solar, node, kw + 1)) })
}

pub proof fn has_one_answer(
  study: Study,
  solar: [Int],
  nodes: [NodeId],
  ceiling: Kilowatts,
  kw: Kilowatts,
  other: Kilowatts,
) {
  require is_answer(study, solar, nodes, ceiling, kw),
    is_answer(study, solar, nodes, ceiling, other)
  claim kw == other
}
