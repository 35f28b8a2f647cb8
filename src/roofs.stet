// Amounts of solar at single nodes, and what they add up to.
import ./grid { NodeId }
import ./search { Kilowatts, plus }
import ./study { Study }

// A request or an approval.
pub data Roof { node: NodeId, kw: Kilowatts }

pub spec fn kw_at(roofs: [Roof], node: Int) -> Int {
  claim result >= 0

  roofs.sum(roof => if roof.node == node { Int(roof.kw) } else { 0 })
}

// The solar at each node, once they're all built.
pub spec fn built(study: Study, roofs: [Roof]) -> [Int] {
  range_list(0, study.network.nodes.size).map(node => kw_at(roofs, node))
}

pub fn total(study: Study, roofs: [Roof]) -> List<Int> {
  claim result == built(study, roofs)
  claim every roof in roofs { roof.node < result.size }

  var solar = study.no_solar()
  for i, roof in roofs {
    invariant solar == built(study, roofs[..i])

    proof one_more(study, roofs, i)
    solar[roof.node] += roof.kw
  }

  solar
}

pub proof fn one_more(study: Study, roofs: [Roof], i: Int) {
  require 0 <= i < roofs.size
  claim built(study, roofs[..i + 1]) == plus(built(study, roofs[..i]), roofs[i].node, roofs[i].kw)
}
