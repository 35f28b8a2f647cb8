// Amounts of solar at single nodes, and what they add up to.
import ./grid { NodeId }
import ./search { Kilowatts, plus }
import ./study { Study }

// A request or an approval.
pub data Roof { node: NodeId, kw: Kilowatts }

pub spec fn kw_at(roofs: [Roof], node: Int) -> Int {
  claim result >= 0

  roofs.sum(roof => if roof.node == node { Int(roof.kw) } else { 0 })
}

// The solar at each node, once they're all built.
pub spec fn built(study: Study, roofs: [Roof]) -> [Int] {
  range_list(0, study.network.nodes.size).map(node => kw_at(roofs, node))
}

pub fn total(study: Study, roofs: [Roof]) -> List<Int> {
  claim result == built(study, roofs)
  claim every roof in roofs { roof.node < result.size }

  var solar = study.no_solar()
  for roof in roofs { solar[roof.node] += roof.kw }

  solar
}

// Each of `some_roofs` is at the same node as the one in `all`, and is no larger.
pub spec fn is_part_of(some_roofs: [Roof], all: [Roof]) -> Bool {
  some_roofs.size == all.size
    and every i, roof in some_roofs { roof.node == all[i].node and roof.kw <= all[i].kw }
}

// No node has less than nothing, or more than it has in `most`.
pub spec fn is_within(solar: [Int], most: [Int]) -> Bool {
  solar.size == most.size and every node, kw in solar { 0 <= kw <= most[node] }
}

// While approvals are built one by one, the solar never goes above the total of the requests.
pub proof fn stays_within(study: Study, approvals: [Roof], requests: [Roof], i: Int, kw: Int) {
  require is_part_of(approvals, requests), 0 <= i < approvals.size, 0 <= kw <= approvals[i].kw
  claim is_within(plus(built(study, approvals[..i]), approvals[i].node, kw), built(study, requests))

  prove every node in 0..study.network.nodes.size {
    kw_at(approvals[..i + 1], node) <= kw_at(requests, node)
  } by {
    prove kw_at(approvals[..i + 1], node) <= kw_at(approvals, node)
  }
}
