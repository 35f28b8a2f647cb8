// What rooms.stet and laps.stet share, as each takes many streets through the same hours at once.
// Throughout, a street is just a list of its nodes.
import ./grid { NodeId }
import ./probe { Probe }
import ./study { Study }

// How many jobs the streets are shared among.
const jobs = 32

// Replaces each street's state with what `next` gives for its position, on all cores. A probe is
// costly to make, so the streets of a job share one.
pub fn advance<T>(study: Study, edit states: [T], next: pure fn(Int, edit Probe) -> T) {
  states.parallel_chunks(states.size.ceil_div(jobs), (first, edit part) => {
    var tool = Probe(study.circuit)
    for i, edit state in part { state = next(first + i, edit tool) }
  })
}

// Each street has a size. Returns the size at each node, or 0 if it's on none of them.
pub fn sizes_by_node(study: Study, streets: [List<NodeId>], sizes: [Int]) -> List<Int> {
  proved require sizes.size == streets.size
  claim result.size == study.network.nodes.size and every kw in result { kw >= 0 }
  claim every i, nodes in streets {
    every node in nodes { node < result.size and result[node] >= sizes[i] }
  }

  var by_node = study.no_solar()
  for i, nodes in streets {
    for node in nodes { by_node[node] = max(by_node[node], sizes[i]) }
  }

  by_node
}
