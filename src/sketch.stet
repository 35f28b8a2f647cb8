// Bounds on every limb of the network in a group of hours, which are kept as solar is added.
import ./beyond { Limb, zeros }
import ./circuit { Circuit }
import ./grid { NodeId, substation }
import ./search { plus }
import ./study { Study }
import ./year { Block, Group, Row, lanes }

// `voltage` is a guess at the node's squared voltage, which its limb was worked out from.
pub data Entry { limb: Limb, voltage: Row }

// `solar` has the kilowatts of new solar at each node. `is_worn` says that some was added since
// every limb was last worked out, which leaves the bounds true, but wider.
pub type Sketch {
  pub readonly hours: Group,
  pub readonly block: Block,
  pub readonly solar: List<Int>,
  pub readonly entries: List<Entry>,
  pub readonly is_worn: Bool = false,
}

pub fn Sketch.new(study: Study, hours: Group, take solar: List<Int>) -> Sketch {
  claim result.hours == hours and result.solar == old solar

  block = study.year.block(hours)
  var voltage = zeros
  for k in 0..lanes { voltage[k] = block.source[k] * block.source[k] }

  start = Entry { limb: beyond.no_limb, voltage }
  var sketch = Sketch { hours, block, entries: List.filled(solar.size, start), solar }
  sketch.settle(study.circuit, all_nodes(study.circuit), 4)
  sketch
}

// Works out again only the limbs that have the node in them.
pub fn Sketch.add(edit self, network: Circuit, node: NodeId, kw: Int) {
  claim @hours == old @hours and @solar == plus(old @solar, node, kw)

  var path = List<NodeId>.filled(network.links[node].depth, node)
  for i in reverse 1..path.size { path[i - 1] = network.links[path[i]].parent }
  @solar[node] += kw
  @settle(network, path, 2)
  @is_worn = true
}

pub fn Sketch.refresh(edit self, network: Circuit) {
  claim @hours == old @hours and @solar == old @solar

  @settle(network, all_nodes(network), 3)
  @is_worn = false
}

fn all_nodes(network: Circuit) -> List<NodeId> {
  List<NodeId>.filled_by(network.links.size - 1, i => substation + 1 + i)
}

// Sweeps over some nodes, each of which comes after its parent. Each sweep starts from a better
// guess at their voltages, and so makes the bounds some fifty times as tight.
simd fn Sketch.settle(edit self, network: Circuit, nodes: [NodeId], sweeps: Int) {
  for sweep in 0..sweeps {
    if sweep > 0 {
      for node in nodes {
        link = network.links[node]
        var drop = zeros
        for k in 0..lanes {
          drop[k] = @entries[node].limb.above.value[k] - @entries[node].voltage[k]
        }

        @entries[node].voltage = beyond.guess(link, @entries[link.parent].voltage, drop)
      }
    }

    for node in reverse nodes {
      voltage = @entries[node].voltage
      var here = beyond.own(network, @block, node, F64(@solar[node]))
      (first, end) = network.children(node)
      for child in first..end { here.add(@entries[child].limb.at(voltage)) }
      @entries[node].limb.carry(here, network, network.links[node], voltage, beyond.exactly_zero)
    }
  }
}
