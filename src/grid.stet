// The tree of lines and transformers.
//
// Electrical values are per unit, on a base of 1 kVA and each node's nominal voltage. So 1 is the
// nominal voltage everywhere, powers are in kW and kvar, and a current of 1 carries 1 kVA.
import csv
import ./tables { Mistake, Name, NameOrEmpty, NotNegative, PerUnit, Place, Positive, Signed }

// A position in `Grid.nodes`.
pub type NodeId = Size

pub const substation: NodeId = 0

// Anywhere but at the substation, a larger `kv` is likely to be in volts.
const max_kv = 200.0

const other_substation = "--substation can name another node"

// `equipment` is what feeds the node, such as "line L7". It's empty for the substation.
pub data Node { name: Text, equipment: Text }

// A line or a transformer. With no load, the voltage at its far end is `ratio` times its parent's.
// The impedance and the rated current are those of the far side.
pub data Branch { parent: NodeId, ratio: F64, resistance: F64, reactance: F64, rating: F64 }

pub data Street { name: Text, nodes: List<NodeId> }

// Nodes are in breadth-first order. So a parent comes before its children, and neighbors in the
// list seldom depend on each other, which lets the processor overlap their work in a sweep.
pub type Grid {
  pub readonly nodes: List<Node>,
  pub readonly branches: List<Branch>,  // branches[n - 1] feeds node n.
  pub readonly streets: List<Street>,
  ids: Map<Text, NodeId>,
}
  // No two streets differ only in the case of A to Z.
  claim every i, street in @streets {
    every j in 0..i { @streets[j].name.lower_ascii() != street.name.lower_ascii() }
  }

data NodeRow { node: Name, kv: Positive, street: NameOrEmpty }
NodeRow is csv.Csv

data LineRow {
  line: Name,
  from: Name,
  to: Name,
  r_ohms: NotNegative,
  x_ohms: Signed,
  amps: Positive,
}

LineRow is csv.Csv

data TransformerRow {
  transformer: Name,
  from: Name,
  to: Name,
  kva: Positive,
  r_percent: NotNegative,
  x_percent: NotNegative,
  tap: PerUnit,
}

TransformerRow is csv.Csv

// A node as it's being wired up. Its branch's parent is a position in nodes.csv.
data Site { line: Int, row: NodeRow, equipment: Text = "", branch: Branch? = none }

// `root` is the substation's position, and `links` has the parent and the child of each line and
// transformer.
type Wiring {
  sites: List<Site> = [],
  root: Size = 0,
  positions: Map<Text, Size> = Map(),
  links: List<(Size, Size)> = [],
}

fn Site.mistake(self, message: Str) -> Mistake {
  Mistake { file: "nodes.csv", line: @line, message }
}

// Reads the contents of nodes.csv, lines.csv and transformers.csv. The substation is the node
// that's `named`, or else the first.
pub fn Grid.read(nodes: Str, lines: Str, transformers: Str, named: Str? = none) -> Grid {
  claim if succeeds { result.is_fed_as_given(nodes, named) }

  var wiring = Wiring {}
  wiring.add_nodes(nodes)
  if named is some(name) { wiring.set_root(name) }
  wiring.check_kv()
  wiring.add_lines(lines)
  wiring.add_transformers(transformers)
  wiring.check_root()
  order = wiring.breadth_first()
  wiring.into_grid(order)
}

// The node that holds the source's voltage is the one that's `named`, or else the first in the
// text of nodes.csv.
pub spec fn Grid.is_fed_as_given(self, nodes: Str, named: Str?) -> Bool {
  source = @nodes.get(substation) else return false
  if named is some(name) { return source.name == name }
  rows = tables.records<NodeRow>("nodes.csv", nodes) catch _ { return false }
  rows.first() is some((_, row)) and source.name == row.node
}

// Returns the node at which a load or an application connects.
pub fn Grid.connection(self, name: Str, place: Place) -> NodeId {
  claim if succeeds { result != substation }

  node = @ids.get(name) else fail unknown_node(name, place)
  if node == substation {
    fail place.mistake("{name} is the substation, so nothing can go there")
  }

  node
}

fn unknown_node(name: Str, place: Place) -> Mistake { place.mistake("{name} isn't in nodes.csv") }

fn Wiring.add_nodes(edit self, text: Str) {
  proved require @sites.is_empty() and @positions.is_empty()
  claim if succeeds {
    listed = tables.records<NodeRow>("nodes.csv", text)
    @sites.size == listed.size
      and every position, site in @sites { site.row.node == listed[position].1.node }
  }

  claim if succeeds {
    every name, position in @positions {
      position < @sites.size and @sites[position].row.node == name
    }
  }

  rows = tables.records<NodeRow>("nodes.csv", text)
  @sites.reserve(rows.size)
  @positions.reserve(rows.size)
  for (place, row) in take rows {
    if @positions.get_or_insert(row.node, @sites.size) != @sites.size {
      fail tables.listed_twice(row.node, place)
    }

    @sites.push(Site { line: place.line, row })
  }
}

fn Wiring.set_root(edit self, name: Str) {
  @root = @positions.get(name)
    else fail Mistake { file: "nodes.csv", line: none, message: "there is no node called {name}" }
}

fn Wiring.check_kv(self) {
  for position, site in @sites {
    if site.row.kv > max_kv and position != @root {
      fail site.mistake(
        "kv: this column is in kilovolts, and only the substation can be above {max_kv}"
      )
    }
  }
}

fn Wiring.add_lines(edit self, text: Str) {
  rows = tables.records<LineRow>("lines.csv", text)
  var names = Set<Text>()
  names.reserve(rows.size)
  for (place, row) in rows {
    tables.add_new_name(edit names, row.line, place)
    equipment = "line {row.line}"
    parent = @position(row.from, place)
    child = @fed_position(row.to, equipment, place)
    kv = @sites[child].row.kv
    if kv != @sites[parent].row.kv {
      fail place.mistake("{row.from} and {row.to} differ in kv, so they need a transformer")
    }

    base_ohms = 1000.0 * kv * kv
    branch = Branch {
      parent,
      ratio: 1.0,
      resistance: row.r_ohms / base_ohms,
      reactance: row.x_ohms / base_ohms,
      rating: F64(3).sqrt() * kv * row.amps,
    }

    @connect(child, equipment, branch, place)
  }
}

fn Wiring.add_transformers(edit self, text: Str) {
  var names = Set<Text>()
  for (place, row) in tables.records<TransformerRow>("transformers.csv", text) {
    tables.add_new_name(edit names, row.transformer, place)
    branch = Branch {
      parent: @position(row.from, place),
      ratio: row.tap,
      resistance: row.r_percent / 100.0 / row.kva,
      reactance: row.x_percent / 100.0 / row.kva,
      rating: row.kva,
    }

    equipment = "transformer {row.transformer}"
    @connect(@fed_position(row.to, equipment, place), equipment, branch, place)
  }
}

fn Wiring.position(self, name: Str, place: Place) -> Size {
  @positions.get(name) else fail unknown_node(name, place)
}

// The same, for the node that `equipment` feeds.
fn Wiring.fed_position(self, name: Str, equipment: Str, place: Place) -> Size {
  position = @position(name, place)
  if position == @root {
    fail place.mistake("{equipment} can't feed {name}, which is the substation; {other_substation}")
  }

  position
}

fn Wiring.connect(edit self, child: Size, take equipment: Text, branch: Branch, place: Place) {
  edit site = @sites[child]
  if site.branch is not none {
    fail place.mistake("{site.row.node} is already fed by {site.equipment}")
  }

  (site.equipment, site.branch) = (equipment, branch)
  @links.push((branch.parent, child))
}

// Returns the position of every site, starting at the substation.
fn Wiring.breadth_first(self) -> List<Size> {
  // Each site's children form a chain, in the order that they were connected.
  var first_child = List<Size?>.filled(@sites.size, none), next_sibling = copy first_child
  for (parent, child) in reverse @links {
    next_sibling[child] = replace(edit first_child[parent], child)
  }

  var order: List<Size> = [@root], next = 0, is_reached = List.filled(@sites.size, false)
  while next < order.size {
    is_reached[order[next]] = true
    var following = first_child[order[next]]
    while following is some(child) {
      order.push(child)
      following = next_sibling[child]
    }

    next += 1
  }

  // The root has no feed and no site has two, so a loop can't be reached, and is reported here.
  if is_reached.find(false) is some(position) {
    fail @sites[position].mistake(
      "{@sites[position].row.node} has no path from {@sites[@root].row.node}"
    )
  }

  order
}

fn Wiring.check_root(self) {
  if @links.is_empty() {
    fail Mistake {
      file: "nodes.csv",
      line: none,
      message: "there is no substation: a node that feeds others, and that nothing feeds",
    }
  }

  site = @sites[@root]
  if not @links.any(((parent, _)) => parent == @root) {
    fail site.mistake("{site.row.node} is the substation, but feeds nothing; {other_substation}")
  }

  if not site.row.street.is_empty() {
    fail site.mistake("nothing feeds {site.row.node}, but a substation can't be on a street")
  }
}

fn Wiring.into_grid(take self, order: [Size]) -> Grid {
  claim if succeeds {
    result.nodes.size == order.size
      and every id, position in order { result.nodes[id].name == (old @sites)[position].row.node }
  }

  var id_at = List<NodeId>.filled(order.size, substation)
  var nodes = List<Node>(), branches = List<Branch>()
  nodes.reserve(order.size)
  branches.reserve(order.size)
  for id, position in order {
    edit site = @sites[position]
    id_at[position] = id
    nodes.push(Node { name: site.row.node, equipment: replace(edit site.equipment, "") })
    if site.branch is some(branch) {
      branches.push(Branch { ..branch, parent: id_at[branch.parent] })
    }
  }

  var streets = Map<Text, Street>()
  for position, site in @sites {
    invariant every key, street in streets { key == street.name.lower_ascii() }

    name = site.row.street
    if name.is_empty() { continue }
    edit street = streets.get_or_insert_by(name.lower_ascii(), () => Street { name, nodes: [] })
    if street.name != name {
      fail site.mistake("the street \"{name}\" is spelled \"{street.name}\" on an earlier line")
    }

    street.nodes.push(id_at[position])
  }

  var ids = take @positions
  for _, edit position in ids { position = id_at[position] }
  Grid { nodes, branches, streets: streets.values(), ids }
}
