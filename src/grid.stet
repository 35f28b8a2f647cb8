// The tree of lines and transformers.
//
// Electrical values are per unit, on a base of 1 kVA and each node's nominal voltage. So 1 is the
// nominal voltage everywhere, powers are in kW and kvar, and a current of 1 carries 1 kVA.
import csv
import ./tables { Mistake, Name, NotNegative, PerUnit, Place, Positive, Signed }

// A position in `Grid.nodes`.
pub type NodeId = Size

pub const substation: NodeId = 0

// `equipment` is what feeds the node, such as "line L7". It's empty for the substation.
pub data Node { name: Text, equipment: Text }

// A line or a transformer. With no load, the voltage at its far end is `ratio` times its parent's.
// The impedance and the rated current are those of the far side.
pub data Branch { parent: NodeId, ratio: F64, resistance: F64, reactance: F64, rating: F64 }

pub data Street { name: Text, nodes: List<NodeId> }

// Nodes are in breadth-first order. So a parent comes before its children, and neighbors in the
// list seldom depend on each other, which lets the processor overlap their work in a sweep.
pub type Grid {
  pub readonly nodes: List<Node>,
  pub readonly branches: List<Branch>,  // branches[n - 1] feeds node n.
  pub readonly streets: List<Street>,
  ids: Map<Text, NodeId>,
}

data NodeRow { node: Name, kv: Positive, street: Text }
NodeRow is csv.Csv

data LineRow {
  line: Name,
  from: Name,
  to: Name,
  r_ohms: NotNegative,
  x_ohms: Signed,
  amps: Positive,
}

LineRow is csv.Csv

data TransformerRow {
  transformer: Name,
  from: Name,
  to: Name,
  kva: Positive,
  r_percent: NotNegative,
  x_percent: NotNegative,
  tap: PerUnit,
}

TransformerRow is csv.Csv

// A node as it's being wired up. Its `children` and its feed's parent are positions in nodes.csv.
data Site { place: Place, row: NodeRow, feed: Feed? = none, children: List<Size> = [] }
data Feed { equipment: Text, branch: Branch }
type Wiring { sites: List<Site> = [], positions: Map<Text, Size> = Map() }

// Reads the contents of nodes.csv, lines.csv and transformers.csv.
pub fn Grid.read(nodes: Str, lines: Str, transformers: Str) -> Grid {
  var wiring = Wiring {}
  wiring.add_nodes(nodes)
  wiring.add_lines(lines)
  wiring.add_transformers(transformers)
  wiring.grid(wiring.breadth_first(wiring.root()))
}

// Returns the node at which a load or an application connects.
pub fn Grid.connection(self, name: Str, place: Place) -> NodeId {
  claim if succeeds { result != substation }

  node = @ids.get(name) else fail unknown_node(name, place)
  if node == substation {
    fail place.mistake("{name} is the substation, so nothing can go there")
  }

  node
}

fn unknown_node(name: Str, place: Place) -> Mistake { place.mistake("{name} isn't in nodes.csv") }

fn Wiring.add_nodes(edit self, text: Str) {
  var names = Set<Text>()
  for (place, row) in tables.records<NodeRow>("nodes.csv", text) {
    tables.add_new_name(edit names, row.node, place)
    @positions[row.node] = @sites.size
    @sites.push(Site { place, row })
  }
}

fn Wiring.add_lines(edit self, text: Str) {
  var names = Set<Text>()
  for (place, row) in tables.records<LineRow>("lines.csv", text) {
    tables.add_new_name(edit names, row.line, place)
    parent = @position(row.from, place)
    child = @position(row.to, place)
    kv = @sites[child].row.kv
    if kv != @sites[parent].row.kv {
      fail place.mistake("{row.from} and {row.to} differ in kv, so they need a transformer")
    }

    base_ohms = 1000.0 * kv * kv
    branch = Branch {
      parent,
      ratio: 1.0,
      resistance: row.r_ohms / base_ohms,
      reactance: row.x_ohms / base_ohms,
      rating: F64(3).sqrt() * kv * row.amps,
    }

    @connect(child, Feed { equipment: "line {row.line}", branch }, place)
  }
}

fn Wiring.add_transformers(edit self, text: Str) {
  var names = Set<Text>()
  for (place, row) in tables.records<TransformerRow>("transformers.csv", text) {
    tables.add_new_name(edit names, row.transformer, place)
    branch = Branch {
      parent: @position(row.from, place),
      ratio: row.tap,
      resistance: row.r_percent / 100.0 / row.kva,
      reactance: row.x_percent / 100.0 / row.kva,
      rating: row.kva,
    }

    feed = Feed { equipment: "transformer {row.transformer}", branch }
    @connect(@position(row.to, place), feed, place)
  }
}

fn Wiring.position(self, name: Str, place: Place) -> Size {
  @positions.get(name) else fail unknown_node(name, place)
}

fn Wiring.connect(edit self, child: Size, feed: Feed, place: Place) {
  if @sites[child].feed is some(earlier) {
    fail place.mistake("{@sites[child].row.node} is already fed by {earlier.equipment}")
  }

  @sites[child].feed = feed
  @sites[feed.branch.parent].children.push(child)
}

// The substation is the one node that nothing feeds.
fn Wiring.root(self) -> Size {
  root = @sites.find_where(site => site.feed is none and not site.children.is_empty())
    else fail Mistake {
      file: "nodes.csv",
      line: none,
      message: "there is no substation: a node that feeds others, and that nothing feeds",
    }

  site = @sites[root]
  if not site.row.street.is_empty() {
    fail site.place.mistake("nothing feeds {site.row.node}, but a substation can't be on a street")
  }

  root
}

// Returns the position of every site, starting at the root.
fn Wiring.breadth_first(self, root: Size) -> List<Size> {
  var order: List<Size> = [root], next = 0
  while next < order.size {
    order.extend(@sites[order[next]].children)
    next += 1
  }

  // No site has two feeds, so a loop can't be reached from the root, and is reported here.
  reached = Set.of(order)
  for position, site in @sites {
    if not reached.has(position) {
      fail site.place.mistake("{site.row.node} has no path from {@sites[root].row.node}")
    }
  }

  order
}

fn Wiring.grid(self, order: [Size]) -> Grid {
  var ids = Map<Text, NodeId>(), id_at = List<NodeId>.filled(@sites.size, substation)
  var nodes = List<Node>(), branches = List<Branch>()
  for id, position in order {
    site = @sites[position]
    ids[site.row.node] = id
    id_at[position] = id
    nodes.push(Node { name: site.row.node, equipment: site.feed?.equipment else "" })
    if site.feed is some(feed) {
      branches.push(Branch { ..feed.branch, parent: id_at[feed.branch.parent] })
    }
  }

  var streets = Map<Text, Street>()
  for position, site in @sites {
    name = site.row.street
    if name.is_empty() { continue }
    streets.get_or_insert(name, Street { name, nodes: [] }).nodes.push(id_at[position])
  }

  Grid { nodes, branches, streets: streets.values(), ids }
}
