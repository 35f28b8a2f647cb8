import random
import ./inputs

const four_nodes = "far,0.4,Elm\nsub,11,\nnear,0.4,Elm\nshop,0.4,Oak"
const two_lines = "L1,near,far,0.16,0.08,100\nL2,near,shop,0,0,100"
const one_transformer = "T1,sub,near,200,1,4,1.025"

fn grid_of(nodes: Str, lines: Str, transformers: Str, named: Str? = "sub") -> Grid {
  inputs.network(nodes, lines, transformers, named)
}

test "a file may be just a header, with no line ending" {
  (nodes, lines) = (inputs.nodes_csv("sub,1,\nend,1,"), inputs.lines_csv("L,sub,end,1,0,100"))
  expect Grid.read(nodes, lines, inputs.transformers_csv("").trim_end()).nodes.size == 2
}

test "nodes are put in order from the substation, and streets stay in the file's order" {
  grid = grid_of(four_nodes, two_lines, one_transformer)
  expect grid.nodes.map(node => node.name) == ["sub", "near", "far", "shop"]
  expect grid.nodes[1..].map(node => node.equipment) == ["transformer T1", "line L1", "line L2"]
  expect grid.branches.map(branch => branch.parent) == [0, 1, 1]
  expect grid.streets == [Street { name: "Elm", nodes: [2, 1] }, Street { name: "Oak", nodes: [3] }]
}

test "ohms, amps and percentages become per-unit values" {
  [transformer, line, _] =
    grid_of(four_nodes, two_lines, one_transformer).branches else panic("there are three branches")
  expect transformer
    == Branch { parent: 0, ratio: 1.025, resistance: 0.00005, reactance: 0.0002, rating: 200.0 }
  expect line.ratio == 1.0
  expect (line.resistance - 0.001).abs() < 1e-12 and (line.reactance - 0.0005).abs() < 1e-12
  expect (line.rating - 69.282).abs() < 0.001
}

fn mistake_with(extra_nodes: Str, extra_lines: Str) -> Text {
  _ = grid_of(
    "{four_nodes}\n{extra_nodes}",
    "{two_lines}\n{extra_lines}",
    one_transformer,
  ) catch e {
    return "{e}"
  }

  "none"
}

test mistake_with {
  "far,0.4,", ""                             => "nodes.csv:6: far is listed twice"
  "a,0.4,", ""                               => "nodes.csv:6: a has no path from sub"
  "a,0.4,", "L1,far,a,1,1,1"                 => "lines.csv:4: L1 is listed twice"
  "a,0.4,", "L3,a,a,1,1,1"                   => "nodes.csv:6: a has no path from sub"
  "a,1,\nb,1,", "L3,a,b,1,1,1\nL4,b,a,1,1,1" => "nodes.csv:6: a has no path from sub"
  "a,1,", "L3,far,a,1,1,1"                   => "lines.csv:4: far and a differ in kv, so they need a transformer"
  "", "L3,far,a,1,1,1"                       => "lines.csv:4: a isn't in nodes.csv"
  "", "L3,far,shop,1,1,1"                    => "lines.csv:4: shop is already fed by line L2"
  "", "L3,far,sub,1,1,1"                     => "lines.csv:4: line L3 can't feed sub, which is the substation; --substation can name another node"
  "a,11,", "L3,a,sub,1,1,1"                  => "lines.csv:4: line L3 can't feed sub, which is the substation; --substation can name another node"
  "a,1,\nb,1,", "L3,a,b,1,1,1"               => "nodes.csv:6: a has no path from sub"
  "", "L3,far,near,1,1,1"                    => "transformers.csv:2: near is already fed by line L3"
}

test "there has to be a substation, on no street" {
  expect grid_of(each("", "a,1,"), "", "", none) fails Mistake { file: "nodes.csv", line: none, .. }
  expect grid_of("a,1,Elm\nb,1,", "L1,a,b,1,1,1", "", none) fails Mistake { line: some(2), .. }
}

test "a first node that feeds nothing is refused at its own line" {
  expect grid_of("spare,1,\n{four_nodes}", two_lines, one_transformer, none) fails Mistake {
    file: "nodes.csv",
    line: some(2),
    message: "spare is the substation, but feeds nothing; --substation can name another node",
  }
}

test "anything but the substation can be connected to" {
  grid = grid_of(four_nodes, two_lines, one_transformer)
  place = Place { file: "loads.csv", line: 2 }
  expect grid.connection("far", place) == 2
  expect grid.connection(each("sub", "nowhere"), place) fails Mistake { file: "loads.csv", .. }
}

// Pairs that differ in the case of A to Z, and pairs that only look as if they might.
const letters = ["a", "A", "z", "Z", "é", "É", "@", "`", "[", "\{"]

test "streets are told apart by anything but the case of A to Z" (seed: u64) {
  var rng = random.new(seed), names = List<Text>(), nodes = "sub,1,\n", lines = ""
  for n in 0..rng.between(1, 8) {
    letter = letters[rng.below(letters.size)]
    name = if rng.chance(0.2) { "" } else { letter + ["", " St", " st"][rng.below(3)] }
    nodes.add("n{n},1,{name}\n")
    lines = "L{n},sub,n{n},1,1,1\n{lines}"  // The tree's order is the reverse of the file's.
    names.push(name)
  }

  var streets = List<Text>()
  for n, name in names {
    if name.is_empty() or streets.has(name) { continue }
    if streets.first_where(other => other.equals_no_case_ascii(name)) is some(earlier) {
      message = "the street \"{name}\" is spelled \"{earlier}\" on an earlier line"
      expect grid_of(nodes, lines, "") fails Mistake(mistake)
        and mistake == Mistake { file: "nodes.csv", line: n + 3, message }
      return
    }

    streets.push(name)
  }

  expect grid_of(nodes, lines, "").streets.map(street => street.name) == streets
}
