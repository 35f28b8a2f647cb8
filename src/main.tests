// These tests run the real main on a simulated machine.
import random
import server/scenarios { CommandResult, read_file, run_command, write_file }
import ./inputs

// The rows of a study's files. Only `hours` has its header, since that names the shapes.
data Folder {
  nodes: Text,
  lines: Text,
  transformers: Text = "",
  loads: Text = "",
  hours: Text,
  applications: Text = "",
}

// Each file's path and contents.
fn Folder.files(self) -> List<(Text, Text)> {
  [
    ("s/nodes.csv", inputs.nodes_csv(@nodes)),
    ("s/lines.csv", inputs.lines_csv(@lines)),
    ("s/transformers.csv", inputs.transformers_csv(@transformers)),
    ("s/loads.csv", inputs.loads_csv(@loads)),
    ("s/hours.csv", @hours),
    ("s/applications.csv", inputs.applications_csv(@applications)),
  ]
}

// Runs the scene on a machine that has the study in its folder s.
fn with_study(study: Folder, scene: fn()) {
  texts = study.files()
  files = texts.map(((path, text)) => (path[..], text.bytes))
  scenarios.run(main, autostart: false, files: files, scene)
}

fn write_applications(rows: Str) {
  write_file("s/applications.csv", inputs.applications_csv(rows))
}

fn replace_in(path: Str, before: Str, after: Str) {
  text = read_file(path) else panic("the study has this file")
  expect text.contains(before)
  write_file(path, text.replace(before, after))
}

fn refusal(message: Str) -> CommandResult {
  CommandResult { exit_code: 2, stderr: "solar-room: {message}\n" }
}

// Each line is 1 ohm at 1 kV, so P kW of export raises the end of one to V * (V - 1) = P / 1000.
// That is 1.05 pu at 52.5 kW. The transformer has no impedance, and carries 70 kW.
const small_study = Folder {
  nodes: "sub,11,\nbus,1,\nelm,1,Elm Street\noak,1,Oak Road\n",
  lines: "E,bus,elm,1,0,100\nO,bus,oak,1,0,100\n",
  transformers: "T,sub,bus,70,0,0,1\n",
  loads: "elm,20,0,homes\n",
  hours: "hour,sun,source_pu,homes\ndawn,0.1,1,0.5\nnoon,1,1,0\nnight,0,1,1\n",
  applications: "Ann,elm,10\nBo,elm,60\nCy,oak,5.8\n",
}

// A trunk feeds a transformer, and then the two nodes of Elm Street.
const hamlet = Folder {
  nodes: "sub,11,\ncross,11,\ngreen,0.4,\nelm-1,0.4,Elm Street\nelm-2,0.4,Elm Street\n",
  lines: """
    trunk,sub,cross,6,4,200
    E1,green,elm-1,0.032,0.008,200
    E2,elm-1,elm-2,0.048,0.012,200

    """,
  transformers: "T1,cross,green,250,1.3,3.8,1\n",
  loads: "elm-1,12,3,homes\nelm-2,9,2,homes\n",
  hours: "hour,sun,source_pu,homes\nnoon,0.9,1.02,0.2\nevening,0,1.02,1\n",
  applications: "A-1,elm-1,12\nA-2,elm-2,80\n",
}

// The hamlet shares its trunk with Mill Lane, and elm-2 reaches its limit at noon.
const two_streets = Folder {
  nodes: hamlet.nodes + "farm,0.4,\nmill-1,0.4,Mill Lane\n",
  lines: hamlet.lines + "M1,farm,mill-1,0.016,0.004,200\n",
  transformers: hamlet.transformers + "T2,cross,farm,50,2.2,3.3,0.99\n",
  loads: hamlet.loads + "mill-1,14,3,homes\n",
  hours: """
    hour,sun,source_pu,homes
    08:00,0.3,1.02,0.5
    10:00,0.7,1.02,0.3
    12:00,0.9,1.02,0.2
    14:00,0.8,1.02,0.25
    16:00,0.6,1.02,0.4
    17:00,0.3,1.02,0.6
    20:00,0,1.02,1

    """,
  applications: "A-1,elm-1,12\nA-2,elm-2,70\nA-3,mill-1,20\nA-4,elm-1,7.6\n",
}

// A trunk feeds a large transformer at the field, and a small one at the depot.
const field_and_depot = Folder {
  nodes: "sub,11,\ncross,11,\nfield,0.4,Field Road\ndepot,0.4,Depot Road\n",
  lines: "trunk,sub,cross,4,2,200\n",
  transformers: "T1,cross,field,1000,1,5,1\nT2,cross,depot,250,1.3,3.8,1\n",
  loads: "depot,18,5,works\nfield,10,2,works\n",
  hours: """
    hour,sun,source_pu,works
    09:00,0.5,1,0.6
    12:00,0.9,1,0.3
    15:00,0.6,1,0.5
    20:00,0,0.995,1

    """,
  applications: "A-1,field,800\nA-2,depot,400\n",
}

// One long and very reactive line.
const moor = Folder {
  nodes: "sub,11,\nfar,11,Moor Road\n",
  lines: "long,sub,far,20,60,9000\n",
  loads: "far,30,8,homes\n",
  hours: """
    hour,sun,source_pu,homes
    dawn,0.02,1.02,0.5
    morning,0.05,1.02,0.4
    forenoon,0.06,1.02,0.3
    noon,0.5,1.02,0.2
    evening,0,1.02,1

    """,
  applications: "A-1,far,4000\n",
}

// Two feeders share a reactive transformer. One has a solar farm, and the other has Elm Street.
const farm_and_elm = Folder {
  nodes: "sub,110,\nbus,20,\nfield,20,\npole,20,\nelm,0.4,Elm Street\n",
  lines: "L1,bus,field,1,1,400\nL2,bus,pole,3,3,400\n",
  transformers: "Main,sub,bus,10000,0.5,14,1\nT1,pole,elm,1000,1.6,4,1\n",
  loads: "elm,20,5,works\nfield,10,2,works\n",
  hours: "hour,sun,source_pu,works\n12:00,0.9,1.035,0.3\n20:00,0,1.02,1\n",
  applications: "A-1,field,5000\nA-2,elm,1000\n",
}

test "the whole report" with scenarios {
  expected = """
    Modeled 3 hours at 4 nodes fed from sub, with voltage limits of 0.95 and 1.05 pu.
    Warning: that is less than a year, and other hours may leave less room.

    Application  Node  Asked kW  Approved kW  Limiting hour  Limit
    Ann          elm         10           10
    Bo           elm         60           42  noon           high voltage, 1.05045 pu, at elm (line E)
    Cy           oak        5.8            5

    Street      Weakest node  Room kW  Limiting hour  Limit
    Elm Street  elm                 0  noon           high voltage, 1.05045 pu, at elm (line E)
    Oak Road    oak                15  noon           overload, 100.17%, on transformer T
    Streets share equipment, so their rooms don't add up.

    With the approvals       Value  Hour   Where
    Highest voltage     1.04955 pu  noon   elm (line E)
    Lowest voltage      0.97958 pu  night  elm (line E)
    Heaviest loading        77.89%  noon   transformer T

    """

  with_study(small_study, () => {
    expect run_command("s") == CommandResult { stdout: expected }
  })
}

test "the substation's name can't break the report's first line" with scenarios {
  with_study(small_study, () => {
    clean = run_command("s").stdout
    for (path, text) in small_study.files() {
      write_file(path, text.replace("sub,", "\"a\rb\u{1b}c\","))
    }

    expect run_command("s").stdout == clean.replace("from sub,", "from a\u{fffd}b\u{fffd}c,")
  })
}

test "one hour can be shown in detail" with scenarios {
  expected = """
    With the approvals, in hour noon:
    Node  Approved kW     Voltage  Loading  Fed by
    bus             0  1.00000 pu   77.89%  transformer T
    elm            52  1.04955 pu   28.60%  line E
    oak             5  1.00498 pu    2.87%  line O

    """

  with_study(small_study, () => {
    expect run_command("s --hour noon").stdout == "{run_command("s").stdout}\n{expected}"
    expect run_command("s --hour dusk") == refusal("hours.csv: there is no hour called dusk")
  })
}

// A line reaches 1.02 pu at 20.4 kW.
test "a lower --max-voltage cuts sooner" with scenarios {
  with_study(small_study, () => {
    printed = run_command("s --max-voltage 1.02").stdout
    expect printed.contains("with voltage limits of 0.95 and 1.02 pu.\n")
    expect printed.contains("Bo           elm         60           10  noon           high voltage")
  })
}

test "a substation at exactly the highest voltage needs a slightly higher limit" with scenarios {
  with_study(small_study, () => {
    write_file("s/hours.csv", "hour,sun,source_pu,homes\nnoon,1,1,0\nnight,0,1.05,1\n")
    result = run_command("s")
    expect result.exit_code == 1
    expect result.stdout.contains("approved:\nnight  high voltage, 1.05000 pu, at ")
    expect run_command("s --max-voltage 1.05001").exit_code == 0
  })
}

test "a year that's one hour short gets the warning" with scenarios {
  count = each(8759, 8760)
  rows = List.filled_by(count, hour => "h{hour},{Int(hour == 0)},1,0\n")
  with_study(small_study, () => {
    write_file("s/hours.csv", "hour,sun,source_pu,homes\n{rows.join("")}")
    result = run_command("s")
    expect result.exit_code == 0 and result.stdout.contains("Warning:") == (count == 8759)
  })
}

test "a network that fails in the dark has no room" with scenarios {
  with_study(small_study, () => {
    result = run_command("s --min-voltage 0.98")
    expect result.exit_code == 1
    expect result.stdout.starts_with("Modeled 3 hours at 4 nodes fed from sub, with voltage ")
    expect result.stdout.contains("approved:\nnight  low voltage, 0.97958 pu, at elm (line E)\n")
    expect result.stdout.contains("Cy           oak        5.8            0  night ")
    expect result.stdout.contains("Oak Road                        0  night ")
  })
}

test "an hour that doesn't converge is reported" with scenarios {
  with_study(small_study, () => {
    write_file("s/hours.csv", "hour,sun,source_pu,homes\nnoon,1,1,0\nnight,0,1,20\n")
    result = run_command("s --hour night")
    expect result.stdout.ends_with("The chosen hour doesn't converge.\n")
    expect result.exit_code == 1
    expect result.stdout.contains("approved:\nnight  the voltages don't converge\n")
    expect result.stdout.contains("That leaves out 1 hour that didn't converge.\n")
  })
}

test "a room that reaches the search's ceiling says so" with scenarios {
  with_study(small_study, () => {
    write_file("s/hours.csv", "hour,sun,source_pu,homes\nfaint,1e-12,1,0\n")
    expect run_command("s").stdout.contains("1000000000                 none up to this size\n")
  })
}

test "bad input is refused, with no report" with scenarios {
  with_study(small_study, () => {
    expect run_command("x") == refusal(`"x/nodes.csv": no such file or folder`)
    expect run_command("s --max-voltage 0.9").exit_code == 2
    expect run_command("s --max-voltage 105").exit_code == 2
    write_applications("Ann,elm,4\nAnn,oak,4\n")
    expect run_command("s") == refusal("applications.csv:3: Ann is listed twice")
    write_file("s/loads.csv", inputs.loads_csv("ash,1,0,homes\n"))
    expect run_command("s") == refusal("loads.csv:2: ash isn't in nodes.csv")
  })
}

test "a mistake in hours.csv is explained, wherever it is" with scenarios {
  with_study(small_study, () => {
    good = "hour,sun,source_pu,homes\nnoon,1,1,0\n"
    write_file("s/hours.csv", "{good}dusk,0,1,many\n")
    expect run_command("s") == refusal("hours.csv:3: homes: must be a number from -1e9 to 1e9")
    write_file("s/hours.csv", "{good}noon,0,1,1\n")
    expect run_command("s") == refusal("hours.csv:3: noon is listed twice")
    write_file("s/hours.csv", "{good}\"two\nlines\",0,1,1\n")
    expect run_command("s") == quote_refusal("hours.csv", 3)
  })
}

test "a no-break space can't split a street, or get an application in twice" with scenarios {
  with_study(small_study, () => {
    write_applications("Ann,elm,4\nAnn\u{a0},elm,4\n")
    expect run_command("s")
      == refusal("applications.csv:3: application: starts or ends with an invisible character")
    write_file("s/nodes.csv", inputs.nodes_csv("sub,11,\nbus,1,Elm\nelm,1,Elm\u{a0}\noak,1,\n"))
    expect run_command("s")
      == refusal("nodes.csv:4: street: starts or ends with an invisible character")
  })
}

// Puts some bytes at the start or the end of any one cell below a header. Returns how a refusal of
// that line would begin.
fn spoil_cell(seed: u64, bytes: [u8]) -> Text {
  var rng = random.new(seed)
  files = small_study.files()
  (path, text) = files[rng.below(files.size)]
  var rows = text.lines().map(line => line.split(',').map(cell => copy cell.bytes))
  row = rng.between(1, rows.size - 1)
  edit cell = rows[row][rng.below(rows[0].size)]
  cell = if rng.chance(0.5) { concat([bytes, cell]) } else { concat([cell, bytes]) }
  write_file(path, rows.map(cells => cells.join(",")).join("\n"))
  "solar-room: {path.trim_prefix("s/")}:{row + 1}: "
}

const invisible = [
  " ",
  "\t",
  "\u{b}",
  "\u{c}",
  "\u{85}",
  "\u{a0}",
  "\u{2003}",
  "\u{200b}",
  "\u{200d}",
  "\u{202f}",
  "\u{2060}",
  "\u{3000}",
  "\u{feff}",
]

test "what can't be seen around a cell changes nothing, or is refused at its line" (seed: u64)
    with scenarios {
  with_study(small_study, () => {
    clean = run_command("s")
    place = spoil_cell(seed, invisible[Int(seed % u64(invisible.size))])
    result = run_command("s")
    expect result == clean or (result.exit_code == 2 and result.stderr.starts_with(place))
  })
}

test "a file in Windows-1252 is refused at the first line that shows it" with scenarios {
  with_study(small_study, () => {
    nodes = inputs.nodes_csv("sub,11,\nbus,1,\nelm,1,Ulmenstra")
    write_file("s/nodes.csv", concat([nodes, [u8(0xdf)], "e\noak,1,Eichenweg\n"]))
    expect run_command("s") == refusal("nodes.csv:4: this isn't UTF-8 text")
  })
}

test "bytes that aren't UTF-8 are refused at their line, in any file" (seed: u64) with scenarios {
  broken: [List<u8>] = [[0xe9], [0x80], [0xff, 0xfe], [0xe2, 0x82], [0xed, 0xa0, 0x80]]
  with_study(small_study, () => {
    place = spoil_cell(seed, broken[Int(seed % u64(broken.size))])
    expect run_command("s")
      == CommandResult { exit_code: 2, stderr: "{place}this isn't UTF-8 text\n" }
  })
}

fn backward_refusal(place: Str, equipment: Str, node: Str) -> CommandResult {
  refusal(
    "{place}: {equipment} can't feed {node}, which is the substation; "
      + "--substation can name another node"
  )
}

test "a first line that's written backward is refused" with scenarios {
  with_study(hamlet, () => {
    replace_in("s/lines.csv", "trunk,sub,cross", "trunk,cross,sub")
    expect run_command("s") == backward_refusal("lines.csv:2", "line trunk", "sub")
  })
}

test "a first transformer that's written backward is refused" with scenarios {
  with_study(hamlet, () => {
    replace_in("s/nodes.csv", "sub,11", "sub,33")
    replace_in("s/lines.csv", "trunk,sub,cross,6,4,200\n", "")
    replace_in("s/transformers.csv", "3.8,1\n", "3.8,1\nT0,cross,sub,1000,1,7,1\n")
    expect run_command("s") == backward_refusal("transformers.csv:3", "transformer T0", "sub")
  })
}

test "a study that lists another node first needs --substation" with scenarios {
  expected = """
    Modeled 2 hours at 5 nodes fed from sub, with voltage limits of 0.95 and 1.05 pu.
    Warning: that is less than a year, and other hours may leave less room.

    Application  Node   Asked kW  Approved kW  Limiting hour  Limit
    A-1          elm-1        12           12
    A-2          elm-2        80           56  noon           high voltage, 1.05041 pu, at elm-2 (line E2)

    Street      Weakest node  Room kW  Limiting hour  Limit
    Elm Street  elm-2               0  noon           high voltage, 1.05041 pu, at elm-2 (line E2)
    Streets share equipment, so their rooms don't add up.

    With the approvals       Value  Hour     Where
    Highest voltage     1.04991 pu  noon     elm-2 (line E2)
    Lowest voltage      1.00975 pu  evening  elm-2 (line E2)
    Heaviest loading        39.27%  noon     line E1

    """

  with_study(hamlet, () => {
    rows = "cross,11,\nelm-1,0.4,Elm Street\nelm-2,0.4,Elm Street\ngreen,0.4,\nsub,11,\n"
    write_file("s/nodes.csv", inputs.nodes_csv(rows))
    expect run_command("s") == backward_refusal("lines.csv:2", "line trunk", "cross")
    expect run_command("s --substation sub") == CommandResult { stdout: expected }
    replace_in("s/lines.csv", "trunk,sub,cross", "trunk,cross,sub")
    expect run_command("s --substation sub") == backward_refusal("lines.csv:2", "line trunk", "sub")
  })
}

test "--substation has to match a node exactly" with scenarios {
  with_study(hamlet, () => {
    expect run_command("s --substation Sub") == refusal("nodes.csv: there is no node called Sub")
  })
}

// A line or a transformer from node n{from} to node n{to}.
data Link { from: Int, to: Int, is_line: Bool }

// A tree that's fed from n0, with its links in any order.
fn any_tree(edit rng: random.Rng) -> List<Link> {
  var links = List<Link>()
  for to in 1..rng.between(2, 7) {
    links.push(Link { from: rng.below(to), to, is_line: rng.chance(0.6) })
  }

  rng.shuffle(edit links)
  links
}

// Writes a study that lists node n{first} first, and the others in any order.
fn write_tree(edit rng: random.Rng, links: [Link], first: Int) {
  var order = List.filled_by(links.size + 1, n => n)
  rng.shuffle(edit order)
  order.sort_by(n => n != first)
  var lines = "", transformers = ""
  for i, link in links {
    ends = "E{i},n{link.from},n{link.to}"
    if link.is_line { lines.add("{ends},1,0,100\n") } else { transformers.add("{ends},70,1,4,1\n") }
  }

  nodes = order.map(n => "n{n},1,\n").join("")
  tree = Folder { nodes, lines, transformers, hours: small_study.hours }
  for (path, text) in tree.files() { write_file(path, text) }
}

// What a run on a tree from `any_tree` has to do, if it was told that n{given} is the substation.
fn expect_fed_from(given: Int, links: [Link], result: CommandResult) {
  if links.find_where(link => link.to == given) is some(i) {
    (file, kind) = if links[i].is_line {
      ("lines", "line")
    } else {
      ("transformers", "transformer")
    }

    line = 2 + links[..i].count(link => link.is_line == links[i].is_line)
    expect result == backward_refusal("{file}.csv:{line}", "{kind} E{i}", "n{given}")
  } else {
    expect result.exit_code == 0 and result.stdout.contains(" fed from n{given}, ")
  }
}

test "a tree gets a report only if it's fed from its first node" (seed: u64) with scenarios {
  with_study(small_study, () => {
    var rng = random.new(seed)
    links = any_tree(edit rng)
    first = rng.between(0, links.size)
    write_tree(edit rng, links, first)
    expect_fed_from(first, links, run_command("s"))
  })
}

test "--substation takes the first node's place, however the files are read" (seed: u64)
    with scenarios {
  with_study(small_study, () => {
    var rng = random.new(seed)
    links = any_tree(edit rng)
    (first, named) = (rng.between(0, links.size), rng.between(0, links.size))
    write_tree(edit rng, links, first)

    // A blank line above the header sends the study to the plain reader.
    if rng.chance(0.5) { replace_in("s/hours.csv", "hour,", "\nhour,") }
    expect_fed_from(named, links, run_command("s --substation n{named}"))
  })
}

test "whichever links are written backward, there's no report" (seed: u64) with scenarios {
  with_study(small_study, () => {
    var rng = random.new(seed), links = any_tree(edit rng)
    surely = rng.below(links.size)
    for i, edit link in links {
      if i == surely or rng.chance(0.3) { swap(edit link.from, edit link.to) }
    }

    write_tree(edit rng, links, 0)
    result = run_command("s")
    expect result.exit_code == 2 and result.stdout == ""
  })
}

fn spelling_refusal(line: Int, street: Str, earlier: Str) -> CommandResult {
  refusal("nodes.csv:{line}: the street \"{street}\" is spelled \"{earlier}\" on an earlier line")
}

test "a street that's spelled two ways is refused" with scenarios {
  with_study(hamlet, () => {
    replace_in("s/nodes.csv", "elm-2,0.4,Elm Street", "elm-2,0.4,Elm street")
    expect run_command("s") == spelling_refusal(6, "Elm street", "Elm Street")
  })
}

test "any other difference makes another street, and other names keep their case" with scenarios {
  expected = """
    Modeled 2 hours at 5 nodes fed from sub, with voltage limits of 0.95 and 1.05 pu.
    Warning: that is less than a year, and other hours may leave less room.

    Application  Node   Asked kW  Approved kW  Limiting hour  Limit
    A-1          elm-1        12           12
    a-1          ELM-1        10           10

    Street      Weakest node  Room kW  Limiting hour  Limit
    Elm Street  elm-1              92  noon           high voltage, 1.05012 pu, at ELM-1 (line E2)
    Elm St      ELM-1              46  noon           high voltage, 1.05041 pu, at ELM-1 (line E2)
    Streets share equipment, so their rooms don't add up.

    With the approvals       Value  Hour     Where
    Highest voltage     1.02643 pu  noon     ELM-1 (line E2)
    Lowest voltage      1.00975 pu  evening  ELM-1 (line E2)
    Heaviest loading        15.40%  evening  line E1

    """

  with_study(hamlet, () => {
    replace_in("s/nodes.csv", "elm-2,0.4,Elm Street", "ELM-1,0.4,Elm St")
    replace_in("s/lines.csv", "elm-2", "ELM-1")
    replace_in("s/loads.csv", "elm-2", "ELM-1")
    replace_in("s/applications.csv", "A-2,elm-2,80", "a-1,ELM-1,10")
    expect run_command("s") == CommandResult { stdout: expected }
  })
}

// The report with `--flexible` has to be the one without it, and then `added`.
fn expect_offers(command: Str, percent: Str, added: Str) {
  before = run_command(command)
  expect before.exit_code == 0
  expect run_command("{command} --flexible {percent}")
    == CommandResult { stdout: "{before.stdout}\n{added}" }
}

test "the whole report, with offers of all that was refused" with scenarios {
  expected = """
    Modeled 7 hours at 7 nodes fed from sub, with voltage limits of 0.95 and 1.05 pu.
    Warning: that is less than a year, and other hours may leave less room.

    Application  Node    Asked kW  Approved kW  Limiting hour  Limit
    A-1          elm-1         12           12
    A-2          elm-2         70           56  12:00          high voltage, 1.05026 pu, at elm-2 (line E2)
    A-3          mill-1        20            5  12:00          high voltage, 1.05001 pu, at elm-2 (line E2)
    A-4          elm-1        7.6            0  12:00          high voltage, 1.05022 pu, at elm-2 (line E2)

    Street      Weakest node  Room kW  Limiting hour  Limit
    Elm Street  elm-2               0  12:00          high voltage, 1.05047 pu, at elm-2 (line E2)
    Mill Lane   mill-1              0  12:00          high voltage, 1.05001 pu, at elm-2 (line E2)
    Streets share equipment, so their rooms don't add up.

    With the approvals       Value  Hour   Where
    Highest voltage     1.04997 pu  12:00  elm-2 (line E2)
    Lowest voltage      0.99817 pu  20:00  mill-1 (line M1)
    Heaviest loading        39.26%  12:00  line E1

    Flexible offer  Node    Extra kW  Hours off  Lost kWh    Lost  With 1 kW more  Limiting hour  Limit
    A-2             elm-2         14          2      23.8  47.22%                  12:00          high voltage, 1.05689 pu, at elm-2 (line E2)
    A-3             mill-1        15          1      13.5  25.00%                  12:00          high voltage, 1.05060 pu, at elm-2 (line E2)
    A-4             elm-1          7          1       6.3  25.00%                  12:00          high voltage, 1.05173 pu, at elm-2 (line E2)
    Approvals come first, so a later one can shrink these offers.

    With the offers        Value  Hour   Where
    Highest voltage   1.04997 pu  12:00  elm-2 (line E2)
    Lowest voltage    0.99817 pu  20:00  mill-1 (line M1)
    Heaviest loading      39.26%  12:00  line E1

    """

  with_study(two_streets, () => {
    expect run_command("s --flexible 50") == CommandResult { stdout: expected }
  })
}

test "an offer may lose exactly what's allowed" with scenarios {
  expected = """
    Flexible offer  Node    Extra kW  Hours off  Lost kWh    Lost  With 1 kW more  Limiting hour  Limit
    A-2             elm-2          9          1       8.1  25.00%          47.22%  12:00          high voltage, 1.05443 pu, at elm-2 (line E2)
    A-3             mill-1         0          0       0.0   0.00%          47.22%
    A-4             elm-1          0          0       0.0   0.00%          47.22%
    Approvals come first, so a later one can shrink these offers.

    With the offers        Value  Hour   Where
    Highest voltage   1.04998 pu  14:00  elm-2 (line E2)
    Lowest voltage    0.99817 pu  20:00  mill-1 (line M1)
    Heaviest loading      39.26%  12:00  line E1

    """

  with_study(two_streets, () => { expect_offers("s", "25", expected) })
}

test "an offer is 0 if one kilowatt would lose too much" with scenarios {
  expected = """
    Flexible offer  Node    Extra kW  Hours off  Lost kWh   Lost  With 1 kW more  Limiting hour  Limit
    A-2             elm-2          0          0       0.0  0.00%          25.00%
    A-3             mill-1         0          0       0.0  0.00%          25.00%
    Approvals come first, so a later one can shrink these offers.

    With the offers        Value  Hour   Where
    Highest voltage   1.04997 pu  12:00  elm-2 (line E2)
    Lowest voltage    0.99817 pu  20:00  mill-1 (line M1)
    Heaviest loading      39.26%  12:00  line E1

    """

  with_study(two_streets, () => {
    write_applications("A-1,elm-1,12\nA-2,elm-2,70\nA-3,mill-1,20\n")
    expect_offers("s", "24.9", expected)
  })
}

test "an hour in detail has the offers that are on in it" with scenarios {
  expected = """
    Flexible offer  Node    Extra kW  Hours off  Lost kWh    Lost  With 1 kW more  Limiting hour  Limit
    A-1             mill-1         6          1       5.4  25.00%                  12:00          overload, 108.56%, on transformer T2
    A-2             elm-2         18          2      30.6  47.22%                  12:00          high voltage, 1.05879 pu, at elm-2 (line E2)
    A-3             elm-2          8          2      12.8  44.44%          66.67%  12:00          high voltage, 1.05388 pu, at elm-2 (line E2)
    A-4             elm-1          3          2       5.1  47.22%                  12:00          high voltage, 1.05066 pu, at elm-2 (line E2)
    Approvals come first, so a later one can shrink these offers.

    With the offers        Value  Hour   Where
    Highest voltage   1.04990 pu  12:00  elm-2 (line E2)
    Lowest voltage    0.99817 pu  20:00  mill-1 (line M1)
    Heaviest loading      98.48%  12:00  transformer T2

    With the offers, in hour 14:00:
    Node    Running kW     Voltage  Loading  Fed by
    cross            0  1.02443 pu    2.42%  line trunk
    green            0  1.02654 pu   18.12%  transformer T1
    farm             0  1.03406 pu   94.93%  transformer T2
    elm-1            1  1.03552 pu   32.68%  line E1
    mill-1          66  1.03879 pu   34.25%  line M1
    elm-2           65  1.04970 pu   34.21%  line E2

    """

  with_study(two_streets, () => {
    write_applications("A-1,mill-1,66\nA-2,elm-2,75\nA-3,elm-2,9\nA-4,elm-1,4\n")
    expect_offers("s --hour 14:00", "50", expected)
  })
}

test "an offer is off in an hour that doesn't converge with it" with scenarios {
  expected = """
    Flexible offer  Node  Extra kW  Hours off  Lost kWh    Lost  With 1 kW more  Limiting hour  Limit
    A-1             far       3521          1    1760.5  79.37%                  noon           the voltages don't converge
    Approvals come first, so a later one can shrink these offers.

    With the offers        Value  Hour     Where
    Highest voltage   1.05000 pu  noon     far (line long)
    Lowest voltage    1.01108 pu  evening  far (line long)
    Heaviest loading       0.13%  noon     line long

    """

  with_study(moor, () => { expect_offers("s", "80", expected) })
}

test "if nobody is cut, the offers have just a header" with scenarios {
  expected = """
    Flexible offer  Node  Extra kW  Hours off  Lost kWh  Lost  With 1 kW more  Limiting hour  Limit
    Approvals come first, so a later one can shrink these offers.

    With the offers        Value  Hour   Where
    Highest voltage   1.00498 pu  noon   oak (line O)
    Lowest voltage    0.97958 pu  night  elm (line E)
    Heaviest loading      29.17%  night  transformer T

    """

  with_study(small_study, () => {
    write_applications("Cy,oak,5.8\n")
    expect_offers("s", "5", expected)
  })
}

test "an offer is never off in the dark" with scenarios {
  with_study(small_study, () => {
    write_applications("Ann,elm,60\n")
    expect run_command("s --flexible 95 --hour night").stdout
      .contains("\nelm           60  0.97958 pu")
  })
}

test "a network that already fails gets no offers" with scenarios {
  command = "s --min-voltage 0.95 --max-voltage 1.01{each("", " --hour 12:00")}"
  with_study(two_streets, () => {
    before = run_command(command)
    expect before.exit_code == 1 and run_command("{command} --flexible 50") == before
  })
}

test "--flexible has to be above 0 and below 100" with scenarios {
  percent = each("0", "100", "-5", "100.5", "5%", "five", "nan", "inf", "")
  with_study(small_study, () => {
    result = run_command("s --flexible={percent}")
    expect result.exit_code == 2 and result.stdout == "" and result.stderr.contains("--flexible")
  })
}

test "--schedule lists each offer's hours off" with scenarios {
  expected = [
    "application,hour,lost_kwh",
    `"Hall ""B""","June 10, 12:00",12.600`,
    `"Hall ""B""",14:00,11.200`,
    `A-3,"June 10, 12:00",13.500`,
    `A-4,"June 10, 12:00",6.300`,
    "",
  ].join("\n")

  with_study(two_streets, () => {
    replace_in("s/hours.csv", "12:00", `"June 10, 12:00"`)
    replace_in("s/applications.csv", "A-2", `"Hall ""B"""`)
    expect run_command("s --flexible 50 --schedule") == CommandResult { stdout: expected }
    expect run_command("s --flexible 24.9 --schedule")
      == CommandResult { stdout: "application,hour,lost_kwh\n" }
  })
}

test "the schedule's names are exact, and its hours are in the order of hours.csv" with scenarios {
  name = each("=A 1", "a\tb\u{1b}c", "é;'#", "\"a,b\"", "\"a\rb\"", "\"a\"\"b\"")
  with_study(small_study, () => {
    write_file("s/hours.csv", "hour,sun,source_pu,homes\n{name},0.9,1,0\n1,0.5,1,0\n0,1,1,0\n")
    write_applications("{name},elm,60\n")
    expect run_command("s --flexible 80 --schedule").stdout
      == "application,hour,lost_kwh\n{name},{name},7.200\n{name},0,8.000\n"
  })
}

test "a network that already fails has a schedule of just the header, and says why" with scenarios {
  with_study(small_study, () => {
    expect run_command("s --min-voltage 0.98 --flexible 5 --schedule") == CommandResult {
      exit_code: 1,
      stdout: "application,hour,lost_kwh\n",
      stderr: "solar-room: there are no offers, since the network fails without any new solar: "
        + "night: low voltage, 0.97958 pu, at elm (line E)\n",
    }

    replace_in("s/hours.csv", "night", "\"at\rnight\"")
    complaint = run_command("s --min-voltage 0.98 --flexible 5 --schedule").stderr
    expect complaint.lines().size == 1 and not complaint.has('\r')
  })
}

test "--schedule needs --flexible, and can't go with --hour" with scenarios {
  with_study(small_study, () => {
    expect run_command("s --schedule") == refusal("--schedule needs --flexible (see --help)")
    expect run_command("s --flexible 5 --schedule --hour noon")
      == refusal("--schedule can't be used with --hour (see --help)")
  })
}

test "a withdrawal frees room, and changes nobody else's answer" with scenarios {
  expected = """
    Modeled 7 hours at 7 nodes fed from sub, with voltage limits of 0.95 and 1.05 pu.
    Warning: that is less than a year, and other hours may leave less room.

    Application  Node    Asked kW  Approved kW  Limiting hour  Limit
    A-1          elm-1         12            0                 withdrawn, gave back 12 kW
    A-2          elm-2         70           56  12:00          high voltage, 1.05026 pu, at elm-2 (line E2)
    A-3          mill-1        20            5  12:00          high voltage, 1.05001 pu, at elm-2 (line E2)
    A-4          elm-1        7.6            0  12:00          high voltage, 1.05022 pu, at elm-2 (line E2)

    Street      Weakest node  Room kW  Limiting hour  Limit
    Elm Street  elm-2               6  12:00          high voltage, 1.05042 pu, at elm-2 (line E2)
    Mill Lane   mill-1             55  12:00          overload, 100.17%, on transformer T2
    Streets share equipment, so their rooms don't add up.

    With the approvals       Value  Hour   Where
    Highest voltage     1.04693 pu  12:00  elm-2 (line E2)
    Lowest voltage      0.99817 pu  20:00  mill-1 (line M1)
    Heaviest loading        33.50%  12:00  line E2

    """

  with_study(two_streets, () => {
    expect run_command("s --withdrawn A-1") == CommandResult { stdout: expected }
  })
}

test "an application that was cut can withdraw, and an hour in detail leaves it out"
    with scenarios {
  expected = """
    Modeled 7 hours at 7 nodes fed from sub, with voltage limits of 0.95 and 1.05 pu.
    Warning: that is less than a year, and other hours may leave less room.

    Application  Node    Asked kW  Approved kW  Limiting hour  Limit
    A-1          elm-1         12           12
    A-2          elm-2         70            0                 withdrawn, gave back 56 kW
    A-3          mill-1        20            5  12:00          high voltage, 1.05001 pu, at elm-2 (line E2)
    A-4          elm-1        7.6            0  12:00          high voltage, 1.05022 pu, at elm-2 (line E2)

    Street      Weakest node  Room kW  Limiting hour  Limit
    Elm Street  elm-2              56  12:00          high voltage, 1.05047 pu, at elm-2 (line E2)
    Mill Lane   mill-1             55  12:00          overload, 100.34%, on transformer T2
    Streets share equipment, so their rooms don't add up.

    With the approvals       Value  Hour   Where
    Highest voltage     1.02178 pu  12:00  elm-1 (line E1)
    Lowest voltage      0.99817 pu  20:00  mill-1 (line M1)
    Heaviest loading        28.69%  20:00  transformer T2

    With the approvals, in hour 12:00:
    Node    Approved kW     Voltage  Loading  Fed by
    cross             0  1.02035 pu    0.22%  line trunk
    green             0  1.02054 pu    2.61%  transformer T1
    farm              0  1.01049 pu    3.57%  transformer T2
    elm-1            12  1.02178 pu    4.71%  line E1
    mill-1            5  1.01065 pu    1.29%  line M1
    elm-2             0  1.02122 pu    1.30%  line E2

    """

  with_study(two_streets, () => {
    expect run_command("s --withdrawn A-2 --hour 12:00") == CommandResult { stdout: expected }
  })
}

test "several can withdraw, in any order, and a name that's given twice counts once"
    with scenarios {
  expected = """
    Modeled 7 hours at 7 nodes fed from sub, with voltage limits of 0.95 and 1.05 pu.
    Warning: that is less than a year, and other hours may leave less room.

    Application  Node    Asked kW  Approved kW  Limiting hour  Limit
    A-1          elm-1         12            0                 withdrawn, gave back 12 kW
    A-2          elm-2         70           56  12:00          high voltage, 1.05026 pu, at elm-2 (line E2)
    A-3          mill-1        20            5  12:00          high voltage, 1.05001 pu, at elm-2 (line E2)
    A-4          elm-1        7.6            0                 withdrawn, gave back 0 kW

    Street      Weakest node  Room kW  Limiting hour  Limit
    Elm Street  elm-2               6  12:00          high voltage, 1.05042 pu, at elm-2 (line E2)
    Mill Lane   mill-1             55  12:00          overload, 100.17%, on transformer T2
    Streets share equipment, so their rooms don't add up.

    With the approvals       Value  Hour   Where
    Highest voltage     1.04693 pu  12:00  elm-2 (line E2)
    Lowest voltage      0.99817 pu  20:00  mill-1 (line M1)
    Heaviest loading        33.50%  12:00  line E2

    """

  with_study(two_streets, () => {
    expect run_command("s --withdrawn A-4 --withdrawn A-1 --withdrawn A-4")
      == CommandResult { stdout: expected }
  })
}

test "the offers are made on top of the approvals that remain" with scenarios {
  expected = """
    Flexible offer  Node    Extra kW  Hours off  Lost kWh    Lost  With 1 kW more  Limiting hour  Limit
    A-2             elm-2         14          1      12.6  25.00%                  12:00          high voltage, 1.05389 pu, at elm-2 (line E2)
    A-3             mill-1        15          1      12.0  22.22%                  14:00          high voltage, 1.05005 pu, at elm-2 (line E2)
    A-4             elm-1          7          1       5.6  22.22%                  14:00          high voltage, 1.05107 pu, at elm-2 (line E2)
    Approvals come first, so a later one can shrink these offers.

    With the offers        Value  Hour   Where
    Highest voltage   1.04949 pu  14:00  elm-2 (line E2)
    Lowest voltage    0.99817 pu  20:00  mill-1 (line M1)
    Heaviest loading      36.96%  14:00  line E2

    """

  with_study(two_streets, () => { expect_offers("s --withdrawn A-1", "50", expected) })
}

test "a withdrawn application has no offer, and isn't in the schedule" with scenarios {
  command = "s --withdrawn A-3 --withdrawn A-1 --flexible 50"
  with_study(two_streets, () => {
    expect run_command("{command} --schedule")
      == CommandResult { stdout: "application,hour,lost_kwh\nA-2,12:00,12.600\nA-4,14:00,5.600\n" }
    expect run_command(command).stdout.lines().count(line => line.starts_with("A-3 ")) == 1
  })
}

test "a network that already fails prints the same with a withdrawal" with scenarios {
  expected = """
    Modeled 7 hours at 7 nodes fed from sub, with voltage limits of 0.95 and 1.01 pu.
    Warning: that is less than a year, and other hours may leave less room.

    The network fails without any new solar, so nothing can be approved:
    12:00  high voltage, 1.01961 pu, at cross (line trunk)

    Application  Node    Asked kW  Approved kW  Limiting hour  Limit
    A-1          elm-1         12            0  12:00          high voltage, 1.01961 pu, at cross (line trunk)
    A-2          elm-2         70            0  12:00          high voltage, 1.01961 pu, at cross (line trunk)
    A-3          mill-1        20            0  12:00          high voltage, 1.01961 pu, at cross (line trunk)
    A-4          elm-1        7.6            0  12:00          high voltage, 1.01961 pu, at cross (line trunk)

    Street      Weakest node  Room kW  Limiting hour  Limit
    Elm Street                      0  12:00          high voltage, 1.01961 pu, at cross (line trunk)
    Mill Lane                       0  12:00          high voltage, 1.01961 pu, at cross (line trunk)
    Streets share equipment, so their rooms don't add up.

    With the approvals       Value  Hour   Where
    Highest voltage     1.01961 pu  12:00  cross (line trunk)
    Lowest voltage      0.99817 pu  20:00  mill-1 (line M1)
    Heaviest loading        28.69%  20:00  transformer T2

    """

  command = "s --min-voltage 0.95 --max-voltage 1.01"
  with_study(two_streets, () => {
    expect run_command("{command} --withdrawn A-2")
      == CommandResult { exit_code: 1, stdout: expected }
    expect run_command("{command} --withdrawn A-2 --flexible 50 --schedule")
      == run_command("{command} --flexible 50 --schedule")
  })
}

test "--withdrawn has to match an application exactly, even if the network fails" with scenarios {
  (name, limit) = (each("a-2", "A-", "A-1,A-2", "elm-1"), each("", " --max-voltage 1.01"))
  with_study(two_streets, () => {
    expect run_command("s --withdrawn A-1 --withdrawn {name}{limit}")
      == refusal("applications.csv: there is no application called {name}")
  })
}

// A-1 raises the voltage at T2, which lowers its current. A-2's 61 kW load it to 99.95% with that
// help, and only 60 kW fit without.
test "a withdrawal that would leave an approval beyond a limit gets a report, with any option"
    with scenarios {
  options = each("", " --hour 20:00", " --flexible 50", " --flexible 50 --schedule")
  with_study(two_streets, () => {
    replace_in("s/transformers.csv", "farm,50,", "farm,50.1,")
    write_applications("A-1,elm-1,60\nA-2,mill-1,70\n")
    for names in ["A-1", "A-2", "A-1 --withdrawn A-2"] {
      expect run_command("s --withdrawn {names}{options}").exit_code == 0
    }

    expect run_command("s --withdrawn A-1").stdout
      .contains(" 60  12:00          overload, 100.19%, on transformer T2, cut from 61 kW\n")
  })
}

fn volts_refusal(line: Int) -> CommandResult {
  refusal(
    "nodes.csv:{line}: kv: this column is in kilovolts, and only the substation can be above 200"
  )
}

test "volts in the kv column are refused" with scenarios {
  with_study(field_and_depot, () => {
    replace_in("s/nodes.csv", "depot,0.4", "depot,400")
    expect run_command("s") == volts_refusal(5)
  })
}

test "a substation may be above 200 kV, and a quoted cell may hold commas and quotes"
    with scenarios {
  expected = """
    Modeled 4 hours at 5 nodes fed from sub, with voltage limits of 0.95 and 1.05 pu.
    Warning: that is less than a year, and other hours may leave less room.

    Application  Node   Asked kW  Approved kW  Limiting hour  Limit
    A-1          field       800          800
    A-2          depot       400          287  12:00          overload, 100.23%, on transformer T2

    Street      Weakest node  Room kW  Limiting hour  Limit
    Field Road  field             324  12:00          overload, 100.01%, on transformer T1
    Depot Road  depot               0  12:00          overload, 100.23%, on transformer T2
    Streets share equipment, so their rooms don't add up.

    With the approvals       Value  Hour   Where
    Highest voltage     1.01283 pu  12:00  depot (transformer T2)
    Lowest voltage      0.99309 pu  20:00  depot (transformer T2)
    Heaviest loading        99.88%  12:00  transformer T2

    """

  with_study(field_and_depot, () => {
    replace_in("s/nodes.csv", "sub,11,", "sub,400,\ngrid,200,")
    replace_in("s/lines.csv", "trunk,sub,cross,4,2,200\n", "")
    replace_in(
      "s/transformers.csv",
      "T1,",
      "Grid,sub,grid,20000,0.5,10,1\nMain,grid,cross,5000,0.8,8,1\nT1,",
    )
    write_file(
      "s/applications.csv",
      "application,node,kw,note\nA-1,field,800,\"barn, 6\"\" rails\"\nA-2,depot,400,\"\"\"\"\n",
    )
    expect run_command("s") == CommandResult { stdout: expected }
  })
}

const right_kv = ["0.4", "11", "132", "199.9", "200"]
const wrong_kv = ["200.001", "230", "4e2", "11000", "1e9"]

test "any tree is refused at the first node above 200 kV, apart from its substation" (seed: u64)
    with scenarios {
  with_study(small_study, () => {
    var rng = random.new(seed)
    links = any_tree(edit rng)
    write_tree(edit rng, links, 0)

    var order = List.filled_by(links.size + 1, n => n)
    rng.shuffle(edit order)
    is_named = order[0] != 0 or rng.chance(0.5)
    levels = order.map(_ => (if rng.chance(0.3) { wrong_kv } else { right_kv })[rng.below(5)])
    rows = List.filled_by(order.size, i => "n{order[i]},{levels[i]},\n")
    write_file("s/nodes.csv", inputs.nodes_csv(rows.join("")))

    result = run_command(if is_named { "s --substation n0" } else { "s" })
    for i, kv in levels {
      if order[i] != 0 and wrong_kv.has(kv) {
        expect result == volts_refusal(i + 2)
        return
      }
    }

    // A line between two voltages is the only mistake that's left.
    kv_at = List.filled_by(order.size, n => levels[order.find(n) else panic("it's listed")])
    if links.any(link => link.is_line and kv_at[link.from] != kv_at[link.to]) {
      expect result.exit_code == 2 and result.stderr.ends_with("so they need a transformer\n")
    } else {
      expect result.exit_code == 0
    }
  })
}

fn quote_refusal(file: Str, line: Int) -> CommandResult {
  refusal("{file}:{line}: a quoted cell starts here, and runs past the end of the line")
}

test "ditto marks can't hide applications" with scenarios {
  applications = """
    application,node,kw,note
    A-1,field,100,barn
    A-2,field,100,"
    A-3,depot,200,shed
    A-4,depot,50,"
    A-5,depot,200,yard

    """

  with_study(field_and_depot, () => {
    write_file("s/applications.csv", applications)
    expect run_command("s") == quote_refusal("applications.csv", 3)
  })
}

test "ditto marks can't hide hours" with scenarios {
  hours = """
    hour,sky,sun,source_pu,works
    08:00,clear,0.3,1,0.6
    09:00,clear,0.5,1,0.6
    12:00,",0.9,1,0.3
    15:00,",0.6,1,0.5
    20:00,dark,0,0.995,1

    """

  with_study(field_and_depot, () => {
    write_file("s/hours.csv", hours)
    expect run_command("s") == quote_refusal("hours.csv", 4)
  })
}

const whole_notes = ["", "barn", `""`, `""""`, `"barn, 6"" rails"`, "\"a\rb\""]
const open_notes = [`"`, `"barn`, `"""`, `"6"" rails`, "\"two\nlines\"", "\"two\r\n\r\nlines\""]

test "in any file, quotes within a line change nothing, and others are refused where they start" (
  seed: u64,
) with scenarios {
  with_study(field_and_depot, () => {
    var rng = random.new(seed), expected = run_command("s")
    files = field_and_depot.files()
    (path, plain) = files[rng.below(files.size)]
    column = rng.between(0, plain.lines()[0].count(",") + 1)
    ending = if rng.chance(0.5) { "\n" } else { "\r\n" }
    var text = if rng.chance(0.2) { "\u{feff}" } else { "" }
    for row in plain.lines() {
      is_open = rng.chance(0.25)
      if is_open and expected.exit_code == 0 {
        expected = quote_refusal(path.trim_prefix("s/"), text.count("\n") + 1)
      }

      var cells: List<Text> = row.split(',').map(cell => "{cell}")
      cells.insert(column, (if is_open { open_notes } else { whole_notes })[rng.below(6)])
      text.add(cells.join(",") + ending.repeat(rng.between(1, 2)))
    }

    write_file(path, text)
    expect run_command("s") == expected
  })
}

test "an approval that needed the withdrawn solar is cut" with scenarios {
  expected = """
    Modeled 4 hours at 4 nodes fed from sub, with voltage limits of 0.95 and 1.05 pu.
    Warning: that is less than a year, and other hours may leave less room.

    Application  Node   Asked kW  Approved kW  Limiting hour  Limit
    A-1          field       800            0                 withdrawn, gave back 800 kW
    A-2          depot       400          289  12:00          overload, 100.23%, on transformer T2, cut from 295 kW

    Street      Weakest node  Room kW  Limiting hour  Limit
    Field Road  field            1108  12:00          high voltage, 1.05002 pu, at depot (transformer T2)
    Depot Road  depot               0  12:00          overload, 100.23%, on transformer T2
    Streets share equipment, so their rooms don't add up.

    With the approvals       Value  Hour   Where
    Highest voltage     1.01999 pu  12:00  depot (transformer T2)
    Lowest voltage      0.99224 pu  20:00  depot (transformer T2)
    Heaviest loading        99.88%  12:00  transformer T2

    """

  with_study(field_and_depot, () => {
    expect run_command("s --withdrawn A-1") == CommandResult { stdout: expected }
  })
}

test "it's cut even if later solar would make up for the loss" with scenarios {
  expected = """
    Modeled 4 hours at 4 nodes fed from sub, with voltage limits of 0.9 and 1.1 pu.
    Warning: that is less than a year, and other hours may leave less room.

    Application  Node   Asked kW  Approved kW  Limiting hour  Limit
    A-1          field       800            0                 withdrawn, gave back 800 kW
    A-2          depot       293          289  12:00          overload, 100.23%, on transformer T2, cut from 293 kW
    A-3          cross       900          900

    Street      Weakest node  Room kW  Limiting hour  Limit
    Field Road  field            1195  12:00          overload, 100.01%, on transformer T1
    Depot Road  depot               7  12:00          overload, 100.17%, on transformer T2
    Streets share equipment, so their rooms don't add up.

    With the approvals       Value  Hour   Where
    Highest voltage     1.04532 pu  12:00  depot (transformer T2)
    Lowest voltage      0.99224 pu  20:00  depot (transformer T2)
    Heaviest loading        97.46%  12:00  transformer T2

    """

  with_study(field_and_depot, () => {
    replace_in("s/applications.csv", "depot,400", "depot,293\nA-3,cross,900")
    expect run_command("s --min-voltage 0.9 --max-voltage 1.1 --withdrawn A-1")
      == CommandResult { stdout: expected }
  })
}

test "what a withdrawal cuts counts as refused, for an offer" with scenarios {
  expected = """
    Modeled 4 hours at 4 nodes fed from sub, with voltage limits of 0.95 and 1.05 pu.
    Warning: that is less than a year, and other hours may leave less room.

    Application  Node   Asked kW  Approved kW  Limiting hour  Limit
    A-1          field       800            0                 withdrawn, gave back 800 kW
    A-2          depot       293          289  12:00          overload, 100.23%, on transformer T2, cut from 293 kW

    Street      Weakest node  Room kW  Limiting hour  Limit
    Field Road  field            1108  12:00          high voltage, 1.05002 pu, at depot (transformer T2)
    Depot Road  depot               0  12:00          overload, 100.23%, on transformer T2
    Streets share equipment, so their rooms don't add up.

    With the approvals       Value  Hour   Where
    Highest voltage     1.01999 pu  12:00  depot (transformer T2)
    Lowest voltage      0.99224 pu  20:00  depot (transformer T2)
    Heaviest loading        99.88%  12:00  transformer T2

    Flexible offer  Node   Extra kW  Hours off  Lost kWh    Lost  With 1 kW more  Limiting hour  Limit
    A-2             depot         4          1       3.6  45.00%                  12:00          overload, 101.27%, on transformer T2
    Approvals come first, so a later one can shrink these offers.

    With the offers        Value  Hour   Where
    Highest voltage   1.01999 pu  12:00  depot (transformer T2)
    Lowest voltage    0.99224 pu  20:00  depot (transformer T2)
    Heaviest loading      99.88%  12:00  transformer T2

    """

  with_study(field_and_depot, () => {
    replace_in("s/applications.csv", "depot,400", "depot,293")
    expect run_command("s --withdrawn A-1 --flexible 50") == CommandResult { stdout: expected }
  })
}

// The farm's export draws reactive power through Main, which lowers the voltage on the other
// feeder.
test "a withdrawal can cut an approval for high voltage" with scenarios {
  expected = """
    Modeled 2 hours at 5 nodes fed from sub, with voltage limits of 0.95 and 1.05 pu.
    Warning: that is less than a year, and other hours may leave less room.

    Application  Node   Asked kW  Approved kW  Limiting hour  Limit
    A-1          field      5000            0                 withdrawn, gave back 5000 kW
    A-2          elm        1000          779  12:00          high voltage, 1.05001 pu, at elm (transformer T1), cut from 823 kW

    Street      Weakest node  Room kW  Limiting hour  Limit
    Elm Street  elm                 0  12:00          high voltage, 1.05001 pu, at elm (transformer T1)
    Streets share equipment, so their rooms don't add up.

    With the approvals       Value  Hour   Where
    Highest voltage     1.04999 pu  12:00  elm (transformer T1)
    Lowest voltage      1.01919 pu  20:00  elm (transformer T1)
    Heaviest loading        66.20%  12:00  transformer T1

    """

  with_study(farm_and_elm, () => {
    expect run_command("s --withdrawn A-1") == CommandResult { stdout: expected }
  })
}

test "a second withdrawal can undo the cut that the first one caused" with scenarios {
  with_study(field_and_depot, () => {
    replace_in("s/applications.csv", "A-2,depot,400", "A-2,depot,100\nA-3,depot,400")
    expect approved_for("A-3", "s") == "195"
    expect approved_for("A-3", "s --withdrawn A-1") == "189"
    expect approved_for("A-3", "s --withdrawn A-1 --withdrawn A-2") == "195"
  })
}

fn approved_for(name: Str, command: Str) -> Text {
  report = run_command(command).stdout
  row = report.lines().first_where(line => line.starts_with(name)) else panic("it has a row")
  row.words().list()[3]
}
