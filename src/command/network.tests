// Networks that are refused, for their substation, their voltages or the names of their streets.
import random
import server/scenarios { CommandResult, run_command, write_file }
import /src/inputs
import /src/main { Folder, field_and_depot, hamlet, refusal, replace_in, small_study, with_study }

fn backward_refusal(place: Str, equipment: Str, node: Str) -> CommandResult {
  refusal(
    "{place}: {equipment} can't feed {node}, which is the substation; "
      + "--substation can name another node"
  )
}

fn volts_refusal(line: Int) -> CommandResult {
  refusal(
    "nodes.csv:{line}: kv: this column is in kilovolts, and only the substation can be above 200"
  )
}

fn spelling_refusal(line: Int, street: Str, earlier: Str) -> CommandResult {
  refusal("nodes.csv:{line}: the street \"{street}\" is spelled \"{earlier}\" on an earlier line")
}

// A line or a transformer from node n{from} to node n{to}.
data Link { from: Int, to: Int, is_line: Bool }

// A tree that's fed from n0, with its links in any order.
fn any_tree(edit rng: random.Rng) -> List<Link> {
  var links = List<Link>()
  for to in 1..rng.between(2, 7) {
    links.push(Link { from: rng.below(to), to, is_line: rng.chance(0.6) })
  }

  rng.shuffle(edit links)
  links
}

// Writes a study that lists node n{first} first, and the others in any order.
fn write_tree(edit rng: random.Rng, links: [Link], first: Int) {
  var order = List.filled_by(links.size + 1, n => n)
  rng.shuffle(edit order)
  order.sort_by(n => n != first)
  var lines = "", transformers = ""
  for i, link in links {
    ends = "E{i},n{link.from},n{link.to}"
    if link.is_line { lines.add("{ends},1,0,100\n") } else { transformers.add("{ends},70,1,4,1\n") }
  }

  nodes = order.map(n => "n{n},1,\n").join("")
  tree = Folder { nodes, lines, transformers, hours: small_study.hours }
  for (path, text) in tree.files() { write_file(path, text) }
}

// What a run on a tree from `any_tree` has to do, if it was told that n{given} is the substation.
fn expect_fed_from(given: Int, links: [Link], result: CommandResult) {
  if links.find_where(link => link.to == given) is some(i) {
    (file, kind) = if links[i].is_line {
      ("lines", "line")
    } else {
      ("transformers", "transformer")
    }

    line = 2 + links[..i].count(link => link.is_line == links[i].is_line)
    expect result == backward_refusal("{file}.csv:{line}", "{kind} E{i}", "n{given}")
  } else {
    expect result.exit_code == 0 and result.stdout.contains(" fed from n{given}, ")
  }
}

const right_kv = ["0.4", "11", "132", "199.9", "200"]
const wrong_kv = ["200.001", "230", "4e2", "11000", "1e9"]

test "a first line that's written backward is refused" with scenarios {
  with_study(hamlet, () => {
    replace_in("s/lines.csv", "trunk,sub,cross", "trunk,cross,sub")
    expect run_command("s") == backward_refusal("lines.csv:2", "line trunk", "sub")
  })
}

test "a first transformer that's written backward is refused" with scenarios {
  with_study(hamlet, () => {
    replace_in("s/nodes.csv", "sub,11", "sub,33")
    replace_in("s/lines.csv", "trunk,sub,cross,6,4,200\n", "")
    replace_in("s/transformers.csv", "3.8,1\n", "3.8,1\nT0,cross,sub,1000,1,7,1\n")
    expect run_command("s") == backward_refusal("transformers.csv:3", "transformer T0", "sub")
  })
}

test "a study that lists another node first needs --substation" with scenarios {
  expected = """
    Modeled 2 hours at 5 nodes fed from sub, with voltage limits of 0.95 and 1.05 pu.
    Warning: that is less than a year, and other hours may leave less room.

    Application  Node   Asked kW  Approved kW  Limiting hour  Limit
    A-1          elm-1        12           12
    A-2          elm-2        80           56  noon           high voltage, 1.05041 pu, at elm-2 (line E2)

    Street      Weakest node  Room kW  Limiting hour  Limit
    Elm Street  elm-2               0  noon           high voltage, 1.05041 pu, at elm-2 (line E2)
    Streets share equipment, so their rooms don't add up.

    With the approvals       Value  Hour     Where
    Highest voltage     1.04991 pu  noon     elm-2 (line E2)
    Lowest voltage      1.00975 pu  evening  elm-2 (line E2)
    Heaviest loading        39.27%  noon     line E1

    """

  with_study(hamlet, () => {
    rows = "cross,11,\nelm-1,0.4,Elm Street\nelm-2,0.4,Elm Street\ngreen,0.4,\nsub,11,\n"
    write_file("s/nodes.csv", inputs.nodes_csv(rows))
    expect run_command("s") == backward_refusal("lines.csv:2", "line trunk", "cross")
    expect run_command("s --substation sub") == CommandResult { stdout: expected }
    replace_in("s/lines.csv", "trunk,sub,cross", "trunk,cross,sub")
    expect run_command("s --substation sub") == backward_refusal("lines.csv:2", "line trunk", "sub")
  })
}

test "--substation has to match a node exactly" with scenarios {
  with_study(hamlet, () => {
    expect run_command("s --substation Sub") == refusal("nodes.csv: there is no node called Sub")
  })
}

test "a tree gets a report only if it's fed from its first node" (seed: u64) with scenarios {
  with_study(small_study, () => {
    var rng = random.new(seed)
    links = any_tree(edit rng)
    first = rng.between(0, links.size)
    write_tree(edit rng, links, first)
    expect_fed_from(first, links, run_command("s"))
  })
}

test "--substation takes the first node's place, however the files are read" (seed: u64)
    with scenarios {
  with_study(small_study, () => {
    var rng = random.new(seed)
    links = any_tree(edit rng)
    (first, named) = (rng.between(0, links.size), rng.between(0, links.size))
    write_tree(edit rng, links, first)

    // A blank line above the header sends the study to the plain reader.
    if rng.chance(0.5) { replace_in("s/hours.csv", "hour,", "\nhour,") }
    expect_fed_from(named, links, run_command("s --substation n{named}"))
  })
}

test "whichever links are written backward, there's no report" (seed: u64) with scenarios {
  with_study(small_study, () => {
    var rng = random.new(seed), links = any_tree(edit rng)
    surely = rng.below(links.size)
    for i, edit link in links {
      if i == surely or rng.chance(0.3) { swap(edit link.from, edit link.to) }
    }

    write_tree(edit rng, links, 0)
    result = run_command("s")
    expect result.exit_code == 2 and result.stdout == ""
  })
}

test "volts in the kv column are refused" with scenarios {
  with_study(field_and_depot, () => {
    replace_in("s/nodes.csv", "depot,0.4", "depot,400")
    expect run_command("s") == volts_refusal(5)
  })
}

test "a substation may be above 200 kV, and a quoted cell may hold commas and quotes"
    with scenarios {
  expected = """
    Modeled 4 hours at 5 nodes fed from sub, with voltage limits of 0.95 and 1.05 pu.
    Warning: that is less than a year, and other hours may leave less room.

    Application  Node   Asked kW  Approved kW  Limiting hour  Limit
    A-1          field       800          800
    A-2          depot       400          287  12:00          overload, 100.23%, on transformer T2

    Street      Weakest node  Room kW  Limiting hour  Limit
    Field Road  field             324  12:00          overload, 100.01%, on transformer T1
    Depot Road  depot               0  12:00          overload, 100.23%, on transformer T2
    Streets share equipment, so their rooms don't add up.

    With the approvals       Value  Hour   Where
    Highest voltage     1.01283 pu  12:00  depot (transformer T2)
    Lowest voltage      0.99309 pu  20:00  depot (transformer T2)
    Heaviest loading        99.88%  12:00  transformer T2

    """

  with_study(field_and_depot, () => {
    replace_in("s/nodes.csv", "sub,11,", "sub,400,\ngrid,200,")
    replace_in("s/lines.csv", "trunk,sub,cross,4,2,200\n", "")
    replace_in(
      "s/transformers.csv",
      "T1,",
      "Grid,sub,grid,20000,0.5,10,1\nMain,grid,cross,5000,0.8,8,1\nT1,",
    )
    write_file(
      "s/applications.csv",
      "application,node,kw,note\nA-1,field,800,\"barn, 6\"\" rails\"\nA-2,depot,400,\"\"\"\"\n",
    )
    expect run_command("s") == CommandResult { stdout: expected }
  })
}

test "any tree is refused at the first node above 200 kV, apart from its substation" (seed: u64)
    with scenarios {
  with_study(small_study, () => {
    var rng = random.new(seed)
    links = any_tree(edit rng)
    write_tree(edit rng, links, 0)

    var order = List.filled_by(links.size + 1, n => n)
    rng.shuffle(edit order)
    is_named = order[0] != 0 or rng.chance(0.5)
    levels = order.map(_ => (if rng.chance(0.3) { wrong_kv } else { right_kv })[rng.below(5)])
    rows = List.filled_by(order.size, i => "n{order[i]},{levels[i]},\n")
    write_file("s/nodes.csv", inputs.nodes_csv(rows.join("")))

    result = run_command(if is_named { "s --substation n0" } else { "s" })
    for i, kv in levels {
      if order[i] != 0 and wrong_kv.has(kv) {
        expect result == volts_refusal(i + 2)
        return
      }
    }

    // A line between two voltages is the only mistake that's left.
    kv_at = List.filled_by(order.size, n => levels[order.find(n) else panic("it's listed")])
    if links.any(link => link.is_line and kv_at[link.from] != kv_at[link.to]) {
      expect result.exit_code == 2 and result.stderr.ends_with("so they need a transformer\n")
    } else {
      expect result.exit_code == 0
    }
  })
}

test "a street that's spelled two ways is refused" with scenarios {
  with_study(hamlet, () => {
    replace_in("s/nodes.csv", "elm-2,0.4,Elm Street", "elm-2,0.4,Elm street")
    expect run_command("s") == spelling_refusal(6, "Elm street", "Elm Street")
  })
}

test "any other difference makes another street, and other names keep their case" with scenarios {
  expected = """
    Modeled 2 hours at 5 nodes fed from sub, with voltage limits of 0.95 and 1.05 pu.
    Warning: that is less than a year, and other hours may leave less room.

    Application  Node   Asked kW  Approved kW  Limiting hour  Limit
    A-1          elm-1        12           12
    a-1          ELM-1        10           10

    Street      Weakest node  Room kW  Limiting hour  Limit
    Elm Street  elm-1              92  noon           high voltage, 1.05012 pu, at ELM-1 (line E2)
    Elm St      ELM-1              46  noon           high voltage, 1.05041 pu, at ELM-1 (line E2)
    Streets share equipment, so their rooms don't add up.

    With the approvals       Value  Hour     Where
    Highest voltage     1.02643 pu  noon     ELM-1 (line E2)
    Lowest voltage      1.00975 pu  evening  ELM-1 (line E2)
    Heaviest loading        15.40%  evening  line E1

    """

  with_study(hamlet, () => {
    replace_in("s/nodes.csv", "elm-2,0.4,Elm Street", "ELM-1,0.4,Elm St")
    replace_in("s/lines.csv", "elm-2", "ELM-1")
    replace_in("s/loads.csv", "elm-2", "ELM-1")
    replace_in("s/applications.csv", "A-2,elm-2,80", "a-1,ELM-1,10")
    expect run_command("s") == CommandResult { stdout: expected }
  })
}
