// Mistakes in the text of the files, and what is harmless there.
import random
import server/scenarios { CommandResult, run_command, write_file }
import /src/inputs
import /src/main {
  field_and_depot, refusal, small_study, tapped_hamlet, with_study, write_applications,
}

fn quote_refusal(file: Str, line: Int) -> CommandResult {
  refusal("{file}:{line}: a quoted cell starts here, and runs past the end of the line")
}

// Puts some bytes at the start or the end of any one cell below a header. Returns how a refusal of
// that line would begin.
fn spoil_cell(seed: u64, bytes: [u8]) -> Text {
  var rng = random.new(seed)
  files = small_study.files()
  (path, text) = files[rng.below(files.size)]
  var rows = text.lines().map(line => line.split(',').map(cell => copy cell.bytes))
  row = rng.between(1, rows.size - 1)
  edit cell = rows[row][rng.below(rows[0].size)]
  cell = if rng.chance(0.5) { concat([bytes, cell]) } else { concat([cell, bytes]) }
  write_file(path, rows.map(cells => cells.join(",")).join("\n"))
  "solar-room: {path.trim_prefix("s/")}:{row + 1}: "
}

const invisible = [
  " ",
  "\t",
  "\u{b}",
  "\u{c}",
  "\u{85}",
  "\u{a0}",
  "\u{2003}",
  "\u{200b}",
  "\u{200d}",
  "\u{202f}",
  "\u{2060}",
  "\u{3000}",
  "\u{feff}",
]

const whole_notes = ["", "barn", `""`, `""""`, `"barn, 6"" rails"`, "\"a\rb\""]
const open_notes = [`"`, `"barn`, `"""`, `"6"" rails`, "\"two\nlines\"", "\"two\r\n\r\nlines\""]

test "files may have a byte order mark, CR LF, spaces and any order of columns" with scenarios {
  expected = """
    Modeled 3 hours at 5 nodes fed from sub, with voltage limits of 0.95 and 1.05 pu.
    Warning: that is less than a year, and other hours may leave less room.

    Application  Node   Asked kW  Approved kW  Limiting hour  Limit
    A-1          elm-1       0.8            0
    A-2          elm-2        60           46  noon           high voltage, 1.05005 pu, at elm-2 (line E2)

    Street      Weakest node  Room kW  Limiting hour  Limit
    Elm Street  elm-2               0  noon           high voltage, 1.05005 pu, at elm-2 (line E2)
    Streets share equipment, so their rooms don't add up.

    With the approvals       Value  Hour     Where
    Highest voltage     1.04955 pu  noon     elm-2 (line E2)
    Lowest voltage      0.99878 pu  evening  cross (line trunk)
    Heaviest loading        34.66%  noon     line E2

    """

  with_study(tapped_hamlet, () => {
    for (path, text) in tapped_hamlet.files() {
      rows = text.lines().map(row => row.split(',').list().reversed().join(", "))
      write_file(path, "\u{feff}{rows.join("\r\n")}\r\n")
    }

    expect run_command("s") == CommandResult { stdout: expected }
  })
}

test "bad input is refused, with no report" with scenarios {
  with_study(small_study, () => {
    expect run_command("x") == refusal(`"x/nodes.csv": no such file or folder`)
    expect run_command("s --max-voltage 0.9").exit_code == 2
    expect run_command("s --max-voltage 105").exit_code == 2
    write_applications("Ann,elm,4\nAnn,oak,4\n")
    expect run_command("s") == refusal("applications.csv:3: Ann is listed twice")
    write_file("s/loads.csv", inputs.loads_csv("ash,1,0,homes\n"))
    expect run_command("s") == refusal("loads.csv:2: ash isn't in nodes.csv")
  })
}

test "a mistake in hours.csv is explained, wherever it is" with scenarios {
  with_study(small_study, () => {
    good = "hour,sun,source_pu,homes\nnoon,1,1,0\n"
    write_file("s/hours.csv", "{good}dusk,0,1,many\n")
    expect run_command("s") == refusal("hours.csv:3: homes: must be a number from -1e9 to 1e9")
    write_file("s/hours.csv", "{good}noon,0,1,1\n")
    expect run_command("s") == refusal("hours.csv:3: noon is listed twice")
    write_file("s/hours.csv", "{good}\"two\nlines\",0,1,1\n")
    expect run_command("s") == quote_refusal("hours.csv", 3)
  })
}

test "a no-break space can't split a street, or get an application in twice" with scenarios {
  with_study(small_study, () => {
    write_applications("Ann,elm,4\nAnn\u{a0},elm,4\n")
    expect run_command("s")
      == refusal("applications.csv:3: application: starts or ends with an invisible character")
    write_file("s/nodes.csv", inputs.nodes_csv("sub,11,\nbus,1,Elm\nelm,1,Elm\u{a0}\noak,1,\n"))
    expect run_command("s")
      == refusal("nodes.csv:4: street: starts or ends with an invisible character")
  })
}

test "what can't be seen around a cell changes nothing, or is refused at its line" (seed: u64)
    with scenarios {
  with_study(small_study, () => {
    clean = run_command("s")
    place = spoil_cell(seed, invisible[Int(seed % u64(invisible.size))])
    result = run_command("s")
    expect result == clean or (result.exit_code == 2 and result.stderr.starts_with(place))
  })
}

test "a file in Windows-1252 is refused at the first line that shows it" with scenarios {
  with_study(small_study, () => {
    nodes = inputs.nodes_csv("sub,11,\nbus,1,\nelm,1,Ulmenstra")
    write_file("s/nodes.csv", concat([nodes, [u8(0xdf)], "e\noak,1,Eichenweg\n"]))
    expect run_command("s") == refusal("nodes.csv:4: this isn't UTF-8 text")
  })
}

test "bytes that aren't UTF-8 are refused at their line, in any file" (seed: u64) with scenarios {
  broken: [List<u8>] = [[0xe9], [0x80], [0xff, 0xfe], [0xe2, 0x82], [0xed, 0xa0, 0x80]]
  with_study(small_study, () => {
    place = spoil_cell(seed, broken[Int(seed % u64(broken.size))])
    expect run_command("s")
      == CommandResult { exit_code: 2, stderr: "{place}this isn't UTF-8 text\n" }
  })
}

test "ditto marks can't hide applications" with scenarios {
  applications = """
    application,node,kw,note
    A-1,field,100,barn
    A-2,field,100,"
    A-3,depot,200,shed
    A-4,depot,50,"
    A-5,depot,200,yard

    """

  with_study(field_and_depot, () => {
    write_file("s/applications.csv", applications)
    expect run_command("s") == quote_refusal("applications.csv", 3)
  })
}

test "ditto marks can't hide hours" with scenarios {
  hours = """
    hour,sky,sun,source_pu,works
    08:00,clear,0.3,1,0.6
    09:00,clear,0.5,1,0.6
    12:00,",0.9,1,0.3
    15:00,",0.6,1,0.5
    20:00,dark,0,0.995,1

    """

  with_study(field_and_depot, () => {
    write_file("s/hours.csv", hours)
    expect run_command("s") == quote_refusal("hours.csv", 4)
  })
}

test "in any file, quotes within a line change nothing, and others are refused where they start" (
  seed: u64,
) with scenarios {
  with_study(field_and_depot, () => {
    var rng = random.new(seed), expected = run_command("s")
    files = field_and_depot.files()
    (path, plain) = files[rng.below(files.size)]
    column = rng.between(0, plain.lines()[0].count(",") + 1)
    ending = if rng.chance(0.5) { "\n" } else { "\r\n" }
    var text = if rng.chance(0.2) { "\u{feff}" } else { "" }
    for row in plain.lines() {
      is_open = rng.chance(0.25)
      if is_open and expected.exit_code == 0 {
        expected = quote_refusal(path.trim_prefix("s/"), text.count("\n") + 1)
      }

      var cells: List<Text> = row.split(',').map(cell => "{cell}")
      cells.insert(column, (if is_open { open_notes } else { whole_notes })[rng.below(6)])
      text.add(cells.join(",") + ending.repeat(rng.between(1, 2)))
    }

    write_file(path, text)
    expect run_command("s") == expected
  })
}
