// The studies and helpers for the tests in command/, which run main on a simulated machine.
import server/scenarios { CommandResult, read_file, run_command, write_file }
import ./inputs

// The rows of a study's files. Only `hours` has its header, since that names the shapes.
pub data Folder {
  nodes: Text,
  lines: Text,
  transformers: Text = "",
  loads: Text = "",
  hours: Text,
  applications: Text = "",
}

// Each file's path and contents.
pub fn Folder.files(self) -> List<(Text, Text)> {
  [
    ("s/nodes.csv", inputs.nodes_csv(@nodes)),
    ("s/lines.csv", inputs.lines_csv(@lines)),
    ("s/transformers.csv", inputs.transformers_csv(@transformers)),
    ("s/loads.csv", inputs.loads_csv(@loads)),
    ("s/hours.csv", @hours),
    ("s/applications.csv", inputs.applications_csv(@applications)),
  ]
}

// Runs the scene on a machine that has the study in its folder s.
pub fn with_study(study: Folder, scene: fn()) {
  texts = study.files()
  files = texts.map(((path, text)) => (path[..], text.bytes))
  scenarios.run(main, autostart: false, files: files, scene)
}

pub fn write_applications(rows: Str) {
  write_file("s/applications.csv", inputs.applications_csv(rows))
}

pub fn replace_in(path: Str, before: Str, after: Str) {
  text = read_file(path) else panic("the study has this file")
  expect text.contains(before)
  write_file(path, text.replace(before, after))
}

pub fn refusal(message: Str) -> CommandResult {
  CommandResult { exit_code: 2, stderr: "solar-room: {message}\n" }
}

// The report with `--flexible` has to be the one without it, and then `added`.
pub fn expect_offers(command: Str, percent: Str, added: Str) {
  before = run_command(command)
  expect before.exit_code == 0
  expect run_command("{command} --flexible {percent}")
    == CommandResult { stdout: "{before.stdout}\n{added}" }
}

// Each line is 1 ohm at 1 kV, so P kW of export raises the end of one to V * (V - 1) = P / 1000.
// That is 1.05 pu at 52.5 kW. The transformer has no impedance, and carries 70 kW.
pub const small_study = Folder {
  nodes: "sub,11,\nbus,1,\nelm,1,Elm Street\noak,1,Oak Road\n",
  lines: "E,bus,elm,1,0,100\nO,bus,oak,1,0,100\n",
  transformers: "T,sub,bus,70,0,0,1\n",
  loads: "elm,20,0,homes\n",
  hours: "hour,sun,source_pu,homes\ndawn,0.1,1,0.5\nnoon,1,1,0\nnight,0,1,1\n",
  applications: "Ann,elm,10\nBo,elm,60\nCy,oak,5.8\n",
}

// A trunk feeds a transformer, and then the two nodes of Elm Street.
pub const hamlet = Folder {
  nodes: "sub,11,\ncross,11,\ngreen,0.4,\nelm-1,0.4,Elm Street\nelm-2,0.4,Elm Street\n",
  lines: """
    trunk,sub,cross,6,4,200
    E1,green,elm-1,0.032,0.008,200
    E2,elm-1,elm-2,0.048,0.012,200

    """,
  transformers: "T1,cross,green,250,1.3,3.8,1\n",
  loads: "elm-1,12,3,homes\nelm-2,9,2,homes\n",
  hours: "hour,sun,source_pu,homes\nnoon,0.9,1.02,0.2\nevening,0,1.02,1\n",
  applications: "A-1,elm-1,12\nA-2,elm-2,80\n",
}

// The hamlet has a raised tap and some existing solar, and A-1 asks for less than a kilowatt.
pub const tapped_hamlet = Folder {
  ..hamlet,
  transformers: "T1,cross,green,250,1.3,3.8,1.0125\n",
  loads: hamlet.loads + "elm-2,-14,0,sun\n",
  hours: "hour,sun,source_pu,homes\nmorning,0.6,1.01,0.1\nnoon,0.9,1.01,0.4\nevening,0,1,1\n",
  applications: "A-1,elm-1,0.8\nA-2,elm-2,60\n",
}

// The hamlet shares its trunk with Mill Lane, and elm-2 reaches its limit at noon.
pub const two_streets = Folder {
  nodes: hamlet.nodes + "farm,0.4,\nmill-1,0.4,Mill Lane\n",
  lines: hamlet.lines + "M1,farm,mill-1,0.016,0.004,200\n",
  transformers: hamlet.transformers + "T2,cross,farm,50,2.2,3.3,0.99\n",
  loads: hamlet.loads + "mill-1,14,3,homes\n",
  hours: """
    hour,sun,source_pu,homes
    08:00,0.3,1.02,0.5
    10:00,0.7,1.02,0.3
    12:00,0.9,1.02,0.2
    14:00,0.8,1.02,0.25
    16:00,0.6,1.02,0.4
    17:00,0.3,1.02,0.6
    20:00,0,1.02,1

    """,
  applications: "A-1,elm-1,12\nA-2,elm-2,70\nA-3,mill-1,20\nA-4,elm-1,7.6\n",
}

// A trunk feeds a large transformer at the field, and a small one at the depot.
pub const field_and_depot = Folder {
  nodes: "sub,11,\ncross,11,\nfield,0.4,Field Road\ndepot,0.4,Depot Road\n",
  lines: "trunk,sub,cross,4,2,200\n",
  transformers: "T1,cross,field,1000,1,5,1\nT2,cross,depot,250,1.3,3.8,1\n",
  loads: "depot,18,5,works\nfield,10,2,works\n",
  hours: """
    hour,sun,source_pu,works
    09:00,0.5,1,0.6
    12:00,0.9,1,0.3
    15:00,0.6,1,0.5
    20:00,0,0.995,1

    """,
  applications: "A-1,field,800\nA-2,depot,400\n",
}

// One long and very reactive line.
pub const moor = Folder {
  nodes: "sub,11,\nfar,11,Moor Road\n",
  lines: "long,sub,far,20,60,9000\n",
  loads: "far,30,8,homes\n",
  hours: """
    hour,sun,source_pu,homes
    dawn,0.02,1.02,0.5
    morning,0.05,1.02,0.4
    forenoon,0.06,1.02,0.3
    noon,0.5,1.02,0.2
    evening,0,1.02,1

    """,
  applications: "A-1,far,4000\n",
}

// Two feeders share a reactive transformer. One has a solar farm, and the other has Elm Street.
pub const farm_and_elm = Folder {
  nodes: "sub,110,\nbus,20,\nfield,20,\npole,20,\nelm,0.4,Elm Street\n",
  lines: "L1,bus,field,1,1,400\nL2,bus,pole,3,3,400\n",
  transformers: "Main,sub,bus,10000,0.5,14,1\nT1,pole,elm,1000,1.6,4,1\n",
  loads: "elm,20,5,works\nfield,10,2,works\n",
  hours: "hour,sun,source_pu,works\n12:00,0.9,1.035,0.3\n20:00,0,1.02,1\n",
  applications: "A-1,field,5000\nA-2,elm,1000\n",
}

// The same, where the farm is cut for voltage. Solar on Elm Street first raises the farm's voltage,
// and then lowers it.
pub const cut_farm_and_elm = Folder {
  ..farm_and_elm,
  lines: "L1,bus,field,3,3,400\nL2,bus,pole,3,3,400\n",
  transformers: "Main,sub,bus,10000,0.5,8,1\nT1,pole,elm,315,1.2,3.5,1\n",
  loads: "elm,4,1,homes\n",
  hours: "hour,sun,source_pu,homes\n09:00,0.5,1.015,0.5\n12:00,0.9,1.015,0.2\n20:00,0,1.01,1\n",
  applications: "Farm,field,10000\nA-1,elm,50\n",
}
