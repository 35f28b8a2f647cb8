import ./inputs

fn year_of(loads: Str, hours: Str) -> Year {
  network = inputs.network("sub,0.4,\nhouse,0.4,Elm", "L1,sub,house,1,1,1")
  inputs.year(network, loads, "hour,sun,source_pu,homes,note\n{hours}")
}

test "loads share shapes, and existing solar is a negative load that follows the sun" {
  year = year_of("house,3,1,homes\nhouse,-4,0,sun\nhouse,2,0,homes", "noon,0.9,1.02,0.4,windy")
  expect year.loads.map(load => (load.kw, load.shape)) == [(3.0, 1), (-4.0, 0), (2.0, 1)]
  expect year.hours == [Hour { label: "noon", sun: 0.9, source: 1.02, levels: :full([0.4]) }]
}

fn mistake_in(loads: Str, hours: Str) -> Text {
  _ = year_of(loads, hours) catch e { return "{e}" }
  "none"
}

test mistake_in {
  "", "a,1,1,1,"                  => "none"
  "", ""                          => "hours.csv: no hour has any sun"
  "", "a,0,1,1,"                  => "hours.csv: no hour has any sun"
  "", "a,1,1,1,\na,1,1,1,"        => "hours.csv:3: a is listed twice"
  "", "a,-0.1,1,1,"               => "hours.csv:2: sun: must be from 0 to 1e9"
  "", "a,1,230,1,"                => "hours.csv:2: source_pu: must be a ratio from 0.5 to 1.5"
  "shed,1,0,homes", "a,1,1,1,"    => "loads.csv:2: shed isn't in nodes.csv"
  "house,1,0,shops", "a,1,1,1,"   => "hours.csv: there is no column called shops"
  "house,1,0,homes", "a,1,1,,"    => "hours.csv:2: homes: must be a number from -1e9 to 1e9"
  "house,1,0,homes", "a,1,1,NaN," => "hours.csv:2: homes: must be a number from -1e9 to 1e9"
}

test "every hour is in a lane, with its own values" (sunshine: List<u8>) {
  var hours = List<Hour>()
  for id, level in sunshine {
    hours.push(Hour {
      label: "",
      sun: F64(level % 3),
      source: F64(id),
      levels: :full([1.0, F64(-id)]),
    })
  }

  year = Year { loads: [], hours }
  dark = year.dark_hours()
  expect dark.all(id => hours[id].sun == 0.0)

  var seen = Set<HourId>()
  for ids in groups(year.sunny_hours()) + groups(dark) {
    block = year.block(ids)
    for lane, id in ids {
      seen.add(id)
      expect block.sun[lane] == hours[id].sun and block.source[lane] == hours[id].source
      expect block.shapes.map(row => row[lane]) == [hours[id].sun] + hours[id].levels.list()
    }
  }

  expect seen.size == hours.size
}

test "hours that were read elsewhere get the same checks across rows" {
  hour = Hour { label: "b", sun: 1.0, source: 1.0, levels: :full([]) }
  expect Year.of([], [hour, Hour { ..hour, label: each("a", "c") }]) is not none
  expect Year.of([], [hour, Hour { ..hour, label: "a" }, hour]) is none
  expect Year.of([], [hour, hour]) is none
  expect Year.of([], [Hour { ..hour, sun: 0.0 }]) is none
}

test "a span covers its hours, however their levels are kept" {
  first = Hour { label: "", sun: 0.5, source: 1.0, levels: :short([10, 30], 10.0) }
  other: Levels = each(:short([20, -5], 10.0), :short([200, -50], 100.0), :full([2.0, -0.5]))
  second = Hour { label: "", sun: 0.25, source: 1.25, levels: other }
  (least, most) = Year { loads: [], hours: [first, second] }.span(each([0, 1], [1, 0]))
  expect (least.sun, least.source, least.levels.list()) == (0.25, 1.0, [1.0, -0.5])
  expect (most.sun, most.source, most.levels.list()) == (0.5, 1.25, [2.0, 3.0])
}

test "an hour is left out just if it repeats an earlier one" (picks: List<[Bool; 6]>) {
  hours = picks.map(pick => {
    (a, b) = (i16(Int(pick[0])), i16(Int(pick[1])))
    scale = if pick[5] { 10.0 } else { 100.0 }
    kept: Levels = if pick[2] { :short([a, b], scale) } else { :full([F64(a), F64(b) + scale]) }
    Hour { label: "", sun: F64(Int(pick[3])), source: F64(Int(pick[4])), levels: kept }
  })

  ids = List<HourId>.filled_by(hours.size, id => id)
  expect Year { loads: [], hours }.without_repeats(ids).sorted()
    == ids.filter(id => picks.find(picks[id]) == id)
}

test "a repeat is found past an hour that keeps the same values another way" {
  short = Hour { label: "", sun: 0.0, source: 1.0, levels: :short([0, 0], 10.0) }
  full = Hour { ..short, levels: :full([0.0, 0.0]) }
  expect Year { loads: [], hours: [short, full, full] }.without_repeats([0, 1, 2]) == [0, 1]
}
