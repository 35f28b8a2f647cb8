data Cable { name: Name, amps: Positive }
Cable is csv.Csv

fn mistake_in(text: Str) -> Text {
  _ = records<Cable>("cables.csv", text) catch e { return "{e}" }
  "none"
}

test "columns are found by name, and spaces around cells are dropped" {
  expect records<Cable>("cables.csv", "note, amps, name\r\nold, 95.5, a\r\n")
    == [(Place { file: "cables.csv", line: 2 }, Cable { name: "a", amps: 95.5 })]
}

test mistake_in {
  "name,amps\n"           => "none"
  ""                      => "cables.csv: there is no column called name"
  "name\n"                => "cables.csv: there is no column called amps"
  "name,amps\na,1\nb,0\n" => "cables.csv:3: amps: must be from 1e-9 to 1e9"
  "name,amps\n ,1\n"      => "cables.csv:2: name: can't be blank"
  "name,amps\n6\",1\n"    => "cables.csv:2: an unquoted cell contains a quote"
  "name,amps\na\n"        => "cables.csv:2: a row has a different number of cells than the header"
}

test "a cell that isn't a finite number is refused" {
  cell = each("", "many", "NaN", "inf", "1e999")
  expect mistake_in("name,amps\na,{cell}\n").starts_with("cables.csv:2: amps: ")
}
