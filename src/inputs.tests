// Builds a test's input from the rows below the headers, so that no other test spells those out.
import ./grid { Grid }
import ./year { Year }

pub fn nodes_csv(rows: Str) -> Text { "node,kv,street\n{rows}" }

pub fn lines_csv(rows: Str) -> Text { "line,from,to,r_ohms,x_ohms,amps\n{rows}" }

pub fn transformers_csv(rows: Str) -> Text {
  "transformer,from,to,kva,r_percent,x_percent,tap\n{rows}"
}

pub fn loads_csv(rows: Str) -> Text { "node,kw,kvar,shape\n{rows}" }

pub fn applications_csv(rows: Str) -> Text { "application,node,kw\n{rows}" }

pub fn network(nodes: Str, lines: Str, transformers: Str = "", substation: Str? = none) -> Grid {
  Grid.read(nodes_csv(nodes), lines_csv(lines), transformers_csv(transformers), substation)
}

// `hours` has its own header, since that names the shapes.
pub fn year(wired: Grid, loads: Str, hours: Str) -> Year {
  Year.read(wired, loads_csv(loads), hours)
}
