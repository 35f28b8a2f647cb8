// Studies that several modules' tests use.
import ./grid { Grid }
import ./inputs
import ./limits { Limits }
import ./model { Sample }
import ./study { Study }
import ./year { Year }

const usual = Limits { min_voltage: 0.95, max_voltage: 1.05 }

pub fn study_of(sample: Sample) -> Study {
  network = Grid.read(sample.nodes_csv(), sample.lines_csv(), sample.transformers_csv(), "n0")
  Study(network, Year.read(network, sample.loads_csv(), sample.hours_csv()), usual)
}

// One 1 kV line, given as "r_ohms,x_ohms,amps", to node 1. Each row of `hours` is
// "hour,sun,source_pu,kw", where kw is the load at that node.
pub fn one_line(line: Str, hours: Str) -> Study {
  network = inputs.network("sub,1,\nend,1,Elm", "L,sub,end,{line}")
  year = inputs.year(network, "end,1,0,kw", "hour,sun,source_pu,kw\n{hours}")
  Study(network, year, usual)
}
