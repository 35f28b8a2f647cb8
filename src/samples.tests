// Studies and applications that several modules' tests use.
import ./decision { Application }
import ./grid { Grid, NodeId }
import ./inputs
import ./limits { Limits }
import ./model { Sample }
import ./plan
import ./roofs { Roof }
import ./study { Study }
import ./year { Year }

const usual = Limits { min_voltage: 0.95, max_voltage: 1.05 }

pub fn study_of(sample: Sample) -> Study {
  network = Grid.read(sample.nodes_csv(), sample.lines_csv(), sample.transformers_csv(), "n0")
  Study(network, Year.read(network, sample.loads_csv(), sample.hours_csv()), usual)
}

// One 1 kV line, given as "r_ohms,x_ohms,amps", to node 1. Each row of `hours` is
// "hour,sun,source_pu,kw", where kw is the load at that node.
pub fn one_line(line: Str, hours: Str) -> Study {
  network = inputs.network("sub,1,\nend,1,Elm", "L,sub,end,{line}")
  year = inputs.year(network, "end,1,0,kw", "hour,sun,source_pu,kw\n{hours}")
  Study(network, year, usual)
}

pub fn node_called(study: Study, name: Str) -> NodeId {
  study.network.nodes.find_where(node => node.name == name) else panic("it's listed")
}

// Reads an application for each roof. It asks for half a kilowatt more, which can't be approved,
// unless no file may hold such a number.
pub fn applications(study: Study, requests: [Roof]) -> List<Application> {
  var rows = ""
  for i, roof in requests {
    rows.add("a{i},{study.network.nodes[roof.node].name},{min(F64(roof.kw) + 0.5, 1e9)}\n")
  }

  listed = plan.read_applications(study.network, inputs.applications_csv(rows))
  expect listed.map(asked => Roof { node: asked.node, kw: asked.kw }) == requests
  listed
}
