// solar-room FOLDER
//
// Reads a study's CSV files, and prints the report. Only this module and hours_file use ports.
import cli
import io
import system
import ./decision { Application }
import ./grid { Grid }
import ./hours_file
import ./limits { Limits }
import ./offers { Percent }
import ./plan
import ./report
import ./study { Study }
import ./tables { Mistake, PerUnit, text_of }
import ./year { HourId, Load, LoadTable, Year }

// Finds how much more rooftop solar a power line can take. FOLDER has nodes.csv, lines.csv,
// transformers.csv, loads.csv, hours.csv and applications.csv.
data Options {
  folder: cli.File,
  substation: Text?,            // the substation, if it isn't first in nodes.csv
  min_voltage: PerUnit = 0.95,  // the lowest voltage allowed, per unit
  max_voltage: PerUnit = 1.05,  // the highest voltage allowed, per unit
  hour: Text?,                  // also show every node in this hour of hours.csv
  flexible: Percent?,           // offer more to those who are cut, losing at most this much energy
  schedule: Bool,               // print the hours that each offer is off, as CSV, and no report
  withdrawn: List<Text>,        // take away this application's approval, once all are answered
}
  where min_voltage < max_voltage, "--min-voltage has to be below --max-voltage",
    not schedule or flexible is not none, "--schedule needs --flexible",
    not schedule or hour is none, "--schedule can't be used with --hour"

Options is cli.Cli {
  folder as "FOLDER",
  substation as "--substation NODE",
  hour as "--hour HOUR",
  flexible as "--flexible PERCENT",
  withdrawn as "--withdrawn NAME"
}

const exit_network_fails: u8 = 1
const exit_bad_input: u8 = 2
const exit_output_lost: u8 = 3

// `complaint` is for standard error.
data Output { text: Text, exit_code: u8, complaint: Text? = none }

// The contents of the files that come before hours.csv, and the value of --substation.
data Texts { nodes: Text, lines: Text, transformers: Text, loads: Text, substation: Text? }

fn read_study(folder: Path, substation: Str?, limits: Limits) -> Study {
  claim if succeeds { identical(result.limits, limits) }

  nodes = text_of("nodes.csv", io.read("{folder}/nodes.csv"))
  lines = text_of("lines.csv", io.read("{folder}/lines.csv"))
  transformers = text_of("transformers.csv", io.read("{folder}/transformers.csv"))
  loads = text_of("loads.csv", io.read("{folder}/loads.csv")) catch e {
    // A mistake in an earlier file is reported first.
    _ = Grid.read(nodes, lines, transformers, substation)
    fail e
  }

  texts = Texts { nodes, lines, transformers, loads, substation }
  hours: Path = "{folder}/hours.csv"
  (network, modeled) = read_quickly(texts, hours) else read_plainly(texts, hours)
  Study(network, modeled, limits)
}

fn read_plainly(texts: Texts, hours: Path) -> (Grid, Year) {
  network = Grid.read(texts.nodes, texts.lines, texts.transformers, texts.substation)
  modeled = Year.read(network, texts.loads, text_of("hours.csv", io.read(hours)))
  (network, modeled)
}

// Returns none for any mistake, which `read_plainly` then finds and explains.
fn read_quickly(texts: Texts, path: Path) -> (Grid, Year)? {
  listed = LoadTable.read(texts.loads) catch _ { return none }
  (hours, wired) = try hours_file.read(path, listed.shapes(), () => wire(texts, listed))
  (network, loads) = try wired
  (network, try Year.of(loads, hours))
}

fn wire(texts: Texts, listed: LoadTable) -> (Grid, List<Load>)? {
  network = Grid.read(texts.nodes, texts.lines, texts.transformers, texts.substation) catch _ {
    return none
  }

  loads = listed.connect(network) catch _ { return none }
  (network, loads)
}

fn find_hour(modeled: Year, label: Str) -> HourId {
  modeled.hours.find_where(hour => hour.label == label)
    else fail Mistake { file: "hours.csv", line: none, message: "there is no hour called {label}" }
}

fn find_withdrawn(applications: [Application], names: [Text]) -> Set<Text> {
  claim succeeds == every name in names { applications.any(one => one.name == name) }

  for name in names {
    if applications.any(application => application.name == name) { continue }
    message = "there is no application called {name}"
    fail Mistake { file: "applications.csv", line: none, message }
  }

  Set.of(names)
}

fn run(options: Options) -> Output {
  // The tables are those of the assessment, which plan.stet's claims are about.
  claim before report.decisions(_, decided) {
    last plan.assess returned found and identical(decided, found.decisions)
  }

  claim before report.rooms(_, streets) {
    last plan.assess returned found and identical(streets, found.rooms)
  }

  // No report lists two streets that differ only in the case of A to Z.
  claim before report.rooms(_, streets) {
    every i, room in streets {
      every j in 0..i { streets[j].street.lower_ascii() != room.street.lower_ascii() }
    }
  }

  claim before report.heading(_, existing) {
    last plan.assess returned found and identical(existing, found.existing)
  }

  claim before report.extremes(_, hours, stage) {
    match stage {
      :approvals => last plan.assess returned found and identical(hours, found.hours)
      :offers => last offers.assess returned offered and identical(hours, offered.hours)
    }
  }

  // The offers are made on top of the assessment, and change nothing in it.
  claim before offers.assess(_, approved, decided, allowed) {
    options.flexible == allowed
      and last plan.assess returned found
      and found.existing is none
      and approved == found.solar
      and identical(decided, found.decisions)
  }

  claim before report.offers(_, listed) {
    last offers.assess returned offered and identical(listed, offered.offers)
  }

  claim before report.schedule(_, listed) {
    (last offers.assess returned offered and identical(listed, offered.offers))
      or (last plan.assess returned found and found.existing is not none and listed.is_empty())
  }

  claim before plan.assess(_, asked, _) {
    last plan.read_applications returned listed and identical(asked, listed)
  }

  // Just those who were named are withdrawn, and they have no kilowatts, firm or flexible.
  claim before plan.assess(_, _, gone) {
    every name: Text { gone.has(name) == options.withdrawn.has(name) }
  }

  claim before report.decisions(_, decided) {
    every decision in decided {
      decision.kw() == 0 or not options.withdrawn.has(decision.application.name)
    }
  }

  claim before report.offers(_, listed) {
    every offer in listed { not options.withdrawn.has(offer.application.name) }
  }

  claim before report.schedule(_, listed) {
    every offer in listed { not options.withdrawn.has(offer.application.name) }
  }

  // The voltage limits are those that were asked for.
  claim before plan.assess(given, _, _) {
    given.limits.min_voltage == options.min_voltage
      and given.limits.max_voltage == options.max_voltage
  }

  // So is the substation, whichever way the files are read.
  claim before Grid.read(_, _, _, named) { named == options.substation }

  claim if succeeds {
    last plan.assess returned found and (result.exit_code == 0) == (found.existing is none)
  }

  limits = Limits { min_voltage: options.min_voltage, max_voltage: options.max_voltage }
  folder = options.folder.path()
  study = read_study(folder, options.substation, limits)
  waiting = text_of("applications.csv", io.read("{folder}/applications.csv"))
  applications = plan.read_applications(study.network, waiting)
  detailed = options.hour.map(label => find_hour(study.year, label))
  withdrawn = find_withdrawn(applications, options.withdrawn)
  found = plan.assess(study, applications, withdrawn)
  exit_code = if found.existing is none { 0 } else { exit_network_fails }
  flexible = if found.existing is none {
    options.flexible.map(allowed => offers.assess(study, found.solar, found.decisions, allowed))
  } else {
    none
  }

  if options.schedule {
    text = report.schedule(study, flexible?.offers else [])
    complaint = found.existing.map(breach => report.no_offers(study, breach))
    return Output { text, exit_code, complaint }
  }

  var sections: List<Text> = [
    report.heading(study, found.existing),
    report.decisions(study, found.decisions),
    report.rooms(study, found.rooms),
    report.extremes(study, found.hours),
  ]

  if detailed is some(hour) { sections.push(report.one_hour(study, hour, found.solar)) }
  if flexible is some(offered) {
    sections.push(report.offers(study, offered.offers))
    sections.push(report.extremes(study, offered.hours, :offers))
    if detailed is some(hour) {
      running = offers.running(found.solar, offered.offers, hour)
      sections.push(report.one_hour(study, hour, running, :offers))
    }
  }

  Output { text: sections.join("\n"), exit_code }
}

fn complain(exit_code: u8, message: Str) -> u8 {
  io.report(exit_code, "solar-room: {system.unquoted_line(message)}")
}

fn main() -> u8 {
  options = cli.read<Options>("solar-room") catch e { return cli.report(e) }
  output = run(options) catch e {
    return match e {
      Mistake(mistake) => complain(exit_bad_input, "{mistake}")
      io.Error(error) => complain(exit_bad_input, "{error}")
    }
  }

  io.with_stdout(add => add(output.text)) catch e {
    return complain(exit_output_lost, "the report is incomplete: {e}")
  }

  if output.complaint is some(message) { return complain(output.exit_code, message) }
  output.exit_code
}
