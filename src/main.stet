// solar-room FOLDER
//
// Reads a study's CSV files, and prints the report. Only this module and hours_file use ports.
import cli
import io
import system
import ./decision { Application }
import ./grid { Grid }
import ./hours_file
import ./limits { Limits }
import ./offers { Offer, Offered, Percent }
import ./plan { Assessment }
import ./report
import ./study { Breach, Study }
import ./tables { Mistake, PerUnit, text_of }
import ./year { HourId, Load, LoadTable, Year }

// Finds how much more rooftop solar a power line can take. FOLDER has nodes.csv, lines.csv,
// transformers.csv, loads.csv, hours.csv and applications.csv.
data Options {
  folder: cli.File,
  substation: Text?,            // the substation, if it isn't first in nodes.csv
  min_voltage: PerUnit = 0.95,  // the lowest voltage allowed, per unit
  max_voltage: PerUnit = 1.05,  // the highest voltage allowed, per unit
  hour: Text?,                  // also show every node in this hour of hours.csv
  flexible: Percent?,           // offer more to those who are cut, losing at most this much energy
  schedule: Bool,               // print the hours that each offer is off, as CSV, and no report
  withdrawn: List<Text>,        // take away this application's approval, once all are answered
}
  where min_voltage < max_voltage, "--min-voltage has to be below --max-voltage",
    not schedule or flexible is not none, "--schedule needs --flexible",
    not schedule or hour is none, "--schedule can't be used with --hour"

Options is cli.Cli {
  folder as "FOLDER",
  substation as "--substation NODE",
  hour as "--hour HOUR",
  flexible as "--flexible PERCENT",
  withdrawn as "--withdrawn NAME"
}

const exit_network_fails: u8 = 1
const exit_bad_input: u8 = 2
const exit_output_lost: u8 = 3

// `complaint` is for standard error.
data Output { text: Text, exit_code: u8, complaint: Text? = none }

// The contents of the files that come before hours.csv, and the value of --substation.
data Texts { nodes: Text, lines: Text, transformers: Text, loads: Text, substation: Text? }

fn read_study(folder: Path, substation: Str?, limits: Limits) -> Study {
  claim if succeeds { identical(result.limits, limits) }

  nodes = text_of("nodes.csv", io.read("{folder}/nodes.csv"))
  lines = text_of("lines.csv", io.read("{folder}/lines.csv"))
  transformers = text_of("transformers.csv", io.read("{folder}/transformers.csv"))
  loads = text_of("loads.csv", io.read("{folder}/loads.csv")) catch e {
    // A mistake in an earlier file is reported first.
    _ = Grid.read(nodes, lines, transformers, substation)
    fail e
  }

  texts = Texts { nodes, lines, transformers, loads, substation }
  hours: Path = "{folder}/hours.csv"
  (network, modeled) = read_quickly(texts, hours) else read_plainly(texts, hours)
  Study(network, modeled, limits)
}

fn read_plainly(texts: Texts, hours: Path) -> (Grid, Year) {
  network = Grid.read(texts.nodes, texts.lines, texts.transformers, texts.substation)
  modeled = Year.read(network, texts.loads, text_of("hours.csv", io.read(hours)))
  (network, modeled)
}

// Returns none for any mistake, which `read_plainly` then finds and explains.
fn read_quickly(texts: Texts, path: Path) -> (Grid, Year)? {
  listed = LoadTable.read(texts.loads) catch _ { return none }
  (hours, wired) = try hours_file.read(path, listed.shapes(), () => wire(texts, listed))
  (network, loads) = try wired
  (network, try Year.of(loads, hours))
}

fn wire(texts: Texts, listed: LoadTable) -> (Grid, List<Load>)? {
  network = Grid.read(texts.nodes, texts.lines, texts.transformers, texts.substation) catch _ {
    return none
  }

  loads = listed.connect(network) catch _ { return none }
  (network, loads)
}

fn find_hour(modeled: Year, label: Str) -> HourId {
  modeled.hours.find_where(hour => hour.label == label)
    else fail Mistake { file: "hours.csv", line: none, message: "there is no hour called {label}" }
}

fn find_withdrawn(applications: [Application], names: [Text]) -> Set<Text> {
  claim succeeds == every name in names { applications.any(one => one.name == name) }

  for name in names {
    if applications.any(application => application.name == name) { continue }
    message = "there is no application called {name}"
    fail Mistake { file: "applications.csv", line: none, message }
  }

  Set.of(names)
}

// All that the files and the options give. `detailed` is the hour of --hour.
data Input {
  study: Study,
  applications: List<Application>,
  withdrawn: Set<Text>,
  detailed: HourId?,
}

fn read_input(options: Options) -> Input {
  limits = Limits { min_voltage: options.min_voltage, max_voltage: options.max_voltage }
  folder = options.folder.path()
  study = read_study(folder, options.substation, limits)
  waiting = text_of("applications.csv", io.read("{folder}/applications.csv"))
  applications = plan.read_applications(study.network, waiting)
  detailed = options.hour.map(label => find_hour(study.year, label))
  withdrawn = find_withdrawn(applications, options.withdrawn)
  Input { study, applications, withdrawn, detailed }
}

fn run(options: Options) -> Output {
  // The substation is the one that was asked for, whichever way the files are read.
  claim before Grid.read(_, _, _, named) { named == options.substation }

  // So are the voltage limits, the applications and the withdrawals.
  claim before plan.assess(given, asked, gone) {
    given.limits.min_voltage == options.min_voltage
      and given.limits.max_voltage == options.max_voltage
      and (every name: Text { gone.has(name) == options.withdrawn.has(name) })
      and last plan.read_applications returned listed
      and identical(asked, listed)
  }

  // The offers are made on top of the assessment, and change nothing in it.
  claim before offers.assess(_, approved, decided, allowed) {
    options.flexible == allowed
      and last plan.assess returned found
      and found.existing is none
      and approved == found.solar
      and identical(decided, found.decisions)
  }

  claim if succeeds {
    last plan.assess returned found and (result.exit_code == 0) == (found.existing is none)
  }

  input = read_input(options)
  found = plan.assess(input.study, input.applications, input.withdrawn)
  if found.existing is some(breach) {
    return failing_output(input, found, breach, options.schedule)
  }

  flexible = options.flexible.map(allowed => {
    offers.assess(input.study, found.solar, found.decisions, allowed)
  })

  text = if options.schedule {
    report.schedule(input.study, flexible?.offers else [])
  } else {
    whole_report(input, found, flexible)
  }

  Output { text, exit_code: 0 }
}

// A network that already fails gets no offers. A schedule has no place to say why.
fn failing_output(input: Input, found: Assessment, breach: Breach, is_schedule: Bool) -> Output {
  exit_code = exit_network_fails
  if not is_schedule {
    return Output { text: whole_report(input, found, none), exit_code }
  }

  complaint = report.no_offers(input.study, breach)
  Output { text: report.schedule(input.study, []), exit_code, complaint }
}

fn whole_report(input: Input, found: Assessment, flexible: Offered?) -> Text {
  study = input.study
  var sections: List<Text> = [
    report.heading(study, found.existing),
    report.decisions(study, found.decisions),
    report.rooms(study, found.rooms),
    report.extremes(study, found.hours),
  ]

  if input.detailed is some(hour) { sections.push(report.one_hour(study, hour, found.solar)) }
  if flexible is some(offered) {
    sections.push(report.offers(study, offered.offers))
    sections.push(report.extremes(study, offered.hours, :offers))
    if input.detailed is some(hour) {
      running = offers.running(found.solar, offered.offers, hour)
      sections.push(report.one_hour(study, hour, running, :offers))
    }
  }

  sections.join("\n")
}

fn complain(exit_code: u8, message: Str) -> u8 {
  io.report(exit_code, "solar-room: {system.unquoted_line(message)}")
}

fn main() -> u8 {
  options = cli.read<Options>("solar-room") catch e { return cli.report(e) }
  output = run(options) catch e {
    return match e {
      Mistake(mistake) => complain(exit_bad_input, "{mistake}")
      io.Error(error) => complain(exit_bad_input, "{error}")
    }
  }

  io.with_stdout(add => add(output.text)) catch e {
    return complain(exit_output_lost, "the report is incomplete: {e}")
  }

  if output.complaint is some(message) { return complain(output.exit_code, message) }
  output.exit_code
}

// The rules below hold for the whole program, and there's one for each table. It shows what the
// assessment or the offers found, which the claims in plan.stet and offers.stet are about.

claim before report.heading(_, existing) {
  last plan.assess returned found and identical(existing, found.existing)
}

// Those who withdrew have no kilowatts.
claim before report.decisions(_, decided) {
  last plan.assess(_, _, gone) returned found
    and identical(decided, found.decisions)
    and every decision in decided {
      decision.kw() == 0 or not gone.has(decision.application.name)
    }
}

// No two streets differ only in the case of A to Z.
claim before report.rooms(_, streets) {
  last plan.assess returned found and identical(streets, found.rooms) and every i, room in streets {
    every j in 0..i { streets[j].street.lower_ascii() != room.street.lower_ascii() }
  }
}

claim before report.extremes(_, hours, stage) {
  match stage {
    :approvals => last plan.assess returned found and identical(hours, found.hours)
    :offers => last offers.assess returned offered and identical(hours, offered.hours)
  }
}

claim before report.offers(_, listed) { are_offered(listed) }

claim before report.schedule(_, listed) {
  are_offered(listed)
    or (last plan.assess returned found and found.existing is not none and listed.is_empty())
}

// These are the offers that were made, and none is to an application that withdrew.
spec fn are_offered(listed: [Offer]) -> Bool {
  last offers.assess returned offered
    and identical(listed, offered.offers)
    and last plan.assess(_, _, gone) returned _
    and every offer in listed { not gone.has(offer.application.name) }
}
