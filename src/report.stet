// Words the results for an engineer.
import csv
import unicode
import ./decision { Decision }
import ./figures { per_unit, percent }
import ./flow { Extreme, Extremes }
import ./grid { Grid, NodeId, substation }
import ./limits { Cause }
import ./offers { Offer }
import ./plan { Room }
import ./study { Breach, Solved, Study }
import ./year { HourId }

const hours_in_a_year = 8760

// Says what was modeled, and whether the network is within its limits before any application.
pub fn heading(study: Study, existing: Breach?) -> Text {
  hours = study.year.hours.size
  nodes = study.network.nodes
  var text = safe_line(
    "Modeled {hours.with_noun("hour", "hours")} at {nodes.size.with_noun("node", "nodes")} "
      + "fed from {nodes[substation].name}, "
      + "with voltage limits of {study.limits.min_voltage} and {study.limits.max_voltage} pu."
  )

  if hours < hours_in_a_year {
    text.add("Warning: that is less than a year, and other hours may leave less room.\n")
  }

  if existing is some(breach) {
    text.add("\nThe network fails without any new solar, so nothing can be approved:\n")
    text.add(unicode.format_table([breach_cells(study, breach)], []))
  }

  text
}

// A name may hold a carriage return or an escape. This shows it as the tables do, and ends the
// line.
fn safe_line(text: Str) -> Text { unicode.format_table([[text]], []) }

pub fn decisions(study: Study, decided: [Decision]) -> Text {
  var rows: List<List<Text>> = [
    ["Application", "Node", "Asked kW", "Approved kW", "Limiting hour", "Limit"],
  ]
  for decision in decided {
    asked = decision.application
    node = study.network.nodes[asked.node].name
    var row: List<Text> = [asked.name, node, "{asked.asked_kw}", "{decision.kw()}"]
    if decision.limit() is some(breach) { row.append(breach_cells(study, breach)) }
    match decision.change {
      :kept => {}
      :cut(_, _) => row[row.size - 1].add(", cut from {decision.first.kw} kW")
      :withdrawn => row.append(["", "withdrawn, gave back {decision.first.kw} kW"])
    }

    rows.push(row)
  }

  unicode.format_table(rows, [:left, :left, :right, :right])
}

pub fn rooms(study: Study, streets: [Room]) -> Text {
  var rows: List<List<Text>> = [["Street", "Weakest node", "Room kW", "Limiting hour", "Limit"]]
  for room in streets {
    weakest = if room.weakest is some(node) { study.network.nodes[node].name } else { "" }
    var row: List<Text> = [room.street, weakest, "{room.kw}"]
    row.append(
      if room.limit is some(breach) {
        breach_cells(study, breach)
      } else {
        ["", "none up to this size"]
      }
    )
    rows.push(row)
  }

  unicode.format_table(rows, [:left, :left, :right])
    + "Streets share equipment, so their rooms don't add up.\n"
}

pub fn offers(study: Study, offered: [Offer]) -> Text {
  var rows: List<List<Text>> = [
    [
      "Flexible offer", "Node", "Extra kW", "Hours off", "Lost kWh", "Lost", "With 1 kW more",
      "Limiting hour", "Limit",
    ],
  ]
  for offer in offered {
    var row: List<Text> = [
      offer.application.name,
      study.network.nodes[offer.application.node].name,
      "{offer.kw}",
      "{offer.is_off.count(is_off => is_off)}",
      (F64(offer.kw) * offer.lost_sun(study.year)).to_fixed(1),
      percent(offer.loss(study.year)),
      if offer.next_loss is some(loss) { percent(loss) } else { "" },
    ]
    if offer.limit is some(breach) { row.append(breach_cells(study, breach)) }
    rows.push(row)
  }

  unicode.format_table(rows, [:left, :left, :right, :right, :right, :right, :right])
    + "Approvals come first, so a later one can shrink these offers.\n"
}

// Lists the hours that each offer is off, as CSV.
pub fn schedule(study: Study, offered: [Offer]) -> Text {
  var text = "application,hour,lost_kwh\n"
  for offer in offered {
    for id, hour in study.year.hours {
      if not offer.is_off[id] { continue }
      lost = (F64(offer.kw) * hour.sun).to_fixed(3)
      csv.add_exact_row(edit text, [offer.application.name, hour.label, lost], ',', :lf)
    }
  }

  text
}

// Says why a network that already fails has no schedule.
pub fn no_offers(study: Study, existing: Breach) -> Text {
  "there are no offers, since the network fails without any new solar: "
    + breach_cells(study, existing).join(": ")
}

fn breach_cells(study: Study, breach: Breach) -> List<Text> {
  [study.year.hours[breach.hour].label, cause_text(study.network, breach.cause)]
}

pub fn cause_text(network: Grid, cause: Cause) -> Text {
  match cause {
    :unconverged => "the voltages don't converge"
    :high_voltage(high) => "high voltage, {per_unit(high.value)}, at {place(network, high.node)}"
    :low_voltage(low) => "low voltage, {per_unit(low.value)}, at {place(network, low.node)}"
    :overload(load) => "overload, {percent(load.value)}, on {network.nodes[load.node].equipment}"
  }
}

fn place(network: Grid, node: NodeId) -> Text {
  "{network.nodes[node].name} ({network.nodes[node].equipment})"
}

// The new solar that a table is about.
pub table Stage | title: Str           | kw_title: Str {
  approvals     | "With the approvals" | "Approved kW"
  offers        | "With the offers"    | "Running kW"
}

table Gauge        | title: Str         | sign: F64 {
  highest_voltage  | "Highest voltage"  | 1.0
  lowest_voltage   | "Lowest voltage"   | -1.0
  heaviest_loading | "Heaviest loading" | 1.0
}

fn Gauge.read(self, found: Extremes) -> Extreme {
  match self {
    :highest_voltage => found.highest_voltage
    :lowest_voltage => found.lowest_voltage
    :heaviest_loading => found.heaviest_loading
  }
}

// Shows how near the converged hours come to each limit.
pub fn extremes(study: Study, hours: [Solved], stage: Stage = :approvals) -> Text {
  var rows: List<List<Text>> = [[stage.title, "Value", "Hour", "Where"]]
  for gauge in Gauge.all {
    readings = hours.filter_map(solved => {
      if solved.outcome is :converged(found) { (solved.hour, gauge.read(found)) } else { none }
    })

    (hour, extreme) = readings.min_by(((_, reading)) => -gauge.sign * reading.value) else continue
    (value, location) = if gauge is :heaviest_loading {
      (percent(extreme.value), study.network.nodes[extreme.node].equipment)
    } else {
      (per_unit(extreme.value), place(study.network, extreme.node))
    }

    rows.push([gauge.title, value, study.year.hours[hour].label, location])
  }

  var text = unicode.format_table(rows, [:left, :right])
  unconverged = hours.count(solved => solved.outcome is :unconverged)
  if unconverged > 0 {
    text.add("That leaves out {unconverged.with_noun("hour", "hours")} that didn't converge.\n")
  }

  text
}

// Shows every node in one hour.
pub fn one_hour(study: Study, hour: HourId, solar: [Int], stage: Stage = :approvals) -> Text {
  readings = study.readings(hour, solar) else return "The chosen hour doesn't converge.\n"
  var rows: List<List<Text>> = [["Node", stage.kw_title, "Voltage", "Loading", "Fed by"]]
  for reading in readings {
    node = study.network.nodes[reading.node]
    rows.push([
      node.name,
      "{solar[reading.node]}",
      per_unit(reading.voltage),
      percent(reading.loading),
      node.equipment,
    ])
  }

  safe_line("{stage.title}, in hour {study.year.hours[hour].label}:")
    + unicode.format_table(rows, [:left, :right, :right, :right])
}
