// Finds the size that search.stet would for each street, but only looks closely at a few hours.
//
// Some likely hours give each street a first size. The screen then clears the hours that pass at
// all of those sizes, and the worst of the others narrow them further, until none are left.
import parallel
import ./bounds { Trust }
import ./finding { Finding, Sizing }
import ./grid { NodeId, Street }
import ./probe { Probe }
import ./screen
import ./search
import ./sketch { Sketch }
import ./study { Study }
import ./year { HourId, groups, lanes }

// How many hours are sketched at once, and how many jobs the streets are shared among.
const wave_hours = 4 * lanes
const jobs = 32

// The weakest node is usually far out, and trying it first saves narrowing down the others.
pub fn outermost_first(street: Street) -> List<NodeId> { street.nodes.sorted_by(node => -node) }

// The study has to pass with `solar`. `likely` are sunny hours to start with, and affect only the
// time that this takes.
pub fn sizings(study: Study, solar: [Int], likely: [HourId], edit trust: Trust) -> List<Sizing> {
  claim if trust.holds { old trust.holds }

  streets = study.network.streets.map(outermost_first)
  if streets.is_empty() { return [] }

  // A finding is none once the bounds have given up on its street.
  var findings = List<Finding?>.filled(streets.size, Finding(search.max_kilowatts))
  var wave = copy likely, rest = study.sunny_hours.filter(hour => not likely.has(hour))
  var screened: List<Int> = []
  loop {
    narrow_all(study, solar, wave, streets, edit findings)
    tops = findings.map(found => found?.top() else 0)
    if tops != screened {
      rest = bounds.suspects(study, rest, range_of(study, solar, streets, tops), edit trust)
      screened = tops
    }

    if rest.is_empty() { break }
    later = rest.split_off(min(wave_hours, rest.size))
    wave = replace(edit rest, later)
  }

  parallel.filled_by(streets.size, i => {
    finding.sizing(study, solar, streets[i], search.max_kilowatts, findings[i])
  })
}

fn narrow_all(
  study: Study,
  solar: [Int],
  hours: [HourId],
  streets: [List<NodeId>],
  edit findings: [Finding?],
) {
  sketches = parallel.map(groups(hours), group => Sketch(study, group, solar))
  findings.parallel_chunks(findings.size.ceil_div(jobs), (first, edit part) => {
    var tool = Probe(study.circuit)
    for i, edit entry in part {
      for drawn in sketches {
        edit found = entry else break
        is_sure = {
          found.narrow(study, drawn, streets[first + i], edit tool)
          true
        } catch _ {
          false
        }

        if not is_sure { entry = none }
      }
    }
  })
}

// Covers `solar` with any one street's size added at any one of its nodes.
fn range_of(study: Study, solar: [Int], streets: [List<NodeId>], sizes: [Int]) -> screen.Range {
  var added = study.no_solar()
  for i, nodes in streets {
    for node in nodes { added[node] = sizes[i] }
  }

  screen.Range { least: solar, most: solar, extra: added }
}
