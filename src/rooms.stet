// Finds the size that search.stet would for each street, but only looks closely at a few hours.
//
// Some likely hours give each street a first size. The screen then clears the hours that pass at
// all of those sizes, and the worst of the others narrow them further, until none are left. The
// streets that this leaves unsettled take the search's own route.
part proofs/rooms

import parallel
import ./bounds { Trust }
import ./finding { Finding, Sizing }
import ./grid { NodeId, Street }
import ./laps
import ./probe { Probe }
import ./search { max_kilowatts, plus }
import ./sketch { Sketch }
import ./streets { advance, sizes_by_node }
import ./study { Study }
import ./year { HourId, groups, lanes }

// How many hours are sketched at once.
const wave_hours = 4 * lanes

// The weakest node is usually far out, and trying it first saves narrowing down the others.
pub fn outermost_first(street: Street) -> List<NodeId> {
  claim are_alike(result, street.nodes)

  street.nodes.sorted_by(node => -node)
}

pub spec fn are_alike(nodes: [NodeId], others: [NodeId]) -> Bool {
  (every node in nodes { others.has(node) }) and every node in others { nodes.has(node) }
}

// A street's room comes from its finding, or else from the laps, where it has this position.
type Route = found(Sizing) | lapped(Size)

// The study has to pass with `solar`. `likely` are sunny hours to start with, and affect only the
// time that this takes.
pub fn sizings(study: Study, solar: [Int], likely: [HourId], edit trust: Trust) -> List<Sizing> {
  proved require solar.size == study.network.nodes.size
  claim result.size == study.network.streets.size
  claim if trust.holds {
    old trust.holds
      and every i, sized in result { sized.is_room(study, solar, study.network.streets[i].nodes) }
  }

  streets = study.network.streets.map(outermost_first)
  if streets.is_empty() { return [] }

  findings = find_all(study, solar, likely, streets, edit trust)
  known = parallel.filled_by(streets.size, i => settled(study, solar, streets[i], findings[i]))
  (routes, unsettled) = routes_of(streets, known)
  lapped = laps.sizings(study, solar, unsettled, edit trust)
  routes.map(route => match route {
    :found(sized) => sized
    :lapped(position) => lapped[position]
  })
}

// Returns each street's route, and the streets that go to the laps.
fn routes_of(streets: [List<NodeId>], known: [Sizing?]) -> (List<Route>, List<List<NodeId>>) {
  proved require known.size == streets.size
  claim result.0.size == streets.size and every i, route in result.0 {
    match route {
      :found(sized) => identical(known[i], some(sized))
      :lapped(position) => position < result.1.size and result.1[position] == streets[i]
    }
  }

  var routes = List<Route>(), unsettled = List<List<NodeId>>()
  for i, nodes in streets {
    if known[i] is some(sized) {
      routes.push(:found(sized))
    } else {
      routes.push(:lapped(unsettled.size))
      unsettled.push(nodes)
    }
  }

  (routes, unsettled)
}

fn settled(study: Study, solar: [Int], nodes: [NodeId], entry: Finding?) -> Sizing? {
  proved require is_sound(study, solar, nodes, entry)
  claim if result is some(sized)
      and entry is some(found)
      and found.trust.holds
      and finding.all_pass(study, study.distinct_hours, solar, nodes, 1, found.size) {
    sized.is_room(study, solar, nodes)
  }

  claim result is none or entry is not none

  found = try entry

  // The laps find a whole room sooner than the solver would show that this one is enough.
  if found.lasts_to < max_kilowatts { return none }
  found.sizing(study, solar, nodes)
}

// Takes every distinct hour into account. A finding is none once the bounds have given up on its
// street.
fn find_all(
  study: Study,
  solar: [Int],
  likely: [HourId],
  streets: [List<NodeId>],
  edit trust: Trust,
) -> List<Finding?> {
  proved require solar.size == study.network.nodes.size
  claim are_sound(study, solar, streets, result)
  claim if trust.holds {
    old trust.holds and every i, entry in result {
      if entry is some(found) {
        found.trust.holds
          and finding.all_pass(study, study.distinct_hours, solar, streets[i], 1, found.size)
      }
    }
  }

  var findings = List<Finding?>.filled(streets.size, Finding(max_kilowatts))
  var wave = likely.filter(hour => study.distinct_hours.has(hour))
  var rest = study.distinct_hours.filter(hour => not wave.has(hour))
  var screened: List<Int> = []
  loop {
    invariant are_sound(study, solar, streets, findings)
    invariant if trust.holds {
      old trust.holds and every hour in study.distinct_hours {
        wave.has(hour) or rest.has(hour) or all_clear(study, solar, streets, findings, hour)
      }
    }

    narrow_all(study, solar, wave, streets, edit findings)
    tops = findings.map(top_of)
    if tops != screened {
      rest = uncleared(study, solar, rest, streets, findings, edit trust)
      screened = tops
    }

    prove if trust.holds {
      every hour in study.distinct_hours {
        rest.has(hour) or all_clear(study, solar, streets, findings, hour)
      }
    }

    if rest.is_empty() { break }
    later = rest.split_off(min(wave_hours, rest.size))
    wave = replace(edit rest, later)
  }

  spec before = trust
  for i, entry in findings {
    invariant if trust.holds {
      before.holds and every earlier in findings[..i] {
        if earlier is some(found) { found.trust.holds }
      }
    }

    if entry is some(found) { trust.add(found.trust) }
  }

  findings
}

fn narrow_all(
  study: Study,
  solar: [Int],
  hours: [HourId],
  streets: [List<NodeId>],
  edit findings: [Finding?],
) {
  proved require are_sound(study, solar, streets, findings)
  claim are_sound(study, solar, streets, findings)
  claim every hour: HourId {
    if hours.has(hour) or all_clear(study, solar, streets, old findings, hour) {
      all_clear(study, solar, streets, findings, hour)
    }
  }

  sketches = parallel.map(groups(hours), group => Sketch(study, group, solar))
  prove every hour in hours { sketches.any(drawn => drawn.hours.has(hour)) }
  earlier = copy findings
  advance(study, edit findings, (at, edit tool) => {
    invariant every i in 0..min(at, streets.size) {
      is_narrowed(study, solar, streets[i], sketches, earlier[i], findings[i])
    }

    narrowed(study, solar, sketches, streets[at], earlier[at], edit tool)
  })
}

// `_solar` is only for the claims.
fn narrowed(
  study: Study,
  _solar: [Int],
  sketches: [Sketch],
  nodes: [NodeId],
  entry: Finding?,
  edit tool: Probe,
) -> Finding? {
  proved require is_sound(study, _solar, nodes, entry)
    and every drawn in sketches { drawn.solar == _solar }
  claim is_narrowed(study, _solar, nodes, sketches, entry, result)

  var found = try entry
  for drawn in sketches {
    found.narrow(study, drawn, nodes, edit tool) catch _ { return none }
  }

  found
}

// Returns those of `hours` that may fail with a street's size, or less, at one of its nodes.
fn uncleared(
  study: Study,
  solar: [Int],
  hours: [HourId],
  streets: [List<NodeId>],
  findings: [Finding?],
  edit trust: Trust,
) -> List<HourId> {
  proved require solar.size == study.network.nodes.size
    and are_sound(study, solar, streets, findings)
  claim if trust.holds {
    old trust.holds and every hour in hours {
      result.has(hour) or all_clear(study, solar, streets, findings, hour)
    }
  }

  tops = sizes_by_node(study, streets, findings.map(top_of))
  bounds.suspects_with_extra(study, hours, solar, tops, edit trust)
}

// The largest size that still has to be tried.
fn top_of(entry: Finding?) -> Int { entry?.top() else 0 }
