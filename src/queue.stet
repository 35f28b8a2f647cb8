// Finds the size that search.stet would for each application, but only looks closely at a few
// hours.
//
// It answers the whole queue from some *watched* hours. The screen then clears the hours that pass
// at every point on the way, and the others are reviewed: each goes through the same queue with
// the same answers. If one would have cut an application, it's watched too, and all starts again.
import parallel
import ./bounds { Trust }
import ./finding { Finding, Sizing }
import ./glimpse { Failure }
import ./grid { NodeId }
import ./probe { Probe }
import ./roofs { Roof, built }
import ./screen { Range }
import ./search { passes_in_sun }
import ./sketch { Sketch }
import ./study { Study }
import ./year { Group, HourId, groups, lanes }

// How many hours are reviewed at once.
const wave_hours = 4 * lanes

// Returns the sunny hours that may fail with any part of what's requested, or with none of it.
pub fn suspects(study: Study, requests: [Roof], edit trust: Trust) -> List<HourId> {
  claim if trust.holds { old trust.holds and are_suspects(study, requests, result) }

  range = up_to(study, requests, study.no_solar())
  bounds.suspects(study, study.sunny_hours, range, edit trust)
}

spec fn are_suspects(study: Study, requests: [Roof], suspected: [HourId]) -> Bool {
  any range: Range {
    is_up_to(study, requests, range)
      and bounds.are_suspects(study, study.sunny_hours, range, suspected)
  }
}

fn up_to(study: Study, all: [Roof], take extra: List<Int>) -> Range {
  proved require extra.size == study.network.nodes.size and every kw in extra { kw >= 0 }
  claim is_up_to(study, all, result)

  Range { least: study.no_solar(), most: roofs.total(study, all), extra }
}

// The range covers any part of these roofs.
spec fn is_up_to(study: Study, all: [Roof], range: Range) -> Bool {
  range.least == study.unbuilt()
    and range.most == built(study, all)
    and range.extra.size == study.network.nodes.size
    and every kw in range.extra { kw >= 0 }
}

// Returns none unless the screen shows that the sunny hours pass without any new solar.
pub fn sizings_if_clear(study: Study, requests: [Roof]) -> (List<Sizing>?, Trust) {
  claim if result.1.holds and result.0 is not none { passes_in_sun(study, study.unbuilt()) }

  var trust = Trust()
  suspected = suspects(study, requests, edit trust)
  nothing = up_to(study, [], study.no_solar())
  left = bounds.suspects(study, suspected, nothing, edit trust)
  if not left.is_empty() { return (none, trust) }
  prove if trust.holds { passes_in_sun(study, study.unbuilt()) } by {
    prove every range: Range {
      if is_up_to(study, requests, range)
          and bounds.are_suspects(study, study.sunny_hours, range, suspected) {
        every hour in study.sunny_hours {
          suspected.has(hour) or not study.fails_in(hour, study.unbuilt())
        }
      }
    } by {
      bounds.others_pass(study, study.sunny_hours, range, suspected, study.unbuilt())
    }

    bounds.others_pass(study, suspected, nothing, left, study.unbuilt())
  }

  sizes = sizings(study, requests, suspected, edit trust)
  (sizes, trust)
}

// The sunny hours have to pass without any new solar. `suspected` is what `suspects` returned.
pub fn sizings(
  study: Study,
  requests: [Roof],
  suspected: [HourId],
  edit trust: Trust,
) -> List<Sizing> {
  claim if trust.holds { old trust.holds }

  var watched = groups(suspected.first_items(lanes))
  var rest = copy suspected[min(lanes, suspected.size)..]
  loop {
    var answers = answer_all(study, requests, watched)
    doubtful = bounds.suspects(study, rest, range_of(study, requests, answers), edit trust)
    objecting = review_all(study, requests, edit answers, doubtful)
    if objecting.is_empty() { return answers.map(answer => answer.sized) }

    // The groups that object tend to do so for the same reason, so the first is often enough.
    added = objecting.first_items(watched.size)
    rest.retain(hour => not added.any(group => group.has(hour)))
    watched.extend(added)
  }
}

// `found` is none if the size came from the search, which needs no review.
data Answer { sized: Sizing, found: Finding? }

fn answer_all(study: Study, requests: [Roof], watched: [Group]) -> List<Answer> {
  var solar = study.no_solar(), tool = Probe(study.circuit), answers = List<Answer>()
  var sketches = parallel.map(watched, hours => Sketch(study, hours, solar))
  for request in requests {
    var found = Finding(request.kw), is_sure = true
    for edit drawn in sketches {
      is_sure = is_sure and narrow(study, edit drawn, request.node, edit found, edit tool)
    }

    sized =
      finding.sizing(study, solar, [request.node], request.kw, if is_sure { found } else { none })
    if sized.fit.kw > 0 {
      solar[request.node] += sized.fit.kw
      for edit drawn in sketches { drawn.add(study.circuit, request.node, sized.fit.kw) }
    }

    answers.push(Answer { found: if sized.failures is none { none } else { found }, sized })
  }

  answers
}

// Returns false if the bounds give up.
fn narrow(
  study: Study,
  edit drawn: Sketch,
  node: NodeId,
  edit found: Finding,
  edit tool: Probe,
) -> Bool {
  loop {
    found.narrow(study, drawn, [node], edit tool) catch doubt {
      if doubt is :hopeless { return false }
      drawn.refresh(study.circuit)
      continue
    }

    return true
  }
}

// Covers the solar before and after each answer, and with the one more kilowatt that's refused.
fn range_of(study: Study, requests: [Roof], answers: [Answer]) -> Range {
  var solar = study.no_solar(), refused = study.no_solar()
  for i, answer in answers {
    solar[requests[i].node] += answer.sized.fit.kw
    if answer.sized.fit.weakest is some(node) { refused[node] = 1 }
  }

  Range { least: study.no_solar(), most: solar, extra: refused }
}

// A group either objects to an application, or has the hours that may add to each one's limit.
type Review = objects(Size) | agrees(List<(Size, Failure)>)

// Returns the groups that object in the first wave that has any, with the earliest objection first.
fn review_all(
  study: Study,
  requests: [Roof],
  edit answers: [Answer],
  hours: [HourId],
) -> List<Group> {
  for wave in hours.chunks(wave_hours) {
    reviewed = groups(wave)
    var objections = List<(Size, Group)>()
    for i, result in parallel.map(reviewed, group => review(study, requests, answers, group)) {
      match result {
        :objects(position) => objections.push((position, reviewed[i]))
        :agrees(more) => for (position, failure) in more {
          if edit answers[position].sized.failures is some(limiting) { limiting.push(failure) }
        }
      }
    }

    if not objections.is_empty() {
      return objections.sorted_by(objection => objection.0).map(objection => objection.1)
    }
  }

  []
}

fn review(study: Study, requests: [Roof], answers: [Answer], hours: Group) -> Review {
  if answers.all(answer => answer.found is none) { return :agrees([]) }

  var drawn = Sketch(study, hours, study.no_solar()), tool = Probe(study.circuit)
  var more = List<(Size, Failure)>()
  for i, answer in answers {
    node = requests[i].node
    if answer.found is some(earlier) {
      var found = copy earlier
      if not narrow(study, edit drawn, node, edit found, edit tool) or found.size < earlier.size {
        return :objects(i)
      }

      for failure in found.failures[earlier.failures.size..] { more.push((i, failure)) }
    }

    if answer.sized.fit.kw > 0 { drawn.add(study.circuit, node, answer.sized.fit.kw) }
  }

  :agrees(more)
}
