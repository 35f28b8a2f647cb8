// Finds the size that search.stet would for each application, but only looks closely at a few
// hours.
//
// It answers the whole queue from some *watched* hours. The screen then clears the hours that pass
// at every point on the way, and the others are reviewed: each goes through the same queue with
// the same answers. If one would have cut an application, it's watched too, and all starts again.
import parallel
import ./finding { Finding, Sizing }
import ./glimpse { Failure }
import ./grid { NodeId }
import ./probe { Probe }
import ./roofs { Roof }
import ./screen
import ./sketch { Sketch }
import ./study { Study }
import ./year { Group, HourId, groups, lanes }

// How many hours are reviewed at once.
const wave_hours = 4 * lanes

// Returns the sunny hours that may fail with any part of what's requested, or with none of it.
pub fn suspects(study: Study, requests: [Roof]) -> List<HourId> {
  solar = roofs.total(study, requests)
  study.suspects(study.sunny_hours, screen.Range {
    least: study.no_solar(),
    most: study.circuit.totals(solar),
  })
}

// Returns none unless the screen shows that the sunny hours pass without any new solar.
pub fn sizings_if_clear(study: Study, requests: [Roof]) -> List<Sizing>? {
  suspected = suspects(study, requests)
  nothing = screen.Range { least: study.no_solar(), most: study.no_solar() }
  if study.suspects(suspected, nothing).is_empty() {
    sizings(study, requests, suspected)
  } else {
    none
  }
}

// The sunny hours have to pass without any new solar. `suspected` is what `suspects` returned.
pub fn sizings(study: Study, requests: [Roof], suspected: [HourId]) -> List<Sizing> {
  var watched = groups(suspected.first_items(lanes))
  var rest = copy suspected[min(lanes, suspected.size)..]
  loop {
    var answers = answer_all(study, requests, watched)
    doubtful = study.suspects(rest, range_of(study, requests, answers))
    objecting = review_all(study, requests, edit answers, doubtful)
    if objecting.is_empty() { return answers.map(answer => answer.sized) }

    // The groups that object tend to do so for the same reason, so the first is often enough.
    added = objecting.first_items(watched.size)
    rest.retain(hour => not added.any(group => group.has(hour)))
    watched.extend(added)
  }
}

// `found` is none if the size came from the search, which needs no review.
data Answer { sized: Sizing, found: Finding? }

fn answer_all(study: Study, requests: [Roof], watched: [Group]) -> List<Answer> {
  var solar = study.no_solar(), tool = Probe(study.circuit), answers = List<Answer>()
  var sketches = parallel.map(watched, hours => Sketch(study, hours, solar))
  for request in requests {
    var found = Finding(request.kw), is_sure = true
    for edit drawn in sketches {
      is_sure = is_sure and narrow(study, edit drawn, request.node, edit found, edit tool)
    }

    sized =
      finding.sizing(study, solar, [request.node], request.kw, if is_sure { found } else { none })
    if sized.fit.kw > 0 {
      solar[request.node] += sized.fit.kw
      for edit drawn in sketches { drawn.add(study.circuit, request.node, sized.fit.kw) }
    }

    answers.push(Answer { found: if sized.failures is none { none } else { found }, sized })
  }

  answers
}

// Returns false if the bounds give up.
fn narrow(
  study: Study,
  edit drawn: Sketch,
  node: NodeId,
  edit found: Finding,
  edit tool: Probe,
) -> Bool {
  loop {
    found.narrow(study, drawn, [node], edit tool) catch doubt {
      if doubt is :hopeless { return false }
      drawn.refresh(study.circuit)
      continue
    }

    return true
  }
}

// Covers the solar before and after each answer, and with the one more kilowatt that's refused.
fn range_of(study: Study, requests: [Roof], answers: [Answer]) -> screen.Range {
  var solar = study.no_solar(), refused = study.no_solar()
  for i, answer in answers {
    solar[requests[i].node] += answer.sized.fit.kw
    if answer.sized.fit.weakest is some(node) { refused[node] = 1 }
  }

  screen.Range { least: study.no_solar(), most: study.circuit.totals_with_one(solar, refused) }
}

// A group either objects to an application, or has the hours that may add to each one's limit.
type Review = objects(Size) | agrees(List<(Size, Failure)>)

// Returns the groups that object in the first wave that has any, with the earliest objection first.
fn review_all(
  study: Study,
  requests: [Roof],
  edit answers: [Answer],
  hours: [HourId],
) -> List<Group> {
  for wave in hours.chunks(wave_hours) {
    reviewed = groups(wave)
    var objections = List<(Size, Group)>()
    for i, result in parallel.map(reviewed, group => review(study, requests, answers, group)) {
      match result {
        :objects(position) => objections.push((position, reviewed[i]))
        :agrees(more) => for (position, failure) in more {
          if edit answers[position].sized.failures is some(limiting) { limiting.push(failure) }
        }
      }
    }

    if not objections.is_empty() {
      return objections.sorted_by(objection => objection.0).map(objection => objection.1)
    }
  }

  []
}

fn review(study: Study, requests: [Roof], answers: [Answer], hours: Group) -> Review {
  if answers.all(answer => answer.found is none) { return :agrees([]) }

  var drawn = Sketch(study, hours, study.no_solar()), tool = Probe(study.circuit)
  var more = List<(Size, Failure)>()
  for i, answer in answers {
    node = requests[i].node
    if answer.found is some(earlier) {
      var found = copy earlier
      if not narrow(study, edit drawn, node, edit found, edit tool) or found.size < earlier.size {
        return :objects(i)
      }

      for failure in found.failures[earlier.failures.size..] { more.push((i, failure)) }
    }

    if answer.sized.fit.kw > 0 { drawn.add(study.circuit, node, answer.sized.fit.kw) }
  }

  :agrees(more)
}
