// Finds the size that search.stet would for each application, but only looks closely at a few
// hours.
//
// It answers the whole queue from some *watched* hours. The screen then clears the hours that pass
// at every point on the way, and the others are reviewed: each goes through the same queue with
// the same answers. If one would have cut an application, it's watched too, and all starts again.
part proofs/queue

import parallel
import ./bounds { Trust }
import ./finding { Finding, Sizing }
import ./glimpse { Failure }
import ./grid { NodeId }
import ./probe { Probe }
import ./retrace
import ./roofs { Roof, built, is_part_of }
import ./screen { Range }
import ./search { passes_in_sun, plus }
import ./sketch { Sketch }
import ./study { Study, repeats_pass }
import ./year { Group, HourId, groups, lanes }

// How many hours are reviewed at once.
const wave_hours = 4 * lanes

// There's an approval and a sizing for each request.
pub data Answers { approvals: List<Roof>, sizes: List<Sizing> }

// Nobody gets more than they asked for, or gets it at another node.
pub spec fn Answers.are_bounded(self, requests: [Roof]) -> Bool {
  is_part_of(@approvals, requests) and @sizes.size == requests.size and every i, sized in @sizes {
    sized.fit.kw == @approvals[i].kw and sized.fit.is_bounded([requests[i].node], requests[i].kw)
  }
}

// Each size is right with the earlier approvals built.
pub spec fn Answers.are_right(self, study: Study, requests: [Roof]) -> Bool {
  @are_bounded(requests) and every i, sized in @sizes {
    solar = built(study, @approvals[..i])
    sized.fit.is_right(study, solar, [requests[i].node], requests[i].kw)
      and sized.has_true_glimpses(study, solar)
  }
}

// The screen has cleared each of `hours` but those that are `left`, for any part of these roofs.
pub spec fn is_screened(study: Study, all: [Roof], hours: [HourId], left: [HourId]) -> Bool {
  opaque

  any range: Range {
    is_up_to(study, all, range) and bounds.are_suspects(study, hours, range, left)
  }
}

// Returns the distinct hours that may fail with any part of what's requested, or with none of it.
pub fn suspects(study: Study, requests: [Roof], edit trust: Trust) -> List<HourId> {
  claim if trust.holds {
    old trust.holds and is_screened(study, requests, study.distinct_hours, result)
  }

  screened(study, requests, study.no_solar(), study.distinct_hours, edit trust)
}

// Returns the hours that may fail with any part of these roofs, and any one node's `extra`.
fn screened(
  study: Study,
  all: [Roof],
  take extra: List<Int>,
  hours: [HourId],
  edit trust: Trust,
) -> List<HourId> {
  proved require extra.size == study.network.nodes.size and every kw in extra { kw >= 0 }
  claim if trust.holds { old trust.holds and is_screened(study, all, hours, result) }

  range = Range { least: study.no_solar(), most: roofs.total(study, all), extra }
  bounds.suspects(study, hours, range, edit trust)
}

// Returns none unless the screen shows that the sunny hours pass without any new solar.
pub fn sizings_if_clear(study: Study, requests: [Roof]) -> (Answers?, Trust) {
  claim if result.0 is some(answers) {
    answers.are_bounded(requests)
      and (not result.1.holds
        or (passes_in_sun(study, study.unbuilt()) and answers.are_right(study, requests)))
  }

  var trust = Trust()
  suspected = suspects(study, requests, edit trust)
  left = screened(study, [], study.no_solar(), suspected, edit trust)
  if not left.is_empty() { return (none, trust) }
  proof screened_hours_pass(study, requests, study.distinct_hours, suspected, study.unbuilt())
  proof screened_hours_pass(study, [], suspected, left, study.unbuilt())
  proof repeats_pass(study, study.unbuilt())

  answers = sizings(study, requests, suspected, edit trust)
  (answers, trust)
}

// The sunny hours have to pass without any new solar. `suspected` is what `suspects` returned.
pub fn sizings(study: Study, requests: [Roof], suspected: [HourId], edit trust: Trust) -> Answers {
  claim result.are_bounded(requests)
  claim if trust.holds { old trust.holds }
  claim if trust.holds and is_screened(study, requests, study.distinct_hours, suspected) {
    result.are_right(study, requests)
  }

  var watched = groups(suspected.first_items(lanes))
  var rest = copy suspected[min(lanes, suspected.size)..]
  loop {
    invariant every hour in suspected { watched.any(group => group.has(hour)) or rest.has(hour) }

    draft = answer_all(study, requests, watched, edit trust)
    doubtful = screened(study, draft.approvals, draft.refused(study), rest, edit trust)
    match review_all(study, requests, draft, doubtful, edit trust) {
      :agreeing(more) => {
        proof screened_hours_allow(study, draft, requests, study.distinct_hours, suspected)
        proof screened_hours_allow(study, draft, draft.approvals, rest, doubtful)
        prove if trust.holds and is_screened(study, requests, study.distinct_hours, suspected) {
          every hour in study.distinct_hours { draft.is_allowed_by(study, hour) }
        }

        return draft.finished(study, requests, more)
      }
      :objecting(objecting) => {
        // The groups that object tend to do so for the same reason, so the first is often enough.
        added = objecting.first_items(watched.size)
        rest.retain(hour => not added.any(group => group.has(hour)))
        watched.extend(added)
      }
    }
  }
}

// `found` is none if the size came from retrace.stet. That takes every sunny hour into account, so
// it needs no review.
data Answer { sized: Sizing, found: Finding? }

// The answers as far as the watched hours go.
data Draft { approvals: List<Roof>, answers: List<Answer> }

fn answer_all(study: Study, requests: [Roof], watched: [Group], edit trust: Trust) -> Draft {
  claim result.is_sound(study, requests)
  claim if trust.holds {
    old trust.holds and result.is_right_so_far(study, requests) and every group in watched {
      every hour in group { result.is_allowed_by(study, hour) }
    }
  }

  var solar = study.no_solar(), tool = Probe(study.circuit)
  var draft = Draft { approvals: [], answers: [] }
  var sketches = parallel.map(watched, hours => Sketch(study, hours, solar))
  for i, request in requests {
    invariant solar == built(study, draft.approvals) and are_drawn(sketches, watched, solar)
    invariant if trust.holds {
      old trust.holds and draft.is_right_so_far(study, requests[..i]) and every group in watched {
        every hour in group { draft.is_allowed_by(study, hour) }
      }
    }

    answer = answer_one(study, solar, request, edit sketches, edit tool, edit trust)
    approval = Roof { node: request.node, kw: answer.sized.fit.kw }
    if approval.kw > 0 { build(study, approval, edit solar, edit sketches) }

    spec before = draft
    draft.approvals.push(approval)
    draft.answers.push(answer)
    prove draft.approvals[..i] == before.approvals and draft.approvals[..i + 1] == draft.approvals
  }

  draft
}

fn build(study: Study, approval: Roof, edit solar: [Int], edit sketches: [Sketch]) {
  proved require every drawn in sketches { drawn.solar == solar }
  claim solar == plus(old solar, approval.node, approval.kw)
  claim every i, drawn in sketches {
    drawn.hours == (old sketches)[i].hours and drawn.solar == solar
  }

  solar[approval.node] += approval.kw
  for edit drawn in sketches { drawn.add(study.circuit, approval.node, approval.kw) }
}

fn answer_one(
  study: Study,
  solar: [Int],
  request: Roof,
  edit sketches: [Sketch],
  edit tool: Probe,
  edit trust: Trust,
) -> Answer {
  proved require every drawn in sketches { drawn.solar == solar }
  claim every i, drawn in sketches {
    drawn.hours == (old sketches)[i].hours and drawn.solar == solar
  }

  claim result.is_sound(study, solar, request)
  claim if trust.holds {
    old trust.holds and result.is_right_so_far(study, solar, request) and every drawn in sketches {
      every hour in drawn.hours { result.is_allowed_by(study, solar, request.node, hour) }
    }
  }

  var found = Finding(request.kw), is_sure = true
  for i, edit drawn in sketches {
    invariant found.ceiling == request.kw and found.is_sound(study, solar, [request.node])
    invariant if is_sure and found.trust.holds {
      every j in 0..i {
        finding.all_pass(study, (old sketches)[j].hours, solar, [request.node], 1, found.size)
      }
    }

    is_sure = is_sure and narrow(study, edit drawn, request.node, edit found, edit tool)
  }

  trust.add(found.trust)
  if is_sure and found.sizing(study, solar, [request.node]) is some(sized) {
    return Answer { sized, found }
  }

  fit = retrace.largest_fit(study, solar, request.node, request.kw, edit trust)
  Answer { sized: Sizing { fit, failures: none }, found: none }
}

// Returns false if the bounds give up.
fn narrow(
  study: Study,
  edit drawn: Sketch,
  node: NodeId,
  edit found: Finding,
  edit tool: Probe,
) -> Bool {
  proved require found.is_sound(study, drawn.solar, [node])
  claim drawn.hours == old drawn.hours and drawn.solar == old drawn.solar
  claim found.follows(old found) and found.is_sound(study, drawn.solar, [node])
  claim if result and found.trust.holds {
    finding.all_pass(study, drawn.hours, drawn.solar, [node], 1, found.size)
  }

  loop {
    found.narrow(study, drawn, [node], edit tool) catch doubt {
      if doubt is :hopeless { return false }
      drawn.refresh(study.circuit)
      continue
    }

    return true
  }
}

// The one more kilowatt that's refused at each node.
fn Draft.refused(self, study: Study) -> List<Int> {
  claim result.size == study.network.nodes.size and every kw in result { kw >= 0 }

  var refused = study.no_solar()
  for answer in @answers {
    if answer.sized.fit.weakest is some(node) { refused[node] = 1 }
  }

  refused
}

// An hour that may add to the limit of the application at a position.
data Remark { position: Size, failure: Failure }

// `_study` and `_requests` are only for the claims.
fn Draft.finished(self, _study: Study, _requests: [Roof], more: [Remark]) -> Answers {
  proved require @is_sound(_study, _requests)
  claim result.are_bounded(_requests)
  claim if @is_right_so_far(_study, _requests)
      and @are_true(_study, more)
      and every hour in _study.distinct_hours { @is_allowed_by(_study, hour) } {
    result.are_right(_study, _requests)
  }

  var sizes = @answers.map(answer => answer.sized)
  for remark in more {
    invariant sizes.size == @answers.size
      and every i, sized in sizes { sized.fit == @answers[i].sized.fit }

    invariant if @is_right_so_far(_study, _requests) and @are_true(_study, more) {
      every i, sized in sizes {
        sized.has_true_glimpses(_study, built(_study, @approvals[..i]))
      }
    }

    if edit sizes[remark.position].failures is some(limiting) { limiting.push(remark.failure) }
  }

  Answers { approvals: @approvals, sizes }
}

type Reviews = objecting(List<Group>) | agreeing(List<Remark>)

// Finds the groups that object in the first wave that has any, with the earliest objection first.
fn review_all(
  study: Study,
  requests: [Roof],
  draft: Draft,
  hours: [HourId],
  edit trust: Trust,
) -> Reviews {
  proved require draft.is_sound(study, requests)
  claim if trust.holds { old trust.holds }
  claim if trust.holds and result is :agreeing(remarks) {
    draft.are_true(study, remarks) and every hour in hours { draft.is_allowed_by(study, hour) }
  }

  var more = List<Remark>(), done: Size = 0
  while done < hours.size {
    invariant if trust.holds {
      old trust.holds and every i in 0..done { draft.is_allowed_by(study, hours[i]) }
    }

    wave = hours[done..].first_items(wave_hours)
    match review_wave(study, requests, draft, groups(wave), edit trust) {
      :agreeing(remarks) => more.append(remarks)
      :objecting(objecting) => return :objecting(objecting)
    }

    done += wave.size
  }

  :agreeing(more)
}

fn review_wave(
  study: Study,
  requests: [Roof],
  draft: Draft,
  wave: [Group],
  edit trust: Trust,
) -> Reviews {
  proved require draft.is_sound(study, requests)
  claim if trust.holds { old trust.holds }
  claim if trust.holds and result is :agreeing(remarks) {
    draft.are_true(study, remarks) and every group in wave {
      every hour in group { draft.is_allowed_by(study, hour) }
    }
  }

  var more = List<Remark>(), objections = List<(Size, Group)>()
  for i, reviewed in parallel.map(wave, group => review(study, requests, draft, group)) {
    invariant if trust.holds and objections.is_empty() {
      every j in 0..i {
        every hour in wave[j] { draft.is_allowed_by(study, hour) }
      }
    }

    match reviewed {
      :objects(position) => objections.push((position, wave[i]))
      :agrees(remarks, trusted) => {
        more.extend(remarks)
        trust.add(trusted)
      }
    }
  }

  if objections.is_empty() { return :agreeing(more) }
  :objecting(objections.sorted_by(objection => objection.0).map(objection => objection.1))
}

// A group either objects to the application at a position, or agrees with them all.
type Review = objects(Size) | agrees(List<Remark>, Trust)

fn review(study: Study, requests: [Roof], draft: Draft, hours: Group) -> Review {
  proved require draft.is_sound(study, requests)
  claim if result is :agrees(remarks, trust) and trust.holds {
    draft.are_true(study, remarks) and every hour in hours { draft.is_allowed_by(study, hour) }
  }

  if draft.answers.all(answer => answer.found is none) { return :agrees([], Trust()) }

  var drawn = Sketch(study, hours, study.no_solar()), tool = Probe(study.circuit)
  var more = List<Remark>(), trust = Trust()
  for i, answer in draft.answers {
    invariant drawn.hours == hours and drawn.solar == built(study, draft.approvals[..i])
    invariant if trust.holds {
      every j in 0..i {
        every hour in hours { draft.allows(study, j, hour) }
      }
    }

    node = requests[i].node
    if answer.found is some(earlier) {
      var found = copy earlier
      if not narrow(study, edit drawn, node, edit found, edit tool) or found.size < earlier.size {
        return :objects(i)
      }

      trust.add(found.trust)
      more.append(found.failures[earlier.failures.size..].map(failure => Remark {
        position: i,
        failure,
      }))
    }

    if answer.sized.fit.kw > 0 { drawn.add(study.circuit, node, answer.sized.fit.kw) }
  }

  :agrees(more, trust)
}
