// What holds of a draft of the answers, and why the hours that the screen clears need no review.
part of queue

spec fn Answer.is_sound(self, study: Study, solar: [Int], request: Roof) -> Bool {
  @sized.fit.is_bounded([request.node], request.kw)
    and if @found is some(found) {
      found.size == @sized.fit.kw + 1
        and found.ceiling == request.kw
        and found.is_sound(study, solar, [request.node])
    } else {
      true
    }
}

spec fn Answer.is_right_so_far(self, study: Study, solar: [Int], request: Roof) -> Bool {
  if not @sized.has_true_glimpses(study, solar) { return false }
  if @found is none {
    return @sized.fit.is_right(study, solar, [request.node], request.kw)
  }

  finding.is_right_if_cleared(study, solar, [request.node], request.kw, @sized.fit)
}

// The hour passes at every size up to the answer, unless that came from retrace.stet.
spec fn Answer.is_allowed_by(self, study: Study, solar: [Int], node: NodeId, hour: HourId) -> Bool {
  @found is none
    or every kw in 1..@sized.fit.kw + 1 { not study.fails_in(hour, plus(solar, node, kw)) }
}

spec fn Draft.is_sound(self, study: Study, requests: [Roof]) -> Bool {
  is_part_of(@approvals, requests)
    and @answers.size == requests.size
    and every i, answer in @answers {
      answer.sized.fit.kw == @approvals[i].kw
        and answer.is_sound(study, built(study, @approvals[..i]), requests[i])
    }
}

spec fn Draft.is_right_so_far(self, study: Study, requests: [Roof]) -> Bool {
  @approvals.size == @answers.size == requests.size and every i, answer in @answers {
    answer.is_right_so_far(study, built(study, @approvals[..i]), requests[i])
  }
}

spec fn Draft.allows(self, study: Study, i: Int, hour: HourId) -> Bool {
  0 <= i < @answers.size
    and i < @approvals.size
    and @answers[i].is_allowed_by(study, built(study, @approvals[..i]), @approvals[i].node, hour)
}

spec fn Draft.is_allowed_by(self, study: Study, hour: HourId) -> Bool {
  every i in 0..@answers.size { @allows(study, i, hour) }
}

spec fn Draft.is_true(self, study: Study, remark: Remark) -> Bool {
  roof = @approvals.get(remark.position) else return false
  glimpse.is_true(
    study,
    remark.failure,
    plus(built(study, @approvals[..remark.position]), roof.node, roof.kw + 1),
  )
}

spec fn Draft.are_true(self, study: Study, remarks: [Remark]) -> Bool {
  every remark in remarks { @is_true(study, remark) }
}

spec fn are_drawn(sketches: [Sketch], watched: [Group], solar: [Int]) -> Bool {
  sketches.size == watched.size
    and every i, drawn in sketches { drawn.hours == watched[i] and drawn.solar == solar }
}

// The range covers any part of these roofs.
spec fn is_up_to(study: Study, all: [Roof], range: Range) -> Bool {
  range.least == study.unbuilt()
    and range.most == built(study, all)
    and range.extra.size == study.network.nodes.size
    and every kw in range.extra { kw >= 0 }
}

proof fn screened_hours_pass(
  study: Study,
  all: [Roof],
  hours: [HourId],
  left: [HourId],
  solar: [Int],
) {
  require roofs.is_within(solar, built(study, all))
  claim if is_screened(study, all, hours, left) {
    every hour in hours { left.has(hour) or not study.fails_in(hour, solar) }
  }
}

proof fn screened_hours_allow(
  study: Study,
  draft: Draft,
  all: [Roof],
  hours: [HourId],
  left: [HourId],
) {
  require is_part_of(draft.approvals, all), draft.answers.size == all.size
  require every i, answer in draft.answers { answer.sized.fit.kw == draft.approvals[i].kw }
  claim if is_screened(study, all, hours, left) {
    every hour in hours { left.has(hour) or draft.is_allowed_by(study, hour) }
  }

  if not is_screened(study, all, hours, left) { return }
  prove every i, roof in draft.approvals {
    every kw in 1..roof.kw + 1 {
      every hour in hours {
        left.has(hour)
          or not study.fails_in(hour, plus(built(study, draft.approvals[..i]), roof.node, kw))
      }
    }
  } by {
    roofs.stays_within(study, draft.approvals, all, i, kw)
    screened_hours_pass(
      study,
      all,
      hours,
      left,
      plus(built(study, draft.approvals[..i]), roof.node, kw),
    )
  }
}
