// How the claims of the queue, the rooms and the reasons add up to those of an assessment.
part of plan

proof fn totals_agree(study: Study, decisions: [Decision], approvals: [Roof]) {
  require decisions.size == approvals.size
  require every i, roof in approvals {
    roof.node == decisions[i].application.node and roof.kw == decisions[i].first_kw()
  }

  claim solar_of(study, decisions) == built(study, approvals)
}

proof fn remaining_agree(study: Study, decisions: [Decision], approvals: [Roof]) {
  require decisions.size == approvals.size
  require every i, roof in approvals {
    roof.node == decisions[i].application.node and roof.kw == decisions[i].kw
  }

  claim remaining_of(study, decisions) == built(study, approvals)
}

proof fn fit_is_fair(study: Study, earlier: [Int], sized: Sizing, decision: Decision) {
  require earlier.size == study.network.nodes.size, decision.first_kw() == sized.fit.kw
  require decision.gave_back is not none
    or decision.cut_from is not none
    or has_limit(study, earlier, sized, decision.limit)

  claim if study.passes_all_year(study.unbuilt())
      and sized.fit.is_right(study, earlier, [decision.application.node], decision.application.kw)
      and sized.has_true_glimpses(study, earlier) {
    is_fair(study, earlier, decision) and is_searched(study, earlier, decision)
  }

  sun_decides(study, plus(earlier, decision.application.node, sized.fit.kw))
}

proof fn fit_is_fair_again(study: Study, remaining: [Int], sized: Sizing, decision: Decision) {
  require remaining.size == study.network.nodes.size, decision.kw == sized.fit.kw
  require decision.cut_from is none
    or (decision.kw < decision.second_request()
      and has_limit(study, remaining, sized, decision.limit))

  claim if study.passes_all_year(study.unbuilt())
      and sized.fit.is_right(
        study,
        remaining,
        [decision.application.node],
        decision.second_request(),
      )
      and sized.has_true_glimpses(study, remaining) {
    is_fair_again(study, remaining, decision) and is_searched_again(study, remaining, decision)
  }

  sun_decides(study, plus(remaining, decision.application.node, sized.fit.kw))
}

// The dark hours pass too, since they do without new solar.
proof fn fit_is_room(study: Study, solar: [Int], street: Street, sized: Sizing, room: Room) {
  require solar.size == study.network.nodes.size, has_limit(study, solar, sized, room.limit)
  require room.street == street.name, room.kw == sized.fit.kw, room.weakest == sized.fit.weakest
  claim if study.passes_all_year(study.unbuilt())
      and study.passes_all_year(solar)
      and sized.is_room(study, solar, street.nodes) {
    is_room(study, solar, street, room)
  }

  if not (study.passes_all_year(study.unbuilt())
      and study.passes_all_year(solar)
      and sized.is_room(study, solar, street.nodes)) {
    return
  }

  prove every node in street.nodes { study.passes_all_year(plus(solar, node, room.kw)) } by {
    sun_decides(study, plus(solar, node, room.kw))
  }
}

proof fn same_queue_same_sizes(study: Study, one: [Decision], other: [Decision], count: Int) {
  require 0 <= count <= one.size,
    count <= other.size,
    are_searched(study, one),
    are_searched(study, other)
  require every i in 0..count { identical(one[i].application, other[i].application) }
  claim every i in 0..count { one[i].first_kw() == other[i].first_kw() }

  if count == 0 { return }
  last = count - 1
  same_queue_same_sizes(study, one, other, last)

  // The earlier sizes agree, so both are answers to the same question.
  prove solar_of(study, one[..last]) == solar_of(study, other[..last])
}

// The same, of the second turn.
proof fn same_requests_same_sizes(study: Study, one: [Decision], other: [Decision], count: Int) {
  require 0 <= count <= one.size,
    count <= other.size,
    are_searched(study, one),
    are_searched(study, other)
  require every i in 0..count {
    one[i].application.node == other[i].application.node
      and one[i].second_request() == other[i].second_request()
  }

  claim every i in 0..count { one[i].kw == other[i].kw }

  if count == 0 { return }
  last = count - 1
  same_requests_same_sizes(study, one, other, last)
  prove remaining_of(study, one[..last]) == remaining_of(study, other[..last])
}

spec fn is_decided(study: Study, applications: [Application], found: Assessment) -> Bool {
  answers(found.decisions, applications)
    and if found.existing is some(breach) {
      study.fails_in(breach.hour, study.unbuilt())
        and every decision in found.decisions { decision.first_kw() == 0 }
    } else {
      study.passes_all_year(study.unbuilt()) and are_searched(study, found.decisions)
    }
}

proof fn same_start_same_sizes(
  study: Study,
  first: [Application],
  all: [Application],
  alone: Assessment,
  together: Assessment,
) {
  require first.size <= all.size, identical(first, all[..first.size])
  require is_decided(study, first, alone), is_decided(study, all, together)
  claim every i in 0..first.size {
    together.decisions[i].first_kw() == alone.decisions[i].first_kw()
  }

  if alone.existing is none and together.existing is none {
    same_queue_same_sizes(study, alone.decisions, together.decisions, first.size)
  }
}
