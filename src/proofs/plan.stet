// How the claims of the queue, the rooms and the reasons add up to those of an assessment.
part of plan

// The decisions have these requests at that turn, and these answers and limits.
spec fn are_recorded(
  decisions: [Decision],
  turn: Turn,
  requests: [Roof],
  answered: Answers,
  limits: [Breach?],
) -> Bool {
  decisions.size == requests.size == answered.approvals.size == limits.size
    and every i, decision in decisions {
      requests[i].node == decision.application.node
        and requests[i].kw == decision.request(turn)
        and answered.approvals[i].kw == decision.approval(turn).kw
        and identical(limits[i], decision.approval(turn).limit)
    }
}

proof fn turn_is_fair(
  study: Study,
  decisions: [Decision],
  turn: Turn,
  requests: [Roof],
  answered: Answers,
  limits: [Breach?],
) {
  require are_recorded(decisions, turn, requests, answered, limits)
  require have_limits(study, answered, limits)
  claim if study.passes_all_year(study.unbuilt()) and answered.are_right(study, requests) {
    are_fair(study, decisions, turn) and are_searched(study, decisions, turn)
  }

  if not (study.passes_all_year(study.unbuilt()) and answered.are_right(study, requests)) { return }
  prove every i, decision in decisions {
    earlier = solar_of(study, decisions[..i], turn)
    is_fair(study, earlier, decision, turn) and is_searched(study, earlier, decision, turn)
  } by {
    totals_agree(study, decisions[..i], turn, answered.approvals[..i])
    fit_is_fair(study, built(study, answered.approvals[..i]), answered.sizes[i], decision, turn)
  }
}

proof fn totals_agree(study: Study, decisions: [Decision], turn: Turn, approvals: [Roof]) {
  require decisions.size == approvals.size
  require every i, roof in approvals {
    roof.node == decisions[i].application.node and roof.kw == decisions[i].approval(turn).kw
  }

  claim solar_of(study, decisions, turn) == built(study, approvals)
}

proof fn fit_is_fair(study: Study, earlier: [Int], sized: Sizing, decision: Decision, turn: Turn) {
  require earlier.size == study.network.nodes.size, decision.approval(turn).kw == sized.fit.kw
  require has_limit(study, earlier, sized, decision.approval(turn).limit)
  claim if study.passes_all_year(study.unbuilt())
      and sized.fit.is_right(study, earlier, [decision.application.node], decision.request(turn))
      and sized.has_true_glimpses(study, earlier) {
    is_fair(study, earlier, decision, turn) and is_searched(study, earlier, decision, turn)
  }

  sun_decides(study, plus(earlier, decision.application.node, sized.fit.kw))
}

proof fn rooms_are_real(study: Study, solar: [Int], left: [Sizing], found: [Room]) {
  require solar.size == study.network.nodes.size
  require found.size == left.size == study.network.streets.size
  require every i, room in found {
    has_limit(study, solar, left[i], room.limit)
      and room.street == study.network.streets[i].name
      and room.kw == left[i].fit.kw
      and room.weakest == left[i].fit.weakest
  }

  claim every i, room in found {
    if study.passes_all_year(study.unbuilt())
        and study.passes_all_year(solar)
        and left[i].is_room(study, solar, study.network.streets[i].nodes) {
      is_room(study, solar, study.network.streets[i], room)
    }
  } by {
    fit_is_room(study, solar, study.network.streets[i], left[i], room)
  }
}

// The dark hours pass too, since they do without new solar.
proof fn fit_is_room(study: Study, solar: [Int], street: Street, sized: Sizing, room: Room) {
  require solar.size == study.network.nodes.size, has_limit(study, solar, sized, room.limit)
  require room.street == street.name, room.kw == sized.fit.kw, room.weakest == sized.fit.weakest
  claim if study.passes_all_year(study.unbuilt())
      and study.passes_all_year(solar)
      and sized.is_room(study, solar, street.nodes) {
    is_room(study, solar, street, room)
  }

  if not (study.passes_all_year(study.unbuilt())
      and study.passes_all_year(solar)
      and sized.is_room(study, solar, street.nodes)) {
    return
  }

  prove every node in street.nodes { study.passes_all_year(plus(solar, node, room.kw)) } by {
    sun_decides(study, plus(solar, node, room.kw))
  }
}

proof fn same_requests_same_sizes(
  study: Study,
  one: [Decision],
  other: [Decision],
  turn: Turn,
  count: Int,
) {
  require 0 <= count <= one.size, count <= other.size
  require are_searched(study, one, turn), are_searched(study, other, turn)
  require every i in 0..count {
    one[i].application.node == other[i].application.node
      and one[i].request(turn) == other[i].request(turn)
  }

  claim every i in 0..count { one[i].approval(turn).kw == other[i].approval(turn).kw }

  if count == 0 { return }
  last = count - 1
  same_requests_same_sizes(study, one, other, turn, last)

  // The earlier sizes agree, so both are answers to the same question.
  prove solar_of(study, one[..last], turn) == solar_of(study, other[..last], turn)
}

spec fn is_decided(study: Study, applications: [Application], found: Assessment) -> Bool {
  answers(found.decisions, applications)
    and if found.existing is some(breach) {
      study.fails_in(breach.hour, study.unbuilt())
        and every decision in found.decisions { decision.first.kw == 0 }
    } else {
      study.passes_all_year(study.unbuilt()) and are_searched(study, found.decisions, :first)
    }
}

proof fn same_start_same_sizes(
  study: Study,
  first: [Application],
  all: [Application],
  alone: Assessment,
  together: Assessment,
) {
  require first.size <= all.size, identical(first, all[..first.size])
  require is_decided(study, first, alone), is_decided(study, all, together)
  claim every i in 0..first.size {
    together.decisions[i].first.kw == alone.decisions[i].first.kw
  }

  if alone.existing is none and together.existing is none {
    same_requests_same_sizes(study, alone.decisions, together.decisions, :first, first.size)
  }
}
