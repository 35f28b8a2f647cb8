// How the claims of the queue, the rooms and the reasons add up to those of an assessment.
part of plan

proof fn totals_agree(study: Study, decisions: [Decision], approvals: [Roof]) {
  require decisions.size == approvals.size
  require every i, roof in approvals {
    roof.node == decisions[i].application.node and roof.kw == decisions[i].kw
  }

  claim solar_of(study, decisions) == built(study, approvals)
}

proof fn fit_is_fair(study: Study, earlier: [Int], sized: Sizing, decision: Decision) {
  require earlier.size == study.network.nodes.size, decision.kw == sized.fit.kw
  require has_limit(study, earlier, sized, decision.limit)
  claim if study.passes_all_year(study.unbuilt())
      and sized.fit.is_right(study, earlier, [decision.application.node], decision.application.kw)
      and sized.has_true_glimpses(study, earlier) {
    is_fair(study, earlier, decision)
  }

  sun_decides(study, plus(earlier, decision.application.node, decision.kw))
}

proof fn fit_is_room(study: Study, solar: [Int], street: Street, sized: Sizing, room: Room) {
  require solar.size == study.network.nodes.size, has_limit(study, solar, sized, room.limit)
  require room.street == street.name, room.kw == sized.fit.kw, room.weakest == sized.fit.weakest
  claim if study.passes_all_year(study.unbuilt())
      and study.passes_all_year(solar)
      and rooms.is_room(study, solar, street, sized.fit)
      and sized.has_true_glimpses(study, solar) {
    is_room(study, solar, street, room)
  }

  if not (study.passes_all_year(study.unbuilt())
      and study.passes_all_year(solar)
      and rooms.is_room(study, solar, street, sized.fit)) {
    return
  }

  prove every node in street.nodes { study.passes_all_year(plus(solar, node, room.kw)) } by {
    prove plus(solar, node, 0) == solar
    sun_decides(study, plus(solar, node, room.kw))
  }
}
