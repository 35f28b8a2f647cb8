// What an application gets at its two turns, and the rules that both turns follow.
//
// At the first turn, the whole queue is answered in order. At the second, it's answered again, and
// each application asks for what it was approved, or for nothing if it has withdrawn.
import ./grid { NodeId }
import ./search { Kilowatts, plus }
import ./study { Breach, Study }

// `kw` is the whole part of `asked_kw`, since a fraction of a kilowatt can't be approved.
pub data Application { name: Text, node: NodeId, asked_kw: F64, kw: Kilowatts }

pub type Turn = first | second

// The answer at one turn. `limit` is what one more kilowatt would break. It's none if every whole
// kilowatt was approved, unless the network already fails.
pub data Approval { kw: Kilowatts, limit: Breach? }

// What the second turn did to the first approval.
pub type Change = kept | cut(kw: Kilowatts, limit: Breach) | withdrawn

pub data Decision { application: Application, first: Approval, change: Change = :kept }
  where if change is :cut(kw, _) { kw < first.kw } else { true }

pub spec fn Decision.request(self, turn: Turn) -> Kilowatts {
  match turn {
    :first => @application.kw
    :second => if @change is :withdrawn { 0 } else { @first.kw }
  }
}

pub fn Decision.approval(self, turn: Turn) -> Approval {
  if turn is :first { return @first }
  match @change {
    :kept => Approval { kw: @first.kw, limit: none }
    :cut(kw, limit) => Approval { kw, limit }
    :withdrawn => Approval { kw: 0, limit: none }
  }
}

// What it has in the end.
pub fn Decision.kw(self) -> Kilowatts { @approval(:second).kw }

pub fn Decision.limit(self) -> Breach? {
  // It's from the last turn that cut it, and a withdrawn application has none.
  spec latest = @approval(:second).limit else @approval(:first).limit
  claim if @change is :withdrawn { result is none } else { identical(result, latest) }

  if @change is :kept { @first.limit } else { @approval(:second).limit }
}

// The solar that these were approved at a turn.
pub spec fn solar_of(study: Study, decisions: [Decision], turn: Turn) -> [Int] {
  range_list(0, study.network.nodes.size).map(node => {
    decisions.sum(decision => if decision.application.node == node {
      Int(decision.approval(turn).kw)
    } else {
      0
    })
  })
}

pub spec fn are_fair(study: Study, decisions: [Decision], turn: Turn) -> Bool {
  every i, decision in decisions {
    is_fair(study, solar_of(study, decisions[..i], turn), decision, turn)
  }
}

// What's approved passes all year on top of the `earlier` solar. An application is cut only if one
// more kilowatt would break a limit, in the hour and at the equipment that it's given as a reason.
pub spec fn is_fair(study: Study, earlier: [Int], decision: Decision, turn: Turn) -> Bool {
  opaque

  (node, approved) = (decision.application.node, decision.approval(turn))
  (approved.kw == 0 or study.passes_all_year(plus(earlier, node, approved.kw)))
    and if approved.limit is some(breach) {
      approved.kw < decision.request(turn)
        and study.has_rounded_breach(breach, plus(earlier, node, approved.kw + 1))
    } else {
      approved.kw == decision.request(turn)
    }
}

pub spec fn are_searched(study: Study, decisions: [Decision], turn: Turn) -> Bool {
  every i, decision in decisions {
    is_searched(study, solar_of(study, decisions[..i], turn), decision, turn)
  }
}

// The size is the plain search's, on top of the `earlier` solar.
pub spec fn is_searched(study: Study, earlier: [Int], decision: Decision, turn: Turn) -> Bool {
  node = decision.application.node
  search.is_answer(study, earlier, [node], decision.request(turn), decision.approval(turn).kw)
}
