// Answers the applications, first come first served. Those that aren't withdrawn then have a second
// turn, at which each asks for what it was approved. Last, it finds the room on each street.
part proofs/plan

import csv
import parallel
import ./audit
import ./bounds { Trust, are_estimates }
import ./decision {
  Application, Approval, Change, Decision, Turn, are_fair, are_searched, is_fair, is_searched,
  solar_of,
}
import ./finding { Sizing }
import ./grid { Grid, NodeId, Street }
import ./queue { Answers }
import ./reasons { Question, has_limit }
import ./roofs { Roof, built }
import ./rooms
import ./rough { Estimate }
import ./search { Fit, Kilowatts, plus }
import ./study { Breach, Solved, Study, dark_ignores_solar, sun_decides }
import ./survey
import ./tables { Name, Positive }

// The most that one more application could have, at any node of a street. `weakest` is a node that
// can't take one more kilowatt, and `limit` is what that would break.
pub data Room { street: Text, kw: Kilowatts, weakest: NodeId?, limit: Breach? }

// `existing` is the worst hour of a network that fails without any new solar. `solar` has the
// kilowatts that remain approved at each node, and `hours` has the year's most extreme hours,
// solved with them all. `trust` covers all the bounds that were used, and `check_trust` just those
// of the last check of the year.
pub data Assessment {
  existing: Breach?,
  decisions: List<Decision>,
  rooms: List<Room>,
  solar: List<Int>,
  hours: List<Solved>,
  trust: Trust,
  check_trust: Trust,
}

data ApplicationRow { application: Name, node: Name, kw: Positive }
ApplicationRow is csv.Csv

// Reads the contents of applications.csv.
pub fn read_applications(network: Grid, text: Str) -> List<Application> {
  // The whole kilowatts are never more than was asked for, and less than one is lost.
  claim if succeeds {
    every application in result { is_rounded_down(application) }
  }

  var applications = List<Application>(), names = Set<Text>()
  for (place, row) in tables.records<ApplicationRow>("applications.csv", text) {
    tables.add_new_name(edit names, row.application, place)
    node = network.connection(row.node, place)
    kw = row.kw.floor().to_int() else panic("a Positive is finite")
    applications.push(Application { name: row.application, node, asked_kw: row.kw, kw })
  }

  applications
}

spec fn is_rounded_down(application: Application) -> Bool {
  F64(application.kw) <= application.asked_kw < F64(application.kw) + 1.0
}

// `withdrawn` has the names of the applications that dropped out after they were answered.
pub fn assess(
  study: Study,
  applications: [Application],
  withdrawn: Set<Text> = Set(),
) -> Assessment {
  claim answers(result.decisions, applications)
  claim adds_up(result.decisions, result.solar)
  claim if result.check_trust.holds { is_safe(study, result.decisions, result.solar) }

  // Those who withdrew have nothing, and nobody else gives anything back.
  claim every decision in result.decisions {
    if withdrawn.has(decision.application.name) and result.existing is none {
      decision.change is :withdrawn and decision.kw() == 0 and decision.limit() is none
    } else {
      decision.change is not :withdrawn
    }
  }

  // Nobody has a second cut unless somebody withdrew.
  claim applications.any(application => withdrawn.has(application.name))
    or every decision in result.decisions { decision.change is not :cut(_, _) }

  // Nobody is cut without cause, and no approval needs a later one.
  claim if result.trust.holds and result.existing is none {
    are_fair(study, result.decisions, :first) and are_fair(study, result.decisions, :second)
  }

  // Each size is the plain search's, which knows nothing of later applications or withdrawals.
  claim if result.trust.holds and result.existing is none {
    are_searched(study, result.decisions, :first) and are_searched(study, result.decisions, :second)
  }

  // A network that already fails gets nothing, and no other is refused outright.
  claim if result.trust.holds and result.existing is none { study.passes_all_year(study.unbuilt()) }

  claim if result.existing is some(breach) {
    study.has_breach(breach, study.unbuilt())
      and (every decision in result.decisions {
        decision.kw() == 0 and identical(decision.limit(), some(breach))
      })
      and every room in result.rooms { room.kw == 0 and identical(room.limit, some(breach)) }
  }

  claim if result.existing is none { audit.confirms returned true }
  claim result.rooms.size == study.network.streets.size
    and every i, room in result.rooms { room.street == study.network.streets[i].name }

  claim if result.trust.holds and result.existing is none {
    every i, room in result.rooms { is_room(study, result.solar, study.network.streets[i], room) }
  }

  var trust = Trust()
  requests = applications.map(application => Roof { node: application.node, kw: application.kw })
  (first, dark) = match first_turn(study, requests, edit trust) {
    :answered(found, estimated) => (found, estimated)
    :failing(breach, hours) => return refuse_all(study, applications, breach, hours, trust)
  }

  kept = second_requests(applications, first, withdrawn)
  second = second_turn(study, requests, first, kept, edit trust)
  solar = roofs.total(study, second.approvals)
  checked = check_year(study, dark, solar)
  trust.add(checked.trust)

  left = rooms.sizings(study, solar, survey.likely_hours(checked.sunny), edit trust)
  limits = limits_of(study, first, second, left)
  decisions = decisions_of(applications, withdrawn, first, second, limits)
  streets = rooms_of(study, left, limits.rooms)

  proof turn_is_fair(study, decisions, :first, requests, first, limits.first_turn)
  proof turn_is_fair(study, decisions, :second, kept, second, limits.second_turn)
  proof rooms_are_real(study, solar, left, streets)

  Assessment {
    existing: none,
    decisions,
    rooms: streets,
    solar,
    hours: checked.hours,
    trust,
    check_trust: checked.trust,
  }
}

// An estimate of each dark hour. New solar makes no difference then, so they're made only once.
data Dark { estimates: List<Estimate>, trust: Trust }

// A network that fails without any new solar has its worst hour, and its most extreme ones.
type FirstTurn = answered(Answers, Dark) | failing(Breach, List<Solved>)

// Answers the whole queue, unless the network already fails.
fn first_turn(study: Study, requests: [Roof], edit trust: Trust) -> FirstTurn {
  claim match result {
    :answered(found, dark) => found.are_bounded(requests)
      and dark.is_sound(study)
      and (not trust.holds
        or (study.passes_all_year(study.unbuilt()) and found.are_right(study, requests)))
    :failing(breach, _) => study.has_breach(breach, study.unbuilt())
  }

  // The queue needs only one core for most of its time, so it's answered before the network is
  // known to pass in the dark.
  ((early, early_trust), dark) =
    parallel.both_complete(() => queue.sizings_if_clear(study, requests), () => Dark.of(study))

  trust.add(dark.trust)
  trust.add(early_trust)
  if early is none or not dark.estimates.all(estimate => survey.is_clear(study, estimate)) {
    before = survey_year(study, dark, study.no_solar())
    trust.add(before.trust)
    if study.worst_breach(before.hours) is some(breach) { return :failing(breach, before.hours) }
  }

  :answered(early else answer_queue(study, requests, edit trust), dark)
}

// Each asks for what it was approved, or for nothing if it has withdrawn.
fn second_requests(
  applications: [Application],
  first: Answers,
  withdrawn: Set<Text>,
) -> List<Roof> {
  List.filled_by(applications.size, i => Roof {
    node: applications[i].node,
    kw: if withdrawn.has(applications[i].name) { 0 } else { first.approvals[i].kw },
  })
}

// Answers those who remain, each of whom asks for what it has `kept`. One roof's solar can help
// another's to fit, so without the withdrawn ones they may get less. `_requests` is only for the
// claims.
fn second_turn(
  study: Study,
  _requests: [Roof],
  first: Answers,
  kept: [Roof],
  edit trust: Trust,
) -> Answers {
  claim result.are_bounded(kept)
  claim kept != first.approvals or result.approvals == kept
  claim if trust.holds { old trust.holds }
  claim if trust.holds and first.are_right(study, _requests) { result.are_right(study, kept) }

  // If no kilowatt was given back, each request has already passed on top of the same earlier ones.
  // The search tries the full size first, so it would cut nobody, and would only double the time.
  if kept == first.approvals {
    sizes = kept.map(roof => Sizing { fit: Fit { kw: roof.kw, weakest: none }, failures: [] })

    // Each is the size that the search would give.
    prove every i, roof in kept {
      not first.are_right(study, _requests)
        or sizes[i].fit.is_right(study, built(study, kept[..i]), [roof.node], roof.kw)
    } by {
      search.passing_size_stands(study, built(study, kept[..i]), roof.node, roof.kw)
    }

    return Answers { approvals: kept, sizes }
  }

  answer_queue(study, kept, edit trust)
}

fn answer_queue(study: Study, requests: [Roof], edit trust: Trust) -> Answers {
  suspected = queue.suspects(study, requests, edit trust)
  queue.sizings(study, requests, suspected, edit trust)
}

fn Dark.of(study: Study) -> Dark {
  claim result.is_sound(study)

  var trust = Trust()
  estimates = survey.estimates(study, study.dark_hours, study.no_solar(), edit trust)
  Dark { estimates, trust }
}

// If it can be trusted, there's a true estimate of each dark hour.
spec fn Dark.is_sound(self, study: Study) -> Bool {
  not @trust.holds
    or (@estimates.size == study.dark_hours.size
      and (every i, estimate in @estimates { estimate.hour == study.dark_hours[i] })
      and are_estimates(study, @estimates, study.unbuilt()))
}

// An estimate of each sunny hour, and the year's most extreme hours. `trust` covers just the
// estimates behind these, and none of the bounds that found any size.
data Surveyed { sunny: List<Estimate>, hours: List<Solved>, trust: Trust }

fn survey_year(study: Study, dark: Dark, solar: [Int]) -> Surveyed {
  proved require solar.size == study.network.nodes.size and dark.is_sound(study)
  claim study.are_solved(result.hours, solar)
  claim if result.trust.holds
      and every solved in result.hours { study.limits.allow(solved.outcome) } {
    study.passes_all_year(solar)
  }

  var trust = copy dark.trust
  sunny = survey.estimates(study, study.sunny_hours, solar, edit trust)
  all = dark.estimates + sunny
  proof dark_ignores_solar(study, solar, study.unbuilt())
  prove if dark.trust.holds {
    every hour in 0..study.year.hours.size { all.any(estimate => estimate.hour == hour) }
  }

  hours = survey.extreme_hours(study, all, solar, edit trust)
  Surveyed { sunny, hours, trust }
}

// The last check of every hour, with all that's approved.
fn check_year(study: Study, dark: Dark, solar: [Int]) -> Surveyed {
  proved require solar.size == study.network.nodes.size and dark.is_sound(study)
  claim if result.trust.holds { study.passes_all_year(solar) }

  found = survey_year(study, dark, solar)
  if study.worst_breach(found.hours) is not none { panic("the approvals break a limit") }
  found
}

// What one more kilowatt would break, for each application at each turn and for each street.
data Reasons { first_turn: List<Breach?>, second_turn: List<Breach?>, rooms: List<Breach?> }

fn limits_of(study: Study, first: Answers, second: Answers, left: [Sizing]) -> Reasons {
  proved require first.sizes.size == first.approvals.size
  proved require second.sizes.size == second.approvals.size
  claim have_limits(study, first, result.first_turn)
    and have_limits(study, second, result.second_turn)
  claim result.rooms.size == left.size and every i, sized in left {
    has_limit(study, built(study, second.approvals), sized, result.rooms[i])
  }

  (of_first, of_second) = (questions_of(first), questions_of(second))
  of_rooms = left.map(sized => Question { earlier: second.approvals, sized })
  found = Reasons {
    first_turn: reasons.breaches(study, of_first),
    second_turn: reasons.breaches(study, of_second),
    rooms: reasons.breaches(study, of_rooms),
  }

  // The audit takes one sample from them all.
  questions = of_first + of_second + of_rooms
  if not audit.confirms(study, questions, found.first_turn + found.second_turn + found.rooms) {
    panic("the solver disagrees with a size or its limit")
  }

  found
}

fn questions_of(turn: Answers) -> List<Question> {
  proved require turn.sizes.size == turn.approvals.size
  claim result.size == turn.sizes.size and every i, question in result {
    question.earlier == turn.approvals[..i] and identical(question.sized, turn.sizes[i])
  }

  List.filled_by(turn.sizes.size, i => Question {
    earlier: turn.approvals[..i],
    sized: turn.sizes[i],
  })
}

spec fn have_limits(study: Study, turn: Answers, limits: [Breach?]) -> Bool {
  limits.size == turn.sizes.size == turn.approvals.size and every i, sized in turn.sizes {
    has_limit(study, built(study, turn.approvals[..i]), sized, limits[i])
  }
}

fn decisions_of(
  applications: [Application],
  withdrawn: Set<Text>,
  first: Answers,
  second: Answers,
  limits: Reasons,
) -> List<Decision> {
  List.filled_by(applications.size, i => Decision {
    application: applications[i],
    first: Approval { kw: first.approvals[i].kw, limit: limits.first_turn[i] },
    change: if withdrawn.has(applications[i].name) {
      :withdrawn
    } else if limits.second_turn[i] is some(limit) {
      :cut(second.approvals[i].kw, limit)
    } else {
      :kept
    },
  })
}

fn rooms_of(study: Study, left: [Sizing], limits: [Breach?]) -> List<Room> {
  List.filled_by(left.size, i => Room {
    street: study.network.streets[i].name,
    kw: left[i].fit.kw,
    weakest: left[i].fit.weakest,
    limit: limits[i],
  })
}

fn refuse_all(
  study: Study,
  applications: [Application],
  breach: Breach,
  take hours: List<Solved>,
  trust: Trust,
) -> Assessment {
  first = Approval { kw: 0, limit: breach }
  decisions = applications.map(application => Decision { application, first })
  closed = study.network.streets.map(street => Room {
    street: street.name,
    kw: 0,
    weakest: none,
    limit: breach,
  })

  Assessment {
    existing: breach,
    decisions,
    rooms: closed,
    solar: study.no_solar(),
    hours,
    trust,
    check_trust: trust,
  }
}

// Neither a later application nor its withdrawal changes an earlier approval.
pub proof fn earlier_approvals_stand(
  study: Study,
  first: [Application],
  all: [Application],
  gone_first: Set<Text>,
  gone: Set<Text>,
) {
  require first.size <= all.size, identical(first, all[..first.size])
  require every application in first {
    gone_first.has(application.name) == gone.has(application.name)
  }

  claim if assess(study, first, gone_first) returns alone
      and assess(study, all, gone) returns together
      and alone.trust.holds
      and together.trust.holds {
    every i in 0..first.size { together.decisions[i].kw() == alone.decisions[i].kw() }
  }

  if assess(study, first, gone_first) returns alone
      and assess(study, all, gone) returns together
      and alone.trust.holds
      and together.trust.holds {
    same_start_same_sizes(study, first, all, alone, together)
    if alone.existing is none and together.existing is none {
      same_requests_same_sizes(study, alone.decisions, together.decisions, :second, first.size)
    }
  }
}

// Whoever withdraws, nobody has more than if nobody had. That's also the size that a row says was
// given back, or cut from.
pub proof fn withdrawals_raise_nothing(
  study: Study,
  applications: [Application],
  nobody: Set<Text>,
  withdrawn: Set<Text>,
) {
  require every application in applications { not nobody.has(application.name) }

  claim if assess(study, applications, nobody) returns before
      and assess(study, applications, withdrawn) returns after
      and before.trust.holds
      and after.trust.holds {
    every i, decision in after.decisions {
      decision.kw() <= before.decisions[i].kw() and decision.first.kw == before.decisions[i].kw()
    }
  }

  if assess(study, applications, nobody) returns before
      and assess(study, applications, withdrawn) returns after
      and before.trust.holds
      and after.trust.holds {
    same_start_same_sizes(study, applications, applications, before, after)
  }
}

// Each application has one decision, in order, and gets no more than it asked for.
spec fn answers(decisions: [Decision], applications: [Application]) -> Bool {
  decisions.size == applications.size and every i in 0..decisions.size {
    identical(decisions[i].application, applications[i])
      and decisions[i].kw() <= decisions[i].first.kw <= applications[i].kw
      and (decisions[i].change is :cut(_, _))
        == (decisions[i].kw() != decisions[i].request(:second))
  }
}

// The solar that's modeled at each node is exactly what was approved there.
spec fn adds_up(decisions: [Decision], solar: [Int]) -> Bool {
  (every decision in decisions { decision.kw() == 0 or decision.application.node < solar.size })
    and every node in 0..solar.size {
      solar[node] == decisions.sum(decision => if decision.application.node == node {
        Int(decision.kw())
      } else {
        0
      })
    }
}

// If anything is approved, every hour of the year passes with all of it built.
spec fn is_safe(study: Study, decisions: [Decision], solar: [Int]) -> Bool {
  (every decision in decisions { decision.kw() == 0 }) or study.passes_all_year(solar)
}

// The room passes all year at each node of its street. One more kilowatt at the weakest breaks the
// limit that's given, unless the search reached its ceiling.
spec fn is_room(study: Study, solar: [Int], street: Street, room: Room) -> Bool {
  opaque

  room.street == street.name
    and (every node in street.nodes { study.passes_all_year(plus(solar, node, room.kw)) })
    and if (room.weakest, room.limit) is (some(node), some(breach)) {
      street.nodes.has(node) and study.has_rounded_breach(breach, plus(solar, node, room.kw + 1))
    } else {
      room.kw == search.max_kilowatts and room.weakest is none and room.limit is none
    }
}
