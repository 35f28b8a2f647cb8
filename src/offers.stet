// Offers more kilowatts to each application that was cut, if it can be switched off in some hours.
//
// Which offers are on differs from hour to hour, so each lane of the solver has a solar of its own.
// The screen clears most hours, and the solver decides all the others.
part proofs/offers

import ./bounds { Trust }
import ./decision { Application, Decision }
import ./grid { NodeId, substation }
import ./roofs { Roof }
import ./screen { Range }
import ./search { Kilowatts, plus, with_added }
import ./study { Breach, Solved, Study }
import ./year { HourId, Year }

pub type Percent = F64 where 0.0 < it < 100.0, "must be above 0 and below 100"

// A loss may be this far above the percentage that's allowed, for rounding.
const loss_margin = 1e-9

// `is_off` has an entry for every hour. `limit` is what the offer would break in its worst hour
// off. `next_loss` is the loss with one more kilowatt, and is none if everything was offered.
pub data Offer {
  application: Application,
  kw: Kilowatts,
  is_off: List<Bool>,
  limit: Breach?,
  next_loss: F64? = none,
}

// The kilowatt-hours that each kilowatt loses.
pub fn Offer.lost_sun(self, modeled: Year) -> F64 {
  claim identical(result, sun_in(modeled, @is_off, modeled.hours.size))

  var lost = 0.0
  for id, hour in modeled.hours {
    if @is_off[id] { lost += hour.sun }
  }

  lost
}

// The fraction of its energy that the offer loses.
pub fn Offer.loss(self, modeled: Year) -> F64 {
  claim identical(result, loss_of(modeled, @is_off))

  @lost_sun(modeled) / modeled.hours.sum(hour => hour.sun)
}

fn is_allowed(loss: F64, allowed: Percent) -> Bool { 100.0 * loss <= allowed + loss_margin }

// The kilowatts at each node in an hour: those that are `approved`, and the offers that are on.
pub fn running(approved: [Int], offered: [Offer], hour: HourId) -> List<Int> {
  claim result == solar_in(approved, offered, hour)

  var solar = copy approved
  for offer in offered {
    if not offer.is_off[hour] { solar[offer.application.node] += offer.kw }
  }

  solar
}

// There's an offer for each application that was cut and isn't withdrawn, in order. `hours` has
// every hour of the year, solved with the offers that are on in it.
pub data Offered { offers: List<Offer>, hours: List<Solved>, trust: Trust }

// `approved` has the kilowatts that were approved at each node, and the study has to pass with
// them.
pub fn assess(study: Study, approved: [Int], decisions: [Decision], allowed: Percent) -> Offered {
  // Every hour passes, and none is left out of `hours`. This relies on no bounds.
  claim result.hours.size == study.year.hours.size and every hour, solved in result.hours {
    solar = solar_in(approved, result.offers, hour)
    solved.hour == hour
      and identical(solved.outcome, study.outcome(hour, solar))
      and not study.fails_in(hour, solar)
  }

  spec was_cut = decisions.filter(
    decision => decision.change is not :withdrawn and decision.kw() < decision.application.kw
  )
  claim result.offers.size == was_cut.size and every i, offer in result.offers {
    offer.is_sound(study, approved, result.offers[..i], was_cut[i], allowed)
  }

  // Each offer is to an application that hasn't withdrawn.
  claim every offer in result.offers {
    any decision in decisions {
      decision.change is not :withdrawn and identical(decision.application, offer.application)
    }
  }

  claim if result.trust.holds { are_offers(study, approved, was_cut, allowed, result.offers) }

  cut = decisions.filter(
    decision => decision.change is not :withdrawn and decision.kw() < decision.application.kw
  )
  var offered = List<Offer>(), trust = Trust()
  for done, decision in cut {
    invariant offered.size == done and every i, offer in offered {
      offer.is_sound(study, approved, offered[..i], cut[i], allowed)
        and (not trust.holds or offer.is_fair(study, approved, offered[..i], cut[i], allowed))
    }

    offer = offer_to(study, approved, offered, decision, allowed, edit trust)
    offered.push(offer)
  }

  all = List<HourId>.filled_by(study.year.hours.size, hour => hour)
  hours = solve(study, approved, offered, Roof { node: substation, kw: 0 }, all)
  if study.worst_breach(hours) is not none { panic("the offers break a limit") }
  Offered { offers: offered, hours, trust }
}

// Nothing assumes that a larger size loses more. As in search.stet, the sizes double from 1 before
// they bisect, since those far above the answer take longest.
fn offer_to(
  study: Study,
  approved: [Int],
  earlier: [Offer],
  decision: Decision,
  allowed: Percent,
  edit trust: Trust,
) -> Offer {
  proved require decision.kw() < decision.application.kw
  claim result.is_sound(study, approved, earlier, decision, allowed)
  claim if trust.holds {
    old trust.holds and result.is_fair(study, approved, earlier, decision, allowed)
  }

  asked = decision.application
  refused: Kilowatts = asked.kw - decision.kw()
  whole = trial(study, approved, earlier, asked, refused, edit trust)
  if is_allowed(whole.loss(study.year), allowed) { return whole }

  var low = trial(study, approved, earlier, asked, 0, edit trust), high = whole
  while high.kw - low.kw > 1 {
    invariant low.kw < high.kw <= refused and identical(low.application, asked)
    invariant low.has_cause(study, approved, earlier)
    invariant is_within(loss_of(study.year, low.is_off), allowed) or low.kw == 0
    invariant if trust.holds {
      site = Site { approved, earlier, node: asked.node }
      old trust.holds
        and low.is_off == site.hours_off(study, low.kw)
        and high.is_off == site.hours_off(study, high.kw)
        and not site.allows(study, allowed, high.kw)
        and not site.allows(study, allowed, refused)
        and site.narrowed(study, allowed, low.kw, high.kw)
          == site.narrowed(study, allowed, 0, refused)
    }

    kw = min(2 * low.kw + 1, (low.kw + high.kw) / 2)
    tried = trial(study, approved, earlier, asked, kw, edit trust)
    if is_allowed(tried.loss(study.year), allowed) { low = tried } else { high = tried }
  }

  Offer { ..low, next_loss: high.loss(study.year) }
}

// Finds the hours in which an offer of this size would be off.
fn trial(
  study: Study,
  approved: [Int],
  earlier: [Offer],
  application: Application,
  kw: Kilowatts,
  edit trust: Trust,
) -> Offer {
  claim identical(result.application, application) and result.kw == kw and result.next_loss is none
  claim result.has_cause(study, approved, earlier)
  claim if trust.holds {
    old trust.holds
      and result.is_off == Site { approved, earlier, node: application.node }.hours_off(study, kw)
  }

  var is_off = List.filled(study.year.hours.size, false)
  if kw == 0 { return Offer { application, kw, is_off, limit: none } }

  added = Roof { node: application.node, kw }
  suspected = suspects(study, approved, earlier, added, edit trust)
  hours = solve(study, approved, earlier, added, suspected)
  for done, solved in hours {
    invariant is_off.size == study.year.hours.size and every hour, is_marked in is_off {
      is_marked == any i in 0..done {
        hours[i].hour == hour and not study.limits.allow(hours[i].outcome)
      }
    }

    if not study.limits.allow(solved.outcome) { is_off[solved.hour] = true }
  }

  spec site = Site { approved, earlier, node: application.node }
  prove every hour, is_marked in is_off { not is_marked or site.is_off(study, hour, kw) }
  prove every hour in suspected { is_off[hour] or not site.is_off(study, hour, kw) }
  prove every hour, is_marked in is_off {
    not trust.holds or is_marked == site.is_off(study, hour, kw)
  }

  Offer { application, kw, is_off, limit: study.worst_breach(hours) }
}

// Returns the sunny hours that may fail with `added`, whichever of the earlier offers are on.
// They're in order, so that the first of several equally bad ones is named.
fn suspects(
  study: Study,
  approved: [Int],
  earlier: [Offer],
  added: Roof,
  edit trust: Trust,
) -> List<HourId> {
  require approved.size == study.network.nodes.size
  claim every hour in result { study.year.is_sunny(hour) }
  claim if trust.holds {
    old trust.holds and every hour in study.sunny_hours {
      result.has(hour)
        or not study.fails_in(hour, plus(solar_in(approved, earlier, hour), added.node, added.kw))
    }
  }

  var most = with_added(approved, added.node, added.kw)
  for i, offer in earlier {
    invariant most.size == approved.size and every hour in 0..study.year.hours.size {
      every node, kw in most {
        approved[node]
            + kw_on(earlier[..i], hour, node)
            + (if node == added.node { Int(added.kw) } else { 0 })
          <= kw
      }
    }

    most[offer.application.node] += offer.kw
  }

  range = Range { least: approved, most, extra: study.no_solar() }
  suspected = bounds.suspects(study, study.sunny_hours, range, edit trust)
  prove every hour in study.sunny_hours {
    not trust.holds
      or suspected.has(hour)
      or not study.fails_in(hour, plus(solar_in(approved, earlier, hour), added.node, added.kw))
  } by {
    solar = plus(solar_in(approved, earlier, hour), added.node, added.kw)
    prove range.covers(solar)
    bounds.others_pass(study, study.sunny_hours, range, suspected, solar)
  }

  suspected.sorted()
}

// Solves each of the hours with what's running in it, and with `added` too.
fn solve(
  study: Study,
  approved: [Int],
  offered: [Offer],
  added: Roof,
  hours: [HourId],
) -> List<Solved> {
  claim result.size == hours.size and every i, solved in result {
    solar = plus(solar_in(approved, offered, hours[i]), added.node, added.kw)
    solved.hour == hours[i]
      and solved.hour < study.year.hours.size
      and identical(solved.outcome, study.outcome(hours[i], solar))
  }

  study.solve_trials(
    hours,
    i => with_added(running(approved, offered, hours[i]), added.node, added.kw),
  )
}
