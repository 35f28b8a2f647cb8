// Offers more kilowatts to each application that was cut, if it can be switched off in some hours.
//
// Which offers are on differs from hour to hour, so each lane of the solver has a solar of its own.
// The screen clears most hours, and the solver decides all the others.
import parallel
import ./bounds { Trust }
import ./grid { substation }
import ./plan { Application, Decision }
import ./roofs { Roof }
import ./screen { Range }
import ./search { Kilowatts, with_added }
import ./study { Breach, Solved, Study }
import ./year { HourId, Year, groups, lanes }

pub type Percent = F64 where 0.0 < it < 100.0, "must be above 0 and below 100"

// A loss may be this far above the percentage that's allowed, for rounding.
const loss_margin = 1e-9

// `is_off` has an entry for every hour. `limit` is what the offer would break in its worst hour
// off. `next_loss` is the loss with one more kilowatt, and is none if everything was offered.
pub data Offer {
  application: Application,
  kw: Kilowatts,
  is_off: List<Bool>,
  limit: Breach?,
  next_loss: F64? = none,
}

// The kilowatt-hours that each kilowatt loses.
pub fn Offer.lost_sun(self, modeled: Year) -> F64 {
  var lost = 0.0
  for id, hour in modeled.hours {
    if @is_off[id] { lost += hour.sun }
  }

  lost
}

// The fraction of its energy that the offer loses.
pub fn Offer.loss(self, modeled: Year) -> F64 {
  @lost_sun(modeled) / modeled.hours.sum(hour => hour.sun)
}

fn is_allowed(loss: F64, allowed: Percent) -> Bool { 100.0 * loss <= allowed + loss_margin }

// The kilowatts at each node in an hour: those that are `approved`, and the offers that are on.
pub fn running(approved: [Int], offered: [Offer], hour: HourId) -> List<Int> {
  var solar = copy approved
  for offer in offered {
    if not offer.is_off[hour] { solar[offer.application.node] += offer.kw }
  }

  solar
}

// There's an offer for each application that was cut, in order. `hours` has every hour of the year,
// solved with the offers that are on in it.
pub data Offered { offers: List<Offer>, hours: List<Solved>, trust: Trust }

// `approved` has the kilowatts that were approved at each node, and the study has to pass with
// them.
pub fn assess(study: Study, approved: [Int], decisions: [Decision], allowed: Percent) -> Offered {
  var offered = List<Offer>(), trust = Trust()
  for decision in decisions {
    if decision.kw >= decision.application.kw { continue }
    offer = offer_to(study, approved, offered, decision, allowed, edit trust)
    offered.push(offer)
  }

  all = List<HourId>.filled_by(study.year.hours.size, hour => hour)
  hours = solve(study, approved, offered, Roof { node: substation, kw: 0 }, all)
  if study.worst_breach(hours) is not none { panic("the offers break a limit") }
  Offered { offers: offered, hours, trust }
}

// Nothing assumes that a larger size loses more. As in search.stet, the sizes double from 1 before
// they bisect, since those far above the answer take longest.
fn offer_to(
  study: Study,
  approved: [Int],
  earlier: [Offer],
  decision: Decision,
  allowed: Percent,
  edit trust: Trust,
) -> Offer {
  asked = decision.application
  whole = trial(study, approved, earlier, asked, asked.kw - decision.kw, edit trust)
  if is_allowed(whole.loss(study.year), allowed) { return whole }

  var low = trial(study, approved, earlier, asked, 0, edit trust), high = whole
  while high.kw - low.kw > 1 {
    kw = min(2 * low.kw + 1, (low.kw + high.kw) / 2)
    tried = trial(study, approved, earlier, asked, kw, edit trust)
    if is_allowed(tried.loss(study.year), allowed) { low = tried } else { high = tried }
  }

  Offer { ..low, next_loss: high.loss(study.year) }
}

// Finds the hours in which an offer of this size would be off.
fn trial(
  study: Study,
  approved: [Int],
  earlier: [Offer],
  application: Application,
  kw: Kilowatts,
  edit trust: Trust,
) -> Offer {
  var is_off = List.filled(study.year.hours.size, false)
  if kw == 0 { return Offer { application, kw, is_off, limit: none } }

  added = Roof { node: application.node, kw }
  suspected = suspects(study, approved, earlier, added, edit trust)
  hours = solve(study, approved, earlier, added, suspected.sorted())
  for solved in hours { is_off[solved.hour] = not study.limits.allow(solved.outcome) }

  Offer { application, kw, is_off, limit: study.worst_breach(hours) }
}

// Returns the sunny hours that may fail with `added`, whichever of the earlier offers are on.
fn suspects(
  study: Study,
  approved: [Int],
  earlier: [Offer],
  added: Roof,
  edit trust: Trust,
) -> List<HourId> {
  var most = with_added(approved, added.node, added.kw)
  for offer in earlier { most[offer.application.node] += offer.kw }

  range = Range { least: approved, most, extra: study.no_solar() }
  bounds.suspects(study, study.sunny_hours, range, edit trust)
}

// Solves each of the hours with what's running in it, and with `added` too.
fn solve(
  study: Study,
  approved: [Int],
  offered: [Offer],
  added: Roof,
  hours: [HourId],
) -> List<Solved> {
  outcomes = parallel.map(groups(hours), ids => {
    solar = ids.map(hour => with_added(running(approved, offered, hour), added.node, added.kw))
    study.solve_each(ids, solar)
  })

  List.filled_by(hours.size, i => Solved {
    hour: hours[i],
    outcome: outcomes[i / lanes][i % lanes],
  })
}
