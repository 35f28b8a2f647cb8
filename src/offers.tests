import random
import ./feeders
import ./plan { Assessment }
import ./samples

// The line takes 52.5 kW of export, so 52 kW are approved if the brightest hour has a sun of 1.
fn offers_on_line(hours: Str, sizes: [Kilowatts], allowed: Percent) -> Text {
  study = samples.one_line("1,0,100", hours)
  applications = samples.applications(study, sizes.map(kw => Roof { node: 1, kw }))
  offered = offers_of(study, plan.assess(study, applications), allowed)
  offered.map(offer => "{offer.kw} off {hours_off(offer)}").join("; ")
}

fn offers_of(study: Study, found: Assessment, allowed: Percent) -> List<Offer> {
  assess(study, found.solar, found.decisions, allowed).offers
}

fn hours_off(offer: Offer) -> List<Int> {
  List.filled_by(offer.is_off.size, hour => hour).filter(hour => offer.is_off[hour])
}

// These hours have 12.5%, 50%, 37.5% and none of the energy.
const day = "a,0.25,1,0\nb,1,1,0\nc,0.75,1,0\nnight,0,1,0"

test offers_on_line {
  day, [52], 50.0            => ""
  day, [60], 50.0            => "8 off [1]"
  day, [60], 49.9999999995   => "8 off [1]"
  day, [60], 49.999999998    => "0 off []"
  day, [1_000_000_000], 90.0 => "157 off [1, 2]"
  day, [1000], 99.9999999999 => "948 off [0, 1, 2]"
  day, [60, 20, 1], 50.0     => "8 off [1]; 9 off [1]; 0 off []"
  day, [100, 5], 90.0        => "48 off [1, 2]; 5 off [1]"
}

// Solves one hour by itself. `on` has the kilowatts that are running in each hour.
fn breach_with(study: Study, on: [List<Int>], hour: HourId, node: Size, kw: Int) -> Breach? {
  outcome = study.solve(year.group([hour]), with_added(on[hour], node, kw))[0]
  Breach { hour, cause: try study.limits.cause(outcome) }
}

// An offer is off in the sunny hours that fail with it. Returns what it would break in each.
fn breaches_with(study: Study, on: [List<Int>], node: Size, kw: Int) -> List<Breach> {
  List<HourId>.filled_by(on.size, hour => hour).filter_map(hour => {
    if kw > 0 and study.year.hours[hour].sun > 0.0 {
      breach_with(study, on, hour, node, kw)
    } else {
      none
    }
  })
}

fn percent_lost(study: Study, off: [Breach]) -> F64 {
  hours = study.year.hours
  100.0 * (off.sum(breach => hours[breach.hour].sun) / hours.sum(hour => hour.sun))
}

// Follows the rules for offers in README.md, one hour at a time.
fn check_offers(study: Study, found: Assessment, allowed: Percent) {
  offered = offers_of(study, found, allowed)
  cut = found.decisions.filter(decision => decision.limit() is not none)
  expect offered.map(offer => offer.application) == cut.map(decision => decision.application)

  var on = List.filled(study.year.hours.size, found.solar)
  for i, offer in offered {
    (node, refused) = (offer.application.node, offer.application.kw - cut[i].kw())
    off = breaches_with(study, on, node, offer.kw)
    expect hours_off(offer) == off.map(breach => Int(breach.hour))
    expect offer.limit == off.min_by(breach => -study.limits.excess(breach.cause))
    expect 100.0 * offer.loss(study.year) == percent_lost(study, off)
    expect percent_lost(study, off) <= allowed + 1e-9
    if percent_lost(study, breaches_with(study, on, node, refused)) <= allowed + 1e-9 {
      expect offer.kw == refused and offer.next_loss is none
    } else {
      next = percent_lost(study, breaches_with(study, on, node, offer.kw + 1))
      expect offer.kw < refused and next > allowed + 1e-9
      expect offer.next_loss.map(loss => 100.0 * loss) == next
    }

    for hour, edit solar in on {
      if not off.any(breach => breach.hour == hour) { solar[node] += offer.kw }
    }
  }

  for hour, solar in on {
    expect running(found.solar, offered, hour) == solar
    expect breach_with(study, on, hour, 1, 0) is none
  }
}

fn any_queue(study: Study, edit rng: random.Rng) -> List<Application> {
  feeders.any_queue(study, rng.between(2, 6), edit rng, (edit source) => {
    source.below(1 << [4, 6, 7, 8, 9, 29][source.below(6)])
  })
}

fn any_percent(edit rng: random.Rng) -> Percent { [1.0, 5.0, 20.0, 50.0, 95.0][rng.below(5)] }

test "each offer follows the rules, and every hour passes with them" (seed: u64) {
  set_time_limit(120s)
  study = each(feeders.Kind.all).study(seed)
  var rng = random.new(~seed)
  found = plan.assess(study, any_queue(study, edit rng))
  if found.existing is none { check_offers(study, found, any_percent(edit rng)) }
}

test "after a withdrawal, the others' offers follow the same rules" (seed: u64) {
  set_time_limit(120s)
  study = feeders.any_study(seed)
  var rng = random.new(~seed)
  applications = any_queue(study, edit rng)
  withdrawn = feeders.any_withdrawn(applications, seed)
  found = plan.assess(study, applications, withdrawn)
  if found.existing is none { check_offers(study, found, any_percent(edit rng)) }
}

test "a later offer never changes an earlier one" (seed: u64) {
  set_time_limit(120s)
  study = feeders.any_study(seed)
  var rng = random.new(~seed)
  found = plan.assess(study, any_queue(study, edit rng))
  if found.existing is not none { return }

  allowed = any_percent(edit rng)
  alone = offers_of(study, Assessment { ..found, decisions: found.decisions[..2] }, allowed)
  expect offers_of(study, found, allowed)[..alone.size] == alone
}

// The comparison above would show little if its offers were all 0, or all whole, or never off.
test "the random studies have offers that are partial, and on while an earlier one is off" {
  var partial = 0, overtaking = 0
  for seed in 0..20 {
    study = feeders.any_study(u64(seed))
    var rng = random.new(~u64(seed))
    found = plan.assess(study, any_queue(study, edit rng))
    if found.existing is not none { continue }
    offered = offers_of(study, found, any_percent(edit rng)).filter(offer => offer.kw > 0)
    partial += offered.count(offer => offer.next_loss is not none and offer.limit is not none)
    for i in 1..offered.size {
      if hours_off(offered[i - 1]).any(hour => not offered[i].is_off[hour]) { overtaking += 1 }
    }
  }

  expect partial >= 5 and overtaking >= 3
}

test "a year that's screened in bundles gets the same offers" (seed: u64) {
  set_time_limit(120s)
  study = feeders.crowded_study(seed, feeders.Extent { nodes: 8, hours: 160 })
  var rng = random.new(~seed)
  found = plan.assess(study, any_queue(study, edit rng))
  if found.existing is none { check_offers(study, found, any_percent(edit rng)) }
}
