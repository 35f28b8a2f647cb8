import random
import ./feeders { Extent }
import ./model { Sample }
import ./plain
import ./report
import ./samples
import ./search { with_added }

data Request { site: u8, kw: u8 }
type Requests = List<Request> where it.size <= 6

fn roofs_of(study: Study, requests: [Request]) -> List<Roof> {
  requests.map(request => {
    site = 1 + Int(request.site) % (study.network.nodes.size - 1)
    Roof { node: samples.node_called(study, "n{site}"), kw: request.kw }
  })
}

fn applications_of(study: Study, requests: [Request]) -> List<Application> {
  samples.applications(study, roofs_of(study, requests))
}

fn site_of(study: Study, node: NodeId) -> Int { model.site_number(study.network.nodes[node].name) }

// How far the plain solver finds the worst of all hours to be beyond a limit. Below 0 is a pass.
fn plain_excess(sample: Sample, solar: [Int]) -> F64 {
  var worst = -1.0
  for hour in sample.hours {
    meters = sample.solve(hour, solar) else return F64.infinity()
    for meter in meters[1..] {
      for excess in [meter.voltage - 1.05, 0.95 - meter.voltage, meter.loading - 1.0] {
        if excess > worst { worst = excess }
      }
    }
  }

  worst
}

// Checks that the equipment that's named is at its limit in the hour that's named, and that no
// other is further beyond one. The program keeps a margin of 1e-6.
fn check_limit(sample: Sample, study: Study, solar: [Int], breach: Breach) {
  meters = sample.solve(sample.hours[breach.hour], solar) else panic("the samples are mild")
  excess = match breach.cause {
    :high_voltage(at) => meters[site_of(study, at.node)].voltage - 1.05
    :low_voltage(at) => 0.95 - meters[site_of(study, at.node)].voltage
    :overload(at) => meters[site_of(study, at.node)].loading - 1.0
    :unconverged => panic("the samples are mild")
  }

  expect excess > -1.1e-6 and excess > plain_excess(sample, solar) - 2e-7
}

test "the plain solver finds each approval safe, and one more kilowatt unsafe" (
  seed: u64,
  requests: Requests,
) {
  sample = model.any_sample(seed)
  study = samples.study_of(sample)
  applications = applications_of(study, requests)
  found = assess(study, applications)
  expect found.decisions.map(decision => decision.application) == applications

  var solar = List.filled(sample.sites.size, 0)
  if found.existing is some(breach) {
    check_limit(sample, study, solar, breach)
    expect found.decisions.all(decision => decision.kw() == 0 and decision.limit() == breach)
    return
  }

  for i, decision in found.decisions {
    site = site_of(study, decision.application.node)
    solar[site] += decision.kw()
    expect plain_excess(sample, solar) < 0.0
    expect decision.kw() <= requests[i].kw
    expect (decision.limit() is none) == (decision.kw() == requests[i].kw)
    if decision.limit() is some(breach) {
      var more = copy solar
      more[site] += 1
      check_limit(sample, study, more, breach)
    }
  }
}

test "later applications don't change earlier answers" (
  seed: u64,
  first: Requests,
  later: Requests,
) {
  study = samples.study_of(model.any_sample(seed))
  alone = assess(study, applications_of(study, first)).decisions
  expect assess(study, applications_of(study, first + later)).decisions[..first.size] == alone
}

test "a street's room can be had at each of its nodes, and no more at the weakest" (
  seed: u64,
  requests: Requests,
) {
  sample = model.any_sample(seed)
  study = samples.study_of(sample)
  applications = applications_of(study, requests)
  found = assess(study, applications)
  expect found.rooms.map(room => room.street) == study.network.streets.map(street => street.name)
  if found.existing is some(breach) {
    expect found.rooms.all(room => room.kw == 0 and room.limit == breach)
    return
  }

  var solar = List.filled(sample.sites.size, 0)
  for decision in found.decisions {
    solar[site_of(study, decision.application.node)] += decision.kw()
  }

  for i, room in found.rooms {
    for node in study.network.streets[i].nodes {
      expect plain_excess(sample, with_added(solar, site_of(study, node), room.kw)) < 0.0
    }

    (some(weakest), some(breach)) = (room.weakest, room.limit) else panic("every link has a rating")
    expect study.network.streets[i].nodes.has(weakest)
    check_limit(sample, study, with_added(solar, site_of(study, weakest), room.kw + 1), breach)
  }
}

fn approvals(hours: Str, sizes: [Kilowatts]) -> List<Int> {
  study = samples.one_line("1,0,100", hours)
  applications = samples.applications(study, sizes.map(kw => Roof { node: 1, kw }))
  assess(study, applications).decisions.map(decision => Int(decision.kw()))
}

test "the first to ask is served first, even if the others are smaller" {
  expect approvals("noon,1,1,0", [50, 1, 5, 1]) == [50, 1, 1, 0]
  expect approvals("noon,1,1,0", [search.max_kilowatts, 1]) == [52, 0]
  expect approvals("noon,1,1,0", []) == []
}

test "nothing is approved if a dark hour is out of range or doesn't converge" {
  expect approvals("noon,1,1,0\nnight,0,1,{each(60, 300)}", [1]) == [0]
}

fn check_against_plain(study: Study, applications: [Application], withdrawn: Set<Text> = Set()) {
  slow = plain.assess(study, applications, withdrawn)
  quick = assess(study, applications, withdrawn)
  expect quick.existing == slow.existing and quick.solar == slow.solar
  expect quick.decisions == slow.decisions
  expect quick.rooms == slow.rooms
  expect report.extremes(study, quick.hours) == report.extremes(study, slow.hours)
}

test "every answer is the plain search's" (seed: u64, requests: Requests) {
  study = feeders.any_study(seed)
  check_against_plain(study, applications_of(study, requests))
}

test "a study that repeats hours gets the plain search's answers" (seed: u64, requests: Requests) {
  study = feeders.with_repeats(feeders.any_study(seed), seed)
  check_against_plain(study, applications_of(study, requests))
}

// Each hour that's kept for a size costs a sketch, and perhaps a solution of the whole network.
test "no size is tried in an hour that repeats an earlier one" (seed: u64, requests: Requests) {
  once = each(feeders.Kind.all).study(seed)
  study = feeders.with_repeats(once, seed)
  if study.worst_breach(plain.solve_year(study, study.no_solar())) is not none { return }

  var trust = Trust()
  asked = roofs_of(study, requests)
  suspected = queue.suspects(study, asked, edit trust)
  expect suspected.all(hour => hour < once.year.hours.size)

  answered = queue.sizings(study, asked, suspected, edit trust)
  solar = roofs.total(study, answered.approvals)
  likely = survey.likely_hours(survey.estimates(study, study.sunny_hours, solar, edit trust))
  for sized in answered.sizes + rooms.sizings(study, solar, likely, edit trust) {
    expect (sized.failures else continue).all(failure => failure.hour < once.year.hours.size)
  }
}

test "an odd study gets the plain search's answers" (seed: u64) {
  set_time_limit(120s)
  study = feeders.odd_study(seed)
  var rng = random.new(~seed)
  applications = feeders.any_queue(study, rng.below(7), edit rng, (edit source) => {
    source.below(1 << [1, 4, 4, 7, 7, 14, 29][source.below(7)])
  })

  check_against_plain(study, applications)
}

// Asks for about 400 kW in all, which is more than most of the crowded studies can take.
fn crowded_case(seed: u64, most: Extent, queue_size: Int) -> (Study, List<Application>) {
  study = feeders.crowded_study(seed, most)
  var rng = random.new(~seed)
  applications = feeders.any_queue(study, queue_size, edit rng, (edit source) => {
    source.between(0, if source.chance(0.03) { 100 } else { 800 / queue_size })
  })

  (study, applications)
}

fn check_crowded(seed: u64, most: Extent, queue_size: Int) {
  (study, applications) = crowded_case(seed, most, queue_size)
  check_against_plain(study, applications)
}

test "a long queue gets the plain search's answers" (seed: u64) {
  set_time_limit(120s)
  check_crowded(seed, Extent { nodes: 24, hours: 40 }, 200)
}

test "a deep tree gets the plain search's answers" (seed: u64) {
  set_time_limit(120s)
  check_crowded(seed, Extent { nodes: 160, hours: 16 }, 16)
}

test "a year that needs several waves of review gets the plain search's answers" (seed: u64) {
  set_time_limit(120s)
  check_crowded(seed, Extent { nodes: 8, hours: 400 }, 10)
}

// The comparisons above would show little if their studies failed from the start, or cut nobody.
test "crowded studies have approvals and cuts, and more suspects than three waves hold" {
  var telling = 0
  for seed in 0..10 {
    (study, applications) = crowded_case(u64(seed), Extent { nodes: 8, hours: 400 }, 10)
    decisions = assess(study, applications).decisions
    requests = applications.map(asked => Roof { node: asked.node, kw: asked.kw })
    var trust = Trust()
    if decisions.any(decision => decision.kw() > 0)
        and decisions.any(decision => decision.limit() is not none)
        and queue.suspects(study, requests, edit trust).size > 100 {
      telling += 1
    }
  }

  expect telling >= 7
}

// The hours that are watched depend on the whole queue, and these once changed a limit's last
// digits.
test "a later application doesn't change even the value of an earlier limit" {
  study = samples.study_of(model.any_sample(157))
  first = [Request { site: 0, kw: 80 }, Request { site: 247, kw: 145 }]
  all = applications_of(study, first + [Request { site: 39, kw: 119 }])
  expect assess(study, all).decisions[..2] == assess(study, all[..2]).decisions
}

test "withdrawals get the plain way's answers" (seed: u64, requests: Requests) {
  set_time_limit(120s)
  study = each(feeders.Kind.all).study(seed)
  applications = applications_of(study, requests)
  check_against_plain(study, applications, feeders.any_withdrawn(applications, seed))
}

test "a withdrawal changes a row only to cut it, and the plain solver finds each cut right" (
  seed: u64,
  requests: Requests,
) {
  sample = if each(false, true) { model.forked_sample(seed) } else { model.any_sample(seed) }
  study = samples.study_of(sample)
  applications = applications_of(study, requests)
  withdrawn = feeders.any_withdrawn(applications, seed)
  (before, after) = (assess(study, applications), assess(study, applications, withdrawn))
  if before.existing is not none {
    expect after.decisions == before.decisions
    return
  }

  var solar = List.filled(sample.sites.size, 0)
  for i, earlier in before.decisions {
    (decision, site) = (after.decisions[i], site_of(study, earlier.application.node))
    solar[site] += decision.kw()
    expect plain_excess(sample, solar) < 0.0
    if withdrawn.has(earlier.application.name) {
      expect decision.kw() == 0
        and decision.change is :withdrawn
        and decision.first == earlier.first
    } else if decision.kw() < earlier.kw() {
      expect decision.change is :cut(_, _) and decision.first == earlier.first
      breach = decision.limit() else panic("a cut has a limit")
      check_limit(sample, study, with_added(solar, site, 1), breach)
    } else {
      expect decision == earlier
    }
  }
}

// Each roof asks for more than its line can carry.
fn filled_case(seed: u64) -> (Study, List<Application>, Set<Text>) {
  study = feeders.forked_study(seed)
  applications = applications_of(study, List.filled_by(4, i => Request { site: u8(i + 1), kw: 99 }))
  (study, applications, feeders.any_withdrawn(applications, seed))
}

test "a withdrawal from lines that are full gets the plain way's answers" (seed: u64) {
  (study, applications, withdrawn) = filled_case(seed)
  check_against_plain(study, applications, withdrawn)
}

// The other random studies hardly ever have a second cut.
test "some withdrawals from full lines cut another approval, and some don't" {
  var cutting = 0, harmless = 0
  for seed in 0..40 {
    (study, applications, withdrawn) = filled_case(u64(seed))
    decisions = assess(study, applications, withdrawn).decisions
    if decisions.any(decision => decision.change is :cut(_, _)) {
      cutting += 1
    } else if decisions.any(decision => decision.change is :withdrawn and decision.first.kw > 0) {
      harmless += 1
    }
  }

  expect cutting >= 5 and harmless >= 5
}

test "whoever withdraws, each approval is safe without the later ones, and no earlier one changes" (
  seed: u64,
) {
  (study, applications, withdrawn) = filled_case(seed)
  before = assess(study, applications).decisions
  after = assess(study, applications, withdrawn).decisions
  var solar = study.no_solar()
  for i, decision in after {
    solar[decision.application.node] += decision.kw()
    expect study.worst_breach(plain.solve_year(study, solar)) is none
    expect decision.kw() <= before[i].kw()

    so_far = applications[..i + 1]
    gone = Set.of(so_far.map(one => one.name).filter(name => withdrawn.has(name)))
    expect assess(study, so_far, gone).decisions == after[..i + 1]
    expect assess(study, applications, gone).decisions[..i + 1] == after[..i + 1]
  }
}

test "beside a farm that's cut for voltage, every answer is the plain search's" (
  seed: u64,
  requests: Requests,
) {
  set_time_limit(120s)
  (study, _) = feeders.farm_study(seed)
  farm = Roof { node: samples.node_called(study, "n2"), kw: 10_000 }
  applications = samples.applications(study, [farm] + roofs_of(study, requests))
  check_against_plain(study, applications, feeders.any_withdrawn(applications, seed))
}
