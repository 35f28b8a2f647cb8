// The plain way to assess a study, which the quick way has to agree with. It searches for every
// size by solving every sunny hour, and uses no estimate, screen or sketch.
import ./bounds { Trust }
import ./decision { Application, Approval, Decision }
import ./grid { NodeId }
import ./plan { Assessment, Room }
import ./search { Fit, with_added }
import ./study { Breach, Solved, Study }
import ./year { groups }

// Solves every hour in full, and returns them in order.
pub fn solve_year(study: Study, solar: [Int]) -> List<Solved> {
  study.solve_all(study.sunny + groups(study.dark_hours), solar)
}

// The same, of the hours that new solar can change.
pub fn solve_sunny(study: Study, solar: [Int]) -> List<Solved> {
  study.solve_all(study.sunny, solar)
}

pub fn assess(
  study: Study,
  applications: [Application],
  withdrawn: Set<Text> = Set(),
) -> Assessment {
  before = solve_year(study, study.no_solar())
  if study.worst_breach(before) is some(breach) {
    first = Approval { kw: 0, limit: breach }
    decisions = applications.map(application => Decision { application, first })
    rooms = study.network.streets.map(street => Room {
      street: street.name,
      kw: 0,
      weakest: none,
      limit: breach,
    })

    return Assessment {
      existing: breach,
      decisions,
      rooms,
      solar: study.no_solar(),
      hours: before,
      trust: Trust(),
      check_trust: Trust(),
    }
  }

  var solar = study.no_solar(), decisions = List<Decision>()
  for application in applications {
    fit = search.largest_fit(study, solar, [application.node], application.kw)
    first = Approval { kw: fit.kw, limit: limit_of(study, solar, fit) }
    decisions.push(Decision { application, first })
    solar[application.node] += fit.kw
  }

  // Those who remain are answered again, in order, each asking for what it was approved.
  solar = study.no_solar()
  for edit decision in decisions {
    (application, approved) = (decision.application, decision.first.kw)
    if withdrawn.has(application.name) {
      decision.change = :withdrawn
      continue
    }

    fit = search.largest_fit(study, solar, [application.node], approved)
    if fit.kw < approved {
      decision.change = :cut(fit.kw, limit_of(study, solar, fit) else panic("a cut has a limit"))
    }

    solar[application.node] += fit.kw
  }

  hours = solve_year(study, solar)
  rooms = study.network.streets.map(street => {
    nodes: List<NodeId> = street.nodes.sorted_by(node => -node)
    fit = search.largest_fit(study, solar, nodes, search.max_kilowatts)
    Room {
      street: street.name,
      kw: fit.kw,
      weakest: fit.weakest,
      limit: limit_of(study, solar, fit),
    }
  })

  Assessment {
    existing: none,
    decisions,
    rooms,
    hours,
    solar,
    trust: Trust(),
    check_trust: Trust(),
  }
}

fn limit_of(study: Study, solar: [Int], fit: Fit) -> Breach? {
  more = with_added(solar, try fit.weakest, fit.kw + 1)
  worst = try study.worst_breach(solve_sunny(study, more))
  Breach { ..worst, cause: worst.cause.rounded() }
}
