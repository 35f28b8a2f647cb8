// Answers the applications, first come first served, and then finds the room on each street.
import csv
import ./grid { Grid, NodeId, Street }
import ./search { Fit, Kilowatts, passes_in_sun, with_added }
import ./study { Breach, Solved, Study }
import ./tables { Name, Positive }

// `kw` is the whole kilowatts that were asked for.
pub data Application { name: Text, node: NodeId, kw: Kilowatts }

// `limit` is what one more kilowatt would break. It's none if the application got all it asked for.
pub data Decision { application: Application, kw: Kilowatts, limit: Breach? }

// The most that one more application could have, at any node of a street. `weakest` is a node that
// can't take one more kilowatt, and `limit` is what that would break.
pub data Room { street: Text, kw: Kilowatts, weakest: NodeId?, limit: Breach? }

// `existing` is the worst hour of a network that fails without any new solar. `solar` has the
// kilowatts that are approved at each node, and `hours` has every hour, solved with them all.
pub data Assessment {
  existing: Breach?,
  decisions: List<Decision>,
  rooms: List<Room>,
  solar: List<Int>,
  hours: List<Solved>,
}

data ApplicationRow { application: Name, node: Name, kw: Positive }
ApplicationRow is csv.Csv

// Reads the contents of applications.csv. A fraction of a kilowatt can't be approved, so it's
// dropped.
pub fn read_applications(network: Grid, text: Str) -> List<Application> {
  var applications = List<Application>(), names = Set<Text>()
  for (place, row) in tables.records<ApplicationRow>("applications.csv", text) {
    tables.add_new_name(edit names, row.application, place)
    node = network.connection(row.node, place)
    kw = row.kw.floor().to_int() else panic("a Positive is finite")
    applications.push(Application { name: row.application, node, kw })
  }

  applications
}

pub fn assess(study: Study, applications: [Application]) -> Assessment {
  before = study.survey(study.no_solar())
  if study.worst_breach(before) is some(breach) {
    decisions = applications.map(application => Decision { application, kw: 0, limit: breach })
    rooms = study.network.streets.map(street => Room {
      street: street.name,
      kw: 0,
      weakest: none,
      limit: breach,
    })

    return Assessment { existing: breach, decisions, rooms, solar: study.no_solar(), hours: before }
  }

  var plan = Plan { solar: study.no_solar(), decisions: [] }
  for application in applications { plan.consider(study, application) }

  // The search skips the dark hours, so this is the check that covers them all.
  hours = study.survey(plan.solar)
  if study.worst_breach(hours) is not none { panic("the approvals break a limit") }
  rooms = study.network.streets.map(street => plan.room(study, street))
  Assessment { existing: none, decisions: plan.decisions, rooms, solar: plan.solar, hours }
}

// `solar` has the kilowatts that are approved at each node.
type Plan { solar: List<Int>, decisions: List<Decision> }

fn Plan.consider(edit self, study: Study, application: Application) {
  fit = search.largest_fit(study, @solar, [application.node], application.kw)
  @decisions.push(Decision { application, kw: fit.kw, limit: @limit_of(study, fit) })
  @solar = with_added(@solar, application.node, fit.kw)
}

fn Plan.room(self, study: Study, street: Street) -> Room {
  // The weakest node is usually far out, and trying it first saves narrowing down the others.
  outermost_first = street.nodes.sorted_by(node => -node)
  fit = search.largest_fit(study, @solar, outermost_first, search.max_kilowatts)
  Room { street: street.name, kw: fit.kw, weakest: fit.weakest, limit: @limit_of(study, fit) }
}

// The search stops at any hour that fails. This finds the one that fails worst.
fn Plan.limit_of(self, study: Study, fit: Fit) -> Breach? {
  hours = study.survey_sunny(with_added(@solar, try fit.weakest, fit.kw + 1))
  study.worst_breach(hours) else panic("the search found that this size fails")
}
