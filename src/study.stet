// A network, its hours and its limits, and what they say about a given amount of new solar.
// Throughout, `solar` has the kilowatts of new solar at each node.
import parallel
import ./circuit { Circuit }
import ./flow { Outcome, Reading }
import ./grid { Grid }
import ./limits { Cause, Limits }
import ./screen
import ./wide { Walk }
import ./year { Group, HourId, Year, group, groups, lanes }

pub type Study {
  pub readonly network: Grid,
  pub readonly year: Year,
  pub readonly limits: Limits,
  pub readonly circuit: Circuit,
  pub readonly walk: Walk,
  pub readonly sunny_hours: List<HourId>,
  pub readonly dark_hours: List<HourId>,
  pub readonly sunny: List<Group>,
  pub readonly group_of: List<Size>,  // For each sunny hour, its position in `sunny`.
}
  // The quick ways look at the same network and hours as the plain ones.
  claim identical(@circuit, Circuit(@network, @year.loads, @limits))
  claim identical(@walk, Walk(@circuit))
  claim @sunny_hours == @year.sunny_hours() and @dark_hours == @year.dark_hours()
  claim @sunny == groups(@sunny_hours)

pub data Solved { hour: HourId, outcome: Outcome }
pub data Breach { hour: HourId, cause: Cause }

pub fn Study.new(take network: Grid, take year: Year, limits: Limits) -> Study {
  folded = Circuit(network, year.loads, limits)
  sunny_hours = year.sunny_hours()
  var group_of = List<Size>.filled(year.hours.size, 0)
  for i, hour in sunny_hours { group_of[hour] = i / lanes }
  Study {
    group_of,
    walk: Walk(folded),
    dark_hours: year.dark_hours(),
    sunny: groups(sunny_hours),
    sunny_hours,
    circuit: folded,
    network,
    year,
    limits,
  }
}

pub fn Study.no_solar(self) -> List<Int> { List.filled(@network.nodes.size, 0) }

// Whether every hour of a group converges, and is within the limits.
pub fn Study.passes(self, hours: Group, solar: [Int]) -> Bool {
  spec outcomes = @solve(hours, solar)
  claim result == every outcome in outcomes { outcome is :converged(_) and @limits.allow(outcome) }

  @solve(hours, solar).all(outcome => @limits.allow(outcome))
}

pub fn Study.solve(self, hours: Group, solar: [Int]) -> [Outcome; lanes] {
  flow.solve(@network, @year.loads, @year.block(hours), solar)
}

// Returns those of `hours` that may fail with some solar in the range, with the likeliest first.
pub fn Study.suspects(self, hours: [HourId], range: screen.Range) -> List<HourId> {
  screen.suspects(@circuit, @walk, @year, hours, range)
}

// Solves every hour, and returns them in order.
pub fn Study.survey(self, solar: [Int]) -> List<Solved> {
  @solve_all(@sunny + groups(@dark_hours), solar)
}

// Solves the hours that new solar can change, and returns them in order.
pub fn Study.survey_sunny(self, solar: [Int]) -> List<Solved> { @solve_all(@sunny, solar) }

// Solves one hour in detail. Returns none if it doesn't converge.
pub fn Study.readings(self, hour: HourId, solar: [Int]) -> List<Reading>? {
  flow.readings(@network, @year.loads, @year.block(group([hour])), solar)
}

// Solves some hours, and returns them in order.
pub fn Study.solve_all(self, all: [Group], solar: [Int]) -> List<Solved> {
  outcomes = parallel.map(all, hours => @solve(hours, solar))
  var solved = List<Solved>()
  for i, hours in all {
    for lane, hour in hours { solved.push(Solved { hour, outcome: outcomes[i][lane] }) }
  }

  // This also drops the repeats that filled a group's spare lanes.
  solved.sort_by_int(entry => entry.hour)
  solved.dedup_by(entry => entry.hour)
  solved
}

// Returns the hour that is furthest beyond a limit, or the first of them if there's a tie.
pub fn Study.worst_breach(self, hours: [Solved]) -> Breach? {
  breaches = hours.filter_map(solved => {
    Breach { hour: solved.hour, cause: try @limits.cause(solved.outcome) }
  })

  breaches.min_by(breach => -@limits.excess(breach.cause))
}
