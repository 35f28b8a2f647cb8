// A network, its hours and its limits, and what they say about a given amount of new solar.
// Throughout, `solar` has the kilowatts of new solar at each node.
import parallel
import ./flow { Outcome, Reading }
import ./grid { Grid }
import ./limits { Cause, Limits }
import ./year { Block, HourId, Year }

pub type Study {
  pub readonly network: Grid,
  pub readonly year: Year,
  pub readonly limits: Limits,
  pub readonly sunny: List<Block>,
  pub readonly dark: List<Block>,
}

pub data Solved { hour: HourId, outcome: Outcome }
pub data Breach { hour: HourId, cause: Cause }

pub fn Study.new(take network: Grid, take year: Year, limits: Limits) -> Study {
  sunny = year.sunny_blocks()
  dark = year.dark_blocks()
  Study { network, year, limits, sunny, dark }
}

pub fn Study.no_solar(self) -> List<Int> { List.filled(@network.nodes.size, 0) }

// Whether every hour of a block converges, and is within the limits.
pub fn Study.passes(self, block: Block, solar: [Int]) -> Bool {
  spec outcomes = flow.solve(@network, @year.loads, block, solar)
  claim result == every outcome in outcomes { outcome is :converged(_) and @limits.allow(outcome) }

  flow.solve(@network, @year.loads, block, solar).all(outcome => @limits.allow(outcome))
}

// Solves every hour, and returns them in order.
pub fn Study.survey(self, solar: [Int]) -> List<Solved> {
  in_order(@solve_all(@sunny, solar) + @solve_all(@dark, solar))
}

// Solves the hours that new solar can change, and returns them in order.
pub fn Study.survey_sunny(self, solar: [Int]) -> List<Solved> {
  in_order(@solve_all(@sunny, solar))
}

// Solves one hour in detail. Returns none if it doesn't converge.
pub fn Study.readings(self, hour: HourId, solar: [Int]) -> List<Reading>? {
  flow.readings(@network, @year.loads, @year.block([hour]), solar)
}

fn Study.solve_all(self, blocks: [Block], solar: [Int]) -> List<Solved> {
  outcomes = parallel.map(blocks, block => flow.solve(@network, @year.loads, block, solar))
  var solved = List<Solved>()
  for i, block in blocks {
    for lane, hour in block.hours { solved.push(Solved { hour, outcome: outcomes[i][lane] }) }
  }

  solved
}

// Also drops the repeats that filled a block's spare lanes.
fn in_order(take solved: List<Solved>) -> List<Solved> {
  solved.sort_by_int(entry => entry.hour)
  solved.dedup_by(entry => entry.hour)
  solved
}

// Returns the hour that is furthest beyond a limit, or the first of them if there's a tie.
pub fn Study.worst_breach(self, hours: [Solved]) -> Breach? {
  breaches = hours.filter_map(solved => {
    Breach { hour: solved.hour, cause: try @limits.cause(solved.outcome) }
  })

  breaches.min_by(breach => -@limits.excess(breach.cause))
}
