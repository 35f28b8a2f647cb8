// A network, its hours and its limits, and what they say about a given amount of new solar.
// Throughout, `solar` has the kilowatts of new solar at each node.
import parallel
import ./circuit { Circuit }
import ./flow { Outcome, Reading }
import ./grid { Grid }
import ./limits { Cause, Limits }
import ./scalar
import ./wide { Walk }
import ./year { Block, Group, HourId, Lane, Year, group, groups, lanes }

pub type Study {
  pub readonly network: Grid,
  pub readonly year: Year,
  pub readonly limits: Limits,
  pub readonly circuit: Circuit,
  pub readonly walk: Walk,
  pub readonly sunny_hours: List<HourId>,
  pub readonly distinct_hours: List<HourId>,  // The sunny hours that don't repeat an earlier one.
  pub readonly dark_hours: List<HourId>,
  pub readonly sunny: List<Group>,
  pub readonly group_of: List<Size>,  // For each sunny hour, its position in `sunny`.
}
  // The quick ways look at the same network and hours as the plain ones.
  claim identical(@circuit, Circuit(@network, @year.loads, @limits))
  claim identical(@walk, Walk(@circuit))
  claim @sunny_hours == @year.sunny_hours() and @dark_hours == @year.dark_hours()
  claim @sunny == groups(@sunny_hours)

  // Every hour of the year is in one of the two lists, and each sunny one has a lane.
  claim every hour in 0..@year.hours.size {
    if @year.is_sunny(hour) { @sunny_hours.has(hour) } else { @dark_hours.has(hour) }
  }
  claim every hour in @sunny_hours { @year.is_sunny(hour) }
  claim every hour in @dark_hours { hour < @year.hours.size and not @year.is_sunny(hour) }
  claim year.are_grouped(@sunny_hours, @sunny)
  claim every hour in @sunny_hours { @distinct_hours.any(kept => @year.are_alike(kept, hour)) }

pub data Solved { hour: HourId, outcome: Outcome }
pub data Breach { hour: HourId, cause: Cause }

pub fn Study.new(take network: Grid, take year: Year, limits: Limits) -> Study {
  claim identical(result.limits, limits)

  folded = Circuit(network, year.loads, limits)
  sunny_hours = year.sunny_hours()
  var group_of = List<Size>.filled(year.hours.size, 0)
  for i, hour in sunny_hours { group_of[hour] = i / lanes }
  Study {
    group_of,
    walk: Walk(folded),
    distinct_hours: year.without_repeats(sunny_hours),
    dark_hours: year.dark_hours(),
    sunny: groups(sunny_hours),
    sunny_hours,
    circuit: folded,
    network,
    year,
    limits,
  }
}

pub spec fn Study.unbuilt(self) -> [Int] { range_list(0, @network.nodes.size).map(_ => 0) }

pub fn Study.no_solar(self) -> List<Int> {
  claim result == @unbuilt()

  List.filled(@network.nodes.size, 0)
}

// What the solver finds in one hour.
pub spec fn Study.outcome(self, id: Int, solar: [Int]) -> Outcome {
  opaque

  claim result is :unconverged or 0 <= id < @year.hours.size

  hour = @year.hours.get(id) else return :unconverged
  scalar.outcome(@network, @year.loads, @inputs(hour, solar))
}

spec fn Study.inputs(self, hour: year.Hour, solar: [Int]) -> scalar.Inputs {
  scalar.Inputs {
    source: hour.source,
    levels: @year.loads.map(load => hour.shape(load.shape)),
    output: solar.map(kw => scalar.output(scalar.float(kw), hour.sun)),
  }
}

// This hour doesn't converge, or isn't within the limits.
pub spec fn Study.fails_in(self, hour: Int, solar: [Int]) -> Bool {
  0 <= hour < @year.hours.size and not @limits.allow(@outcome(hour, solar))
}

pub spec fn Study.passes_in(self, hours: [HourId], solar: [Int]) -> Bool {
  every hour in hours { not @fails_in(hour, solar) }
}

pub spec fn Study.passes_all_year(self, solar: [Int]) -> Bool {
  every hour in 0..@year.hours.size { not @fails_in(hour, solar) }
}

// The solver finds that cause in that hour.
pub spec fn Study.has_breach(self, breach: Breach, solar: [Int]) -> Bool {
  @fails_in(breach.hour, solar)
    and identical(@limits.cause(@outcome(breach.hour, solar)), some(breach.cause))
}

// The same, of a cause that has only the digits that the report shows.
pub spec fn Study.has_rounded_breach(self, breach: Breach, solar: [Int]) -> Bool {
  @fails_in(breach.hour, solar)
    and @limits.cause(@outcome(breach.hour, solar)) is some(cause)
    and identical(cause.rounded(), breach.cause)
}

pub spec fn Study.are_solved(self, hours: [Solved], solar: [Int]) -> Bool {
  every solved in hours {
    solved.hour < @year.hours.size and identical(solved.outcome, @outcome(solved.hour, solar))
  }
}

// A year that passes has no hour that didn't converge, and none beyond a limit.
pub proof fn passing_is_safe(study: Study, solar: [Int], hour: HourId) {
  require study.passes_all_year(solar), hour < study.year.hours.size
  claim study.outcome(hour, solar) is :converged(found)
    and found.highest_voltage.value <= study.limits.max_voltage
    and found.lowest_voltage.value >= study.limits.min_voltage
    and found.heaviest_loading.value <= 1.0
}

// New solar makes no difference in the dark.
pub proof fn dark_ignores_solar(study: Study, solar: [Int], other: [Int]) {
  require solar.size == other.size
  claim every hour in study.dark_hours {
    identical(study.outcome(hour, solar), study.outcome(hour, other))
  }

  prove every hour in study.dark_hours {
    identical(study.outcome(hour, solar), study.outcome(hour, other))
  } by {
    prove identical(
      study.inputs(study.year.hours[hour], solar),
      study.inputs(study.year.hours[hour], other),
    )
  }
}

// So if the year passes without new solar, only the sunny hours can fail with it.
pub proof fn sun_decides(study: Study, solar: [Int]) {
  require solar.size == study.network.nodes.size
  claim if study.passes_all_year(study.unbuilt()) and study.passes_in(study.sunny_hours, solar) {
    study.passes_all_year(solar)
  }

  dark_ignores_solar(study, solar, study.unbuilt())
}

// An hour passes if the one that it repeats does.
pub proof fn repeats_pass(study: Study, solar: [Int]) {
  claim if study.passes_in(study.distinct_hours, solar) {
    study.passes_in(study.sunny_hours, solar)
  }

  prove every hour in study.sunny_hours {
    every kept in study.distinct_hours {
      if study.year.are_alike(kept, hour) {
        identical(study.outcome(kept, solar), study.outcome(hour, solar))
      }
    }
  } by {
    prove identical(
      study.inputs(study.year.hours[kept], solar),
      study.inputs(study.year.hours[hour], solar),
    )
  }
}

// A lane that holds an hour is solved as that hour.
pub proof fn lane_is_hour(study: Study, block: Block, k: Lane, hour: HourId, solar: [Int]) {
  require hour < study.year.hours.size, block.holds(k, study.year.hours[hour])

  spec given = flow.inputs(study.year.loads, block, solar.map(kw => scalar.float(kw)), k)
  claim identical(
    scalar.outcome(study.network, study.year.loads, given),
    study.outcome(hour, solar),
  )

  prove identical(given.levels, study.inputs(study.year.hours[hour], solar).levels)
  prove identical(given.output, study.inputs(study.year.hours[hour], solar).output)
}

// Whether every hour of a group converges, and is within the limits.
pub fn Study.passes(self, hours: Group, solar: [Int]) -> Bool {
  spec outcomes = @solve(hours, solar)
  claim result == every outcome in outcomes { outcome is :converged(_) and @limits.allow(outcome) }
  claim result == @passes_in(hours, solar)

  @solve(hours, solar).all(outcome => @limits.allow(outcome))
}

pub fn Study.solve(self, hours: Group, solar: [Int]) -> [Outcome; lanes] {
  claim every lane, hour in hours {
    hour < @year.hours.size and identical(result[lane], @outcome(hour, solar))
  }

  block = @year.block(hours)
  prove every lane in 0..lanes {
    given = flow.inputs(@year.loads, block, solar.map(kw => scalar.float(kw)), lane)
    identical(scalar.outcome(@network, @year.loads, given), @outcome(hours[lane], solar))
  } by {
    lane_is_hour(self, block, lane, hours[lane], solar)
  }

  flow.solve(@network, @year.loads, block, solar)
}

// The same, with a solar of its own in each lane.
pub fn Study.solve_each(self, hours: Group, solar: [List<Int>]) -> [Outcome; lanes] {
  require solar.size == lanes and every own in solar { own.size == @network.nodes.size }
  claim every lane, hour in hours {
    hour < @year.hours.size and identical(result[lane], @outcome(hour, solar[lane]))
  }

  block = @year.block(hours)
  rows = List.filled_by(@network.nodes.size, node => row_at(solar, node))
  prove every lane in 0..lanes {
    given = flow.inputs(@year.loads, block, flow.column(rows, lane), lane)
    identical(scalar.outcome(@network, @year.loads, given), @outcome(hours[lane], solar[lane]))
  } by {
    prove identical(flow.column(rows, lane), solar[lane].map(kw => scalar.float(kw)))
    lane_is_hour(self, block, lane, hours[lane], solar[lane])
  }

  flow.solve_each(@network, @year.loads, block, rows)
}

inline fn row_at(solar: [List<Int>], node: Size) -> year.Row {
  var row = [0.0; lanes]
  for lane in 0..lanes { row[lane] = F64(solar[lane][node]) }
  row
}

// Solves each of any number of hours with the solar that `solar_at` gives for its position. They go
// side by side in the lanes, and on all cores.
pub fn Study.solve_trials(
  self,
  hours: [HourId],
  solar_at: pure fn(Size) -> List<Int>,
) -> List<Solved> {
  outcomes = parallel.filled_by(hours.size.ceil_div(lanes), batch => {
    // The last trial fills any spare lanes.
    in_lanes = List<Size>.filled_by(lanes, lane => min(batch * lanes + lane, hours.size - 1))
    @solve_each(group(in_lanes.map(i => hours[i])), in_lanes.map(i => solar_at(i)))
  })

  List.filled_by(hours.size, i => Solved {
    hour: hours[i],
    outcome: outcomes[i / lanes][i % lanes],
  })
}

// Solves one hour in detail. Returns none if it doesn't converge.
pub fn Study.readings(self, hour: HourId, solar: [Int]) -> List<Reading>? {
  flow.readings(@network, @year.loads, @year.block(group([hour])), solar)
}

// Solves some hours, and returns them in order.
pub fn Study.solve_all(self, all: [Group], solar: [Int]) -> List<Solved> {
  claim @are_solved(result, solar)
  claim every hours in all {
    every hour in hours { result.any(solved => solved.hour == hour) }
  }

  outcomes = parallel.map(all, hours => @solve(hours, solar))
  var solved = List.filled_by(all.size * lanes, i => Solved {
    hour: all[i / lanes][i % lanes],
    outcome: outcomes[i / lanes][i % lanes],
  })

  prove every i, hours in all {
    every lane, hour in hours { solved[i * lanes + lane].hour == hour }
  }

  // This also drops the repeats that filled a group's spare lanes.
  in_order(solved)
}

fn in_order(take solved: List<Solved>) -> List<Solved> {
  claim every entry in result { (old solved).any(other => identical(other, entry)) }
  claim every entry in old solved { result.any(other => other.hour == entry.hour) }

  solved.sort_by_int(entry => entry.hour)
  solved.dedup_by(entry => entry.hour)
  solved
}

// Returns the hour that is furthest beyond a limit, or the first of them if there's a tie.
pub fn Study.worst_breach(self, hours: [Solved]) -> Breach? {
  // No hour is overlooked that fails, whether or not it converged.
  claim (result is none) == every solved in hours { @limits.allow(solved.outcome) }
  claim if result is some(worst) {
    any solved in hours {
      solved.hour == worst.hour and identical(@limits.cause(solved.outcome), some(worst.cause))
    }
  }

  breaches = hours.filter_map(solved => {
    Breach { hour: solved.hour, cause: try @limits.cause(solved.outcome) }
  })

  breaches.min_by(breach => -@limits.excess(breach.cause))
}
