// Decides whether a solved hour passes.
import ./figures
import ./flow { Extreme, Outcome }
import ./tables { PerUnit }

// An hour has to be this far inside each limit. It's ten times the solver's tolerance, so that
// what's left of the solver's error doesn't turn a near miss into a pass.
pub const margin = 1e-6

pub data Limits { min_voltage: PerUnit, max_voltage: PerUnit }

// Why an hour fails.
pub type Cause = unconverged | high_voltage(Extreme) | low_voltage(Extreme) | overload(Extreme)

// Keeps only the digits that the report shows, so that it doesn't matter how a value was found.
pub fn Cause.rounded(self) -> Cause {
  claim result.is_like(self)

  match self {
    :unconverged => :unconverged
    :high_voltage(at) => :high_voltage(Extreme { ..at, value: figures.rounded_voltage(at.value) })
    :low_voltage(at) => :low_voltage(Extreme { ..at, value: figures.rounded_voltage(at.value) })
    :overload(at) => :overload(Extreme { ..at, value: figures.rounded_loading(at.value) })
  }
}

pub fn Limits.allow(self, outcome: Outcome) -> Bool {
  // No hour passes that didn't converge, or that is beyond a limit or has a NaN in its place.
  claim if result {
    outcome is :converged(found)
      and found.highest_voltage.value <= @max_voltage
      and found.lowest_voltage.value >= @min_voltage
      and found.heaviest_loading.value <= 1.0
  }

  // An hour that is clear of every limit does pass.
  claim if outcome is :converged(found)
      and found.highest_voltage.value <= @max_voltage - 2e-6
      and found.lowest_voltage.value >= @min_voltage + 2e-6
      and found.heaviest_loading.value <= 0.999998 {
    result
  }

  :converged(found) = outcome else return false
  found.highest_voltage.value <= @max_voltage - margin
    and found.lowest_voltage.value >= @min_voltage + margin
    and found.heaviest_loading.value <= 1.0 - margin
}

// Returns the limit that a failing hour is furthest beyond.
pub fn Limits.cause(self, outcome: Outcome) -> Cause? {
  claim (result is none) == @allow(outcome)

  // The value and the node are those of the extreme that it names, and no other is further out.
  claim if result is some(cause) {
    match outcome {
      :unconverged => cause is :unconverged
      :converged(found) => cause.is_of(found) and not @is_outdone(cause, found)
    }
  }

  if @allow(outcome) { return none }
  :converged(found) = outcome else return :unconverged
  causes: [Cause; 3] = [
    :high_voltage(found.highest_voltage),
    :low_voltage(found.lowest_voltage),
    :overload(found.heaviest_loading),
  ]

  causes.max_by(cause => @excess(cause))
}

// How far beyond its limit a value is, as a fraction of the nominal voltage or the rated current.
pub fn Limits.excess(self, cause: Cause) -> F64 {
  match cause {
    :unconverged => F64.infinity()
    :high_voltage(voltage) => voltage.value - @max_voltage
    :low_voltage(voltage) => @min_voltage - voltage.value
    :overload(loading) => loading.value - 1.0
  }
}

spec fn Cause.is_of(self, found: flow.Extremes) -> Bool {
  match self {
    :unconverged => false
    :high_voltage(at) => identical(at, found.highest_voltage)
    :low_voltage(at) => identical(at, found.lowest_voltage)
    :overload(at) => identical(at, found.heaviest_loading)
  }
}

spec fn Limits.is_outdone(self, cause: Cause, found: flow.Extremes) -> Bool {
  found.highest_voltage.value - @max_voltage > @excess(cause)
    or @min_voltage - found.lowest_voltage.value > @excess(cause)
    or found.heaviest_loading.value - 1.0 > @excess(cause)
}

// They name the same limit and the same equipment.
spec fn Cause.is_like(self, other: Cause) -> Bool {
  match (self, other) {
    (:unconverged, :unconverged) => true
    (:high_voltage(a), :high_voltage(b))
      | (:low_voltage(a), :low_voltage(b))
      | (:overload(a), :overload(b)) => a.node == b.node
    else => false
  }
}
