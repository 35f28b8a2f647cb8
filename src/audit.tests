import ./finding { Sizing }
import ./flow { Extreme }
import ./roofs { Roof }
import ./samples
import ./search { Fit }

const approved = [Roof { node: 1, kw: 30 }]

fn room_of(kw: Int) -> Question {
  Question { earlier: approved, sized: Sizing { fit: Fit { kw, weakest: 1 }, failures: none } }
}

fn high(hour: Size, value: F64, node: Size) -> Breach {
  Breach { hour, cause: :high_voltage(Extreme { value, node }) }
}

// The line takes 52 kW at noon, and 30 are approved. The last of `count` rooms is the given one,
// and the others are right.
fn confirms_last(count: Int, kw: Int, limit: Breach) -> Bool {
  study = samples.one_line("1,0,100", "dim,0.5,1,0\nnoon,1,1,0")
  questions = List.filled(count - 1, room_of(22)) + [room_of(kw)]
  limits = List<Breach?>.filled(count - 1, high(1, 1.05045, 1)) + [some(limit)]
  confirms(study, questions, limits)
}

test "the audit accepts a true limit, and no wrong size, hour, value or node" {
  count = each(1, 4, 5, 32, 33, 1000)
  expect confirms_last(count, 22, high(1, 1.05045, 1))
  expect not confirms_last(count, 21, high(1, 1.04955, 1))
  expect not confirms_last(count, 23, high(1, 1.05136, 1))
  expect not confirms_last(count, 22, high(0, 1.05045, 1))
  expect not confirms_last(count, 22, high(1, 1.05046, 1))
  expect not confirms_last(count, 22, high(1, 1.05045, 0))
}
