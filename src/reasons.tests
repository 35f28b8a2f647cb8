import ./plain
import ./samples
import ./search { Fit }

test "each question has its own earlier approvals and its own hours" {
  study = samples.one_line("1,0,100", "dim,0.9,1,0\nnoon,1,1,0\ntwin,1,1,0")
  approvals = [Roof { node: 1, kw: 30 }, Roof { node: 1, kw: 22 }]
  hours: List<HourId>? = each(none, some([2, 1]), some([0, 1, 2]))
  failures = hours.map(ids => ids.map(hour => glimpse.Failure { hour, glimpse: none }))
  var questions: List<Question> = [
    Question { earlier: [], sized: Sizing { fit: Fit { kw: 30, weakest: none }, failures } },
  ]
  for _ in 0..3 {
    for (count, kw) in [(0, 52), (1, 22), (2, 0)] {
      sized = Sizing { fit: Fit { kw, weakest: 1 }, failures }
      questions.push(Question { earlier: approvals[..count], sized })
    }
  }

  found = breaches(study, questions)
  expected = study.worst_breach(plain.solve_year(study, [0, 53]))
    .map(worst => Breach { ..worst, cause: worst.cause.rounded() })
  expect expected?.hour == 1
  expect found[0] is none and found[1..] == List.filled(9, expected)
}
