// Finds the worst hour with one more kilowatt, for many sizes at once.
//
// Most sizes have only an hour or two that can fail, and their glimpses usually settle it. The rest
// are solved with an hour and a solar of its own in each lane, which doesn't depend on its
// neighbors.
import parallel
import ./finding { Sizing }
import ./flow { Outcome }
import ./glimpse
import ./roofs { Roof }
import ./search
import ./study { Breach, Solved, Study }
import ./year { HourId, Row, group, lanes }

// A size that was found with the first `earlier` approvals built.
pub data Question { earlier: Size, sized: Sizing }

data Trial { earlier: Size, more: Roof, hour: HourId }

// Returns what one more kilowatt would break for each question, or none if its size is its ceiling.
// The causes are rounded.
pub fn breaches(study: Study, approvals: [Roof], questions: [Question]) -> List<Breach?> {
  glimpsed = questions.map(question => glimpse.worst_breach(try question.sized.failures))
  var trials = List<Trial>()
  for i, question in questions {
    if glimpsed[i] is none
        and one_more(question) is some(more)
        and question.sized.failures is some(failures) {
      for hour in failures.map(failure => failure.hour).sorted() {
        trials.push(Trial { earlier: question.earlier, more, hour })
      }
    }
  }

  outcomes =
    parallel.map(trials.chunks(lanes).list(), some_trials => solve(study, approvals, some_trials))
  var found = List<Breach?>(), next: Size = 0
  for position, question in questions {
    (some(more), none) = (one_more(question), glimpsed[position]) else {
      found.push(glimpsed[position])
      continue
    }

    var solved = List<Solved>()
    if question.sized.failures is some(failures) {
      for i in next..next + failures.size {
        solved.push(Solved { hour: trials[i].hour, outcome: outcomes[i / lanes][i % lanes] })
      }

      next += failures.size
    } else {
      solar = roofs.total(study, approvals[..question.earlier])
      solved = study.survey_sunny(search.with_added(solar, more.node, more.kw))
    }

    worst = study.worst_breach(solved) else panic("this size was found to fail")
    found.push(Breach { ..worst, cause: worst.cause.rounded() })
  }

  found
}

fn one_more(question: Question) -> Roof? {
  Roof { node: try question.sized.fit.weakest, kw: question.sized.fit.kw + 1 }
}

// Whole kilowatts add up exactly in an F64, as far as 9e15.
fn solve(study: Study, approvals: [Roof], trials: [Trial]) -> [Outcome; lanes] {
  var solar = List<Row>.filled(study.network.nodes.size, [0.0; lanes])
  in_lanes = List.filled_by(lanes, lane => trials[min(lane, trials.size - 1)])
  shared = in_lanes.map(trial => trial.earlier).min() else panic("there are lanes")
  for approval in approvals[..shared] {
    for edit kw in solar[approval.node] { kw += F64(approval.kw) }
  }

  for lane, trial in in_lanes {
    for approval in approvals[shared..trial.earlier] {
      solar[approval.node][lane] += F64(approval.kw)
    }

    solar[trial.more.node][lane] += F64(trial.more.kw)
  }

  block = study.year.block(group(in_lanes.map(trial => trial.hour)))
  flow.solve_each(study.network, study.year.loads, block, solar)
}
