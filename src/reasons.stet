// Finds the worst hour with one more kilowatt, for many sizes at once.
//
// Most sizes have only an hour or two that can fail, and their glimpses usually settle it. The rest
// are solved with an hour and a solar of its own in each lane, which doesn't depend on its
// neighbors.
import ./bounds { Trust }
import ./finding { Sizing }
import ./glimpse
import ./grid { NodeId }
import ./roofs { Roof, built }
import ./screen { Range }
import ./search { plus }
import ./study { Breach, Solved, Study }
import ./year { HourId, groups }

// A size that was found with the `earlier` approvals built.
pub data Question { earlier: [Roof], sized: Sizing }

// The solar with the earlier approvals, and one more kilowatt than the size at its weakest node.
spec fn Question.overfilled(self, study: Study, weakest: NodeId) -> [Int] {
  plus(built(study, @earlier), weakest, @sized.fit.kw + 1)
}

// There's a limit just if the size was cut, and one more kilowatt really breaks it.
pub spec fn has_limit(study: Study, solar: [Int], sized: Sizing, limit: Breach?) -> Bool {
  weakest = sized.fit.weakest else return limit is none
  limit is some(breach)
    and (not sized.has_true_glimpses(study, solar)
      or study.has_rounded_breach(breach, plus(solar, weakest, sized.fit.kw + 1)))
}

// Returns what one more kilowatt would break for each question, or none if its size is its ceiling.
// The causes are rounded.
pub fn breaches(study: Study, questions: [Question]) -> List<Breach?> {
  claim result.size == questions.size
  claim every i, question in questions {
    has_limit(study, built(study, question.earlier), question.sized, result[i])
  }

  glimpsed = questions.map(question => glimpse.worst_breach(try question.sized.failures))
  var trials = List<Trial>()
  for position, question in questions {
    if glimpsed[position] is none
        and question.sized.fit.weakest is not none
        and question.sized.failures is some(failures) {
      for hour in failures.map(failure => failure.hour).sorted() {
        trials.push(Trial { position, hour })
      }
    }
  }

  solved = solve_all(study, questions, trials)
  List.filled_by(questions.size, i => breach(study, questions[i], glimpsed[i], solved[i]))
}

// `solved` has the question's hours that may fail, unless it was glimpsed or any sunny hour may.
fn breach(study: Study, question: Question, glimpsed: Breach?, solved: [Solved]) -> Breach? {
  proved require question.is_solved(study, solved)
  proved require if glimpsed is some(seen) {
    question.sized.failures is some(failures) and any failure in failures {
      failure.hour == seen.hour and identical(failure.glimpse?.cause, some(seen.cause))
    }
  }

  claim has_limit(study, built(study, question.earlier), question.sized, result)

  if question.sized.fit.weakest is none { return none }
  if glimpsed is not none { return glimpsed }
  found = if question.sized.failures is none {
    study.worst_breach(solve_suspects(study, question.with_one_more(study)))
  } else {
    study.worst_breach(solved)
  }

  worst = found else panic("this size was found to fail")
  Breach { ..worst, cause: worst.cause.rounded() }
}

// Solves the hours that the screen doesn't clear. What they break is true even if it's wrong.
fn solve_suspects(study: Study, solar: [Int]) -> List<Solved> {
  claim study.are_solved(result, solar)

  var trust = Trust()
  range = Range { least: solar, most: solar, extra: study.no_solar() }
  study.solve_all(groups(bounds.suspects(study, study.distinct_hours, range, edit trust)), solar)
}

fn Question.with_one_more(self, study: Study) -> List<Int> {
  claim @sized.fit.weakest is some(node) and result == @overfilled(study, node)

  weakest = @sized.fit.weakest else panic("only a size that was cut is tried")
  search.with_added(roofs.total(study, @earlier), weakest, @sized.fit.kw + 1)
}

spec fn Question.is_solved(self, study: Study, hours: [Solved]) -> Bool {
  weakest = @sized.fit.weakest else return true
  study.are_solved(hours, @overfilled(study, weakest))
}

// An hour to solve with one more kilowatt, for the question at a position.
data Trial { position: Size, hour: HourId }

// Returns the hours that were solved for each question.
fn solve_all(study: Study, questions: [Question], trials: [Trial]) -> List<List<Solved>> {
  claim result.size == questions.size
  claim every i, question in questions { question.is_solved(study, result[i]) }

  hours = study.solve_trials(
    trials.map(trial => trial.hour),
    i => questions[trials[i].position].with_one_more(study),
  )

  var solved = List<List<Solved>>.filled(questions.size, [])
  for i, trial in trials {
    invariant every at, question in questions { question.is_solved(study, solved[at]) }

    solved[trial.position].push(hours[i])
  }

  solved
}
