// Puts some of the cuts and rooms to the solver on every run, since they come from bounds.
//
// Solving the whole network for each of them would make the time quadratic, so this is a sample.
import parallel
import ./reasons { Question }
import ./roofs
import ./search { with_added }
import ./study { Breach, Study }
import ./year { group, lanes }

const sample_size = 32

// Whether each sampled size passes at its weakest node in the hour that's named, and one more
// kilowatt there breaks just the limit that's named. `limits` has an entry for each question.
pub fn confirms(study: Study, questions: [Question], limits: [Breach?]) -> Bool {
  cut = List<Size>.filled_by(questions.size, i => i).filter(i => limits[i] is not none)
  batches = sample(cut).chunks(lanes / 2).map(positions => copy positions)
  parallel
    .map(batches, positions => confirms_batch(study, questions, limits, positions))
    .all(is_confirmed => is_confirmed)
}

// Takes them all if they're few, and otherwise evenly from the first to the last.
fn sample(positions: [Size]) -> List<Size> {
  claim result.size == min(positions.size, sample_size)
  claim positions.size > sample_size or result == positions

  if positions.size <= sample_size { return positions }
  List.filled_by(sample_size, i => positions[i * (positions.size - 1) / (sample_size - 1)])
}

// Each size has two lanes, the second with one more kilowatt.
fn confirms_batch(
  study: Study,
  questions: [Question],
  limits: [Breach?],
  positions: [Size],
) -> Bool {
  var named = List<Breach>(), solar = List<List<Int>>()
  for pair in 0..lanes / 2 {
    position = positions[min(pair, positions.size - 1)]
    (question, fit) = (questions[position], questions[position].sized.fit)
    (some(node), some(limit)) = (fit.weakest, limits[position]) else return false
    earlier = roofs.total(study, question.earlier)
    named.push(limit)
    solar.push(with_added(earlier, node, fit.kw))
    solar.push(with_added(earlier, node, fit.kw + 1))
  }

  outcomes = study.solve_each(group(List.filled_by(lanes, lane => named[lane / 2].hour)), solar)
  every pair, limit in named {
    study.limits.allow(outcomes[2 * pair])
      and study.limits.cause(outcomes[2 * pair + 1]) is some(cause)
      and cause.rounded() == limit.cause
  }
}
