// Takes the route of search.stet, for a size that finding.stet can't settle.
//
// It tries the same sizes in the same groups, so it needs no reason why other routes would end at
// the same place. It only leaves out the groups that the screen clears, which are nearly all.
import parallel
import ./bounds { Trust }
import ./grid { NodeId }
import ./screen { Range }
import ./search { Fit, Kilowatts }
import ./study { Study }

// Returns what `search.largest_fit` would.
pub fn largest_fit(
  study: Study,
  solar: [Int],
  nodes: [NodeId],
  ceiling: Kilowatts,
  edit trust: Trust,
) -> Fit {
  // The screen would clear little at the ceiling, and the brightest group gets near the answer.
  var fit = search.after_first_turn(study, solar, nodes, ceiling)
  var extra = study.no_solar(), start: Size = 0
  for node in nodes { extra[node] = fit.kw }

  range = Range { least: solar, most: solar, extra }
  suspected = Set.of(bounds.suspects(study, study.sunny_hours, range, edit trust))
  doubtful = List<Size>
    .filled_by(study.sunny.size, i => i)
    .filter(i => study.sunny[i].any(hour => suspected.has(hour)))
  while fit.kw > 0 {
    lap = doubtful.filter(i => i >= start) + doubtful.filter(i => i < start)
    kw = fit.kw
    at = parallel.find_where(
      lap,
      i => not search.fits_at_each(study, study.sunny[i], solar, nodes, kw),
    ) else break
    start = lap[at]
    fit = search.after_turn(study, study.sunny[start], solar, nodes, fit)
  }

  fit
}
