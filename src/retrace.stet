// Takes the route of search.stet, for an application that finding.stet can't settle.
//
// It tries the same sizes in the same groups, so it needs no reason why other routes would end at
// the same place. It only leaves out the groups that the screen clears, which are nearly all.
import parallel
import ./bounds { Trust }
import ./grid { NodeId }
import ./search { Fit, Kilowatts, plus }
import ./study { Study }
import ./year { Group, HourId }

// Returns what `search.largest_fit` would, at one node.
pub fn largest_fit(
  study: Study,
  solar: [Int],
  node: NodeId,
  ceiling: Kilowatts,
  edit trust: Trust,
) -> Fit {
  claim result.is_bounded([node], ceiling)
  claim if trust.holds {
    old trust.holds and result.is_right(study, solar, [node], ceiling)
  }

  // The screen would clear little at the ceiling, and the brightest group gets near the answer.
  var fit = search.after_brightest_group(study, solar, [node], ceiling), start: Size = 0
  spec top = fit.kw
  extra = search.with_added(List.filled(solar.size, 0), node, fit.kw)
  suspected = Set.of(bounds.suspects_with_extra(study, study.sunny_hours, solar, extra, edit trust))
  while fit.kw > 0 {
    invariant fit.kw <= top and fit.is_bounded([node], ceiling)
    invariant if trust.holds {
      search.is_on_route(study, solar, [node], ceiling, fit, start)
    }

    start = failing_group(study, solar, node, fit.kw, start, suspected) else break
    fit = search.after_group(study, study.sunny[start], solar, [node], fit)
  }

  proof search.ends_at_an_edge(study, solar, [node], ceiling)
  fit
}

spec fn others_pass(study: Study, solar: [Int], suspected: Set<HourId>) -> Bool {
  every hour in study.sunny_hours { suspected.has(hour) or not study.fails_in(hour, solar) }
}

// Goes once around the sunny groups from `start`, to the first that fails.
fn failing_group(
  study: Study,
  solar: [Int],
  node: NodeId,
  kw: Int,
  start: Size,
  suspected: Set<HourId>,
) -> Size? {
  claim if others_pass(study, plus(solar, node, kw), suspected) {
    search.skips_no_failure(study, solar, [node], kw, start, result)
  }

  if first_failure(study, study.sunny[start..], solar, node, kw, suspected) is some(at) {
    return start + at
  }

  first_failure(study, study.sunny[..start], solar, node, kw, suspected)
}

fn first_failure(
  study: Study,
  groups: [Group],
  solar: [Int],
  node: NodeId,
  kw: Int,
  suspected: Set<HourId>,
) -> Size? {
  claim every group in groups[..result else groups.size] {
    search.fits_all(study, group, solar, [node], kw)
      or every hour in group { not suspected.has(hour) }
  }

  parallel.find_where(groups, group => {
    group.any(hour => suspected.has(hour))
      and not search.fits_at_each(study, group, solar, [node], kw)
  })
}
