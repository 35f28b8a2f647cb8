// Finds how many more whole kilowatts a node can take.
//
// This is the plain way, which finding.stet, retrace.stet and laps.stet have to agree with.
//
// Solving a year is costly, and solving one group is cheap. So the search goes through the year
// until a group fails, shrinks the size until that group passes, and goes on from there. It ends
// after a whole lap at one size. Nothing assumes that a smaller size is safer: an hour that passed
// at a larger one is solved again.
part proofs/search

import parallel
import ./grid { NodeId }
import ./study { Study }
import ./year { Group }

// A terawatt is beyond any power line. The search for a street's room starts from there.
pub const max_kilowatts = 1_000_000_000
pub type Kilowatts = Int where 0 <= it <= max_kilowatts, "must be from 0 to 1,000,000,000"

// `weakest` is a node that can't take one more kilowatt. It's none if `kw` is the ceiling.
pub data Fit { kw: Kilowatts, weakest: NodeId? }

pub spec fn Fit.is_bounded(self, nodes: [NodeId], ceiling: Kilowatts) -> Bool {
  if @weakest is some(node) { @kw < ceiling and nodes.has(node) } else { @kw == ceiling }
}

// The size passes the sunny hours at each node, and one more kilowatt fails at the weakest. If the
// study passes without new solar, it's also the size that `largest_fit` gives.
pub spec fn Fit.is_right(
  self,
  study: Study,
  solar: [Int],
  nodes: [NodeId],
  ceiling: Kilowatts,
) -> Bool {
  opaque

  @is_bounded(nodes, ceiling)
    and (@kw == 0 or every node in nodes { passes_in_sun(study, plus(solar, node, @kw)) })
    and (if @weakest is some(node) {
      not study.passes_all_year(plus(solar, node, @kw + 1))
    } else {
      true
    })
    and (not is_open(study, solar) or is_answer(study, solar, nodes, ceiling, @kw))
}

pub spec fn is_open(study: Study, solar: [Int]) -> Bool {
  solar.size == study.network.nodes.size and study.passes_all_year(study.unbuilt())
}

// It's the size that `largest_fit` gives.
pub spec fn is_answer(
  study: Study,
  solar: [Int],
  nodes: [NodeId],
  ceiling: Kilowatts,
  kw: Kilowatts,
) -> Bool {
  kw == destination(study, solar, nodes, ceiling, 0)
}

pub fn with_added(solar: [Int], node: NodeId, kw: Int) -> List<Int> {
  claim node < solar.size and result == plus(solar, node, kw)

  var more = copy solar
  more[node] += kw
  more
}

pub spec fn plus(solar: [Int], node: NodeId, kw: Int) -> [Int] {
  if node < solar.size { solar.with_item_at(node, solar[node] + kw) } else { solar }
}

// Every hour that has sun converges and is within the limits.
pub spec fn passes_in_sun(study: Study, solar: [Int]) -> Bool {
  study.passes_in(study.sunny_hours, solar)
}

// Returns a size, up to `ceiling`, that could be added at any one of `nodes`. The study has to pass
// with `solar` as it is, since a size of 0 isn't tried.
pub fn largest_fit(study: Study, solar: [Int], nodes: [NodeId], ceiling: Kilowatts) -> Fit {
  claim result.kw <= ceiling
  claim (result.weakest is none) == (result.kw == ceiling)
  claim if result.kw > 0 {
    every node in nodes { passes_in_sun(study, plus(solar, node, result.kw)) }
  }

  claim if result.weakest is some(node) {
    nodes.has(node) and not passes_in_sun(study, plus(solar, node, result.kw + 1))
  }

  claim is_answer(study, solar, nodes, ceiling, result.kw)

  var fit = Fit { kw: ceiling, weakest: none }, start: Size = 0
  while fit.kw > 0 {
    invariant is_on_route(study, solar, nodes, ceiling, fit, start)

    start = failing_group(study, solar, nodes, fit.kw, start) else break
    fit = after_group(study, study.sunny[start], solar, nodes, fit)
  }

  fit
}

// Goes through the nodes in order, and shrinks the size at each where the group fails with it.
pub fn after_group(study: Study, group: Group, solar: [Int], nodes: [NodeId], before: Fit) -> Fit {
  claim result.kw == shrunk(study, group, solar, nodes, before.kw)
  claim result.follows(study, group, solar, nodes, before)

  var fit = before
  for node in nodes {
    if fit.kw > 0 and not fits(study, group, solar, node, fit.kw) {
      fit = Fit { kw: largest_below(study, group, solar, node, fit.kw), weakest: node }
    }
  }

  fit
}

// Where `largest_fit` stands after its first group, the brightest. It never goes higher again.
pub fn after_brightest_group(
  study: Study,
  solar: [Int],
  nodes: [NodeId],
  ceiling: Kilowatts,
) -> Fit {
  claim is_on_route(study, solar, nodes, ceiling, result, 0)

  after_group(study, study.sunny[0], solar, nodes, Fit { kw: ceiling, weakest: none })
}

// It's the fit from `before`, or a smaller one whose next kilowatt fails in the group.
pub spec fn Fit.follows(
  self,
  study: Study,
  group: Group,
  solar: [Int],
  nodes: [NodeId],
  before: Fit,
) -> Bool {
  self == before
    or (@kw < before.kw
      and @weakest is some(node)
      and nodes.has(node)
      and not can_fit(study, group, solar, node, @kw + 1))
}

// Going on from this fit and group leads to the search's answer.
pub spec fn is_on_route(
  study: Study,
  solar: [Int],
  nodes: [NodeId],
  ceiling: Kilowatts,
  fit: Fit,
  start: Int,
) -> Bool {
  is_explained(study, solar, nodes, ceiling, fit)
    and destination(study, solar, nodes, fit.kw, start)
      == destination(study, solar, nodes, ceiling, 0)
}

spec fn is_explained(study: Study, solar: [Int], nodes: [NodeId], ceiling: Int, fit: Fit) -> Bool {
  node = fit.weakest else return fit.kw == ceiling
  fit.kw < ceiling
    and nodes.has(node)
    and any group in study.sunny { not can_fit(study, group, solar, node, fit.kw + 1) }
}

pub spec fn can_fit(study: Study, group: Group, solar: [Int], node: NodeId, kw: Int) -> Bool {
  study.passes_in(group, plus(solar, node, kw))
}

fn fits(study: Study, group: Group, solar: [Int], node: NodeId, kw: Int) -> Bool {
  claim result == can_fit(study, group, solar, node, kw)

  study.passes(group, with_added(solar, node, kw))
}

// Goes once around the sunny groups from `start`, to the first that fails at any of the nodes.
fn failing_group(study: Study, solar: [Int], nodes: [NodeId], kw: Int, start: Size) -> Size? {
  claim skips_no_failure(study, solar, nodes, kw, start, result)

  if first_failure(study, study.sunny[start..], solar, nodes, kw) is some(at) { return start + at }
  first_failure(study, study.sunny[..start], solar, nodes, kw)
}

fn first_failure(study: Study, groups: [Group], solar: [Int], nodes: [NodeId], kw: Int) -> Size? {
  claim every group in groups[..result else groups.size] {
    fits_all(study, group, solar, nodes, kw)
  }

  parallel.find_where(groups, group => not fits_at_each(study, group, solar, nodes, kw))
}

pub fn fits_at_each(study: Study, group: Group, solar: [Int], nodes: [NodeId], kw: Int) -> Bool {
  claim result == fits_all(study, group, solar, nodes, kw)

  for node in nodes {
    if not fits(study, group, solar, node, kw) { return false }
  }

  true
}

// Narrows down where one group starts to fail. The sizes that are tried double from 1 before they
// bisect, since those far above the answer don't converge, and take ten times as long.
fn largest_below(
  study: Study,
  group: Group,
  solar: [Int],
  node: NodeId,
  too_large: Kilowatts,
) -> Kilowatts {
  proved require too_large > 0 and not can_fit(study, group, solar, node, too_large)
  claim result < too_large and not can_fit(study, group, solar, node, result + 1)
  claim result == bisected(study, group, solar, node, 0, too_large)

  var low: Kilowatts = 0, high = too_large
  while high - low > 1 {
    invariant low < high <= too_large and not can_fit(study, group, solar, node, high)

    kw = next_size(low, high)
    if fits(study, group, solar, node, kw) { low = kw } else { high = kw }
  }

  low
}

pub fn next_size(low: Kilowatts, high: Kilowatts) -> Kilowatts {
  min(2 * low + 1, (low + high) / 2)
}
