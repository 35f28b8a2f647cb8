// What holds of a finding while a sketch narrows it.
part of finding

spec fn Finding.is_formed(self, nodes: [NodeId]) -> Bool {
  @is_blank() or (1 <= @size <= @ceiling and not @failures.is_empty() and @stop.1 < nodes.size)
}

// Some hour fails at each size from `from` up to but not including `end`.
spec fn all_fail(study: Study, solar: [Int], node: NodeId, from: Int, end: Int) -> Bool {
  every kw in from..end { not study.passes_all_year(plus(solar, node, kw)) }
}

spec fn Job.is_sound(self) -> Bool {
  @has_true_size() and every failure in @found.failures { @is_glimpsed_at(@found.stop.1, failure) }
}

// Once this sketch has the finding's stop, `lasts_to` is out of date until the job ends.
spec fn Job.has_true_size(self) -> Bool {
  if not @found.is_formed(@nodes) { return false }
  if @found.is_blank() { return @lane is none }
  last = if @lane is none { max(@found.size, @found.lasts_to) } else { @found.size }
  not @found.trust.holds
    or all_fail(@study, @drawn.solar, @nodes[@found.stop.1], @found.size, last + 1)
}

spec fn Job.is_glimpsed_at(self, position: Size, failure: Failure) -> Bool {
  node = @nodes.get(position) else return false
  not @found.trust.holds or glimpse.is_true(@study, failure, plus(@drawn.solar, node, @found.size))
}

spec fn Job.follows(self, earlier: Job) -> Bool {
  identical(@study, earlier.study)
    and identical(@drawn, earlier.drawn)
    and @nodes == earlier.nodes
    and @found.follows(earlier.found)
}

// Nothing has changed but that more bounds are trusted.
spec fn Job.has_only_judged(self, earlier: Job) -> Bool {
  @follows(earlier)
    and @lane == earlier.lane
    and @found.size == earlier.found.size
    and @found.stop == earlier.found.stop
    and @found.lasts_to == earlier.found.lasts_to
    and identical(@found.failures, earlier.found.failures)
}

spec fn Job.clears(self, nodes: [NodeId], from: Int, end: Int) -> Bool {
  all_pass(@study, @drawn.hours, @drawn.solar, nodes, from, end)
}

// Exactly these lanes fail with that size at that node.
spec fn Job.are_failing(self, position: Size, kw: Int, failing: Lanes) -> Bool {
  position < @nodes.size and every lane in 0..lanes {
    probe.has(failing, lane)
      == @study.fails_in(@drawn.hours[lane], plus(@drawn.solar, @nodes[position], kw))
  }
}

proof fn repeats_pass_throughout(study: Study, solar: [Int], nodes: [NodeId], end: Int) {
  claim if all_pass(study, study.distinct_hours, solar, nodes, 1, end) {
    all_pass(study, study.sunny_hours, solar, nodes, 1, end)
  }

  if not all_pass(study, study.distinct_hours, solar, nodes, 1, end) { return }
  prove every node in nodes {
    every kw in 1..end { study.passes_in(study.sunny_hours, plus(solar, node, kw)) }
  } by {
    repeats_pass(study, plus(solar, node, kw))
  }
}

// The search ends at a size that passes while the next one fails. It can't be below the finding's,
// where all pass, or from there up to `lasts_to`, where all fail.
proof fn any_route_ends_here(found: Finding, study: Study, solar: [Int], nodes: [NodeId]) {
  require found.is_sound(study, solar, nodes)
  require found.lasts_to >= found.ceiling
    or search.destination(study, solar, nodes, found.ceiling, 0) <= found.lasts_to

  claim if found.trust.holds
      and search.is_open(study, solar)
      and all_pass(study, study.sunny_hours, solar, nodes, 1, found.size) {
    search.is_answer(study, solar, nodes, found.ceiling, found.size - 1)
  }

  if not (found.trust.holds
      and search.is_open(study, solar)
      and all_pass(study, study.sunny_hours, solar, nodes, 1, found.size)) {
    return
  }

  search.ends_at_an_edge(study, solar, nodes, found.ceiling)
  if not found.is_blank() {
    prove every kw in found.size..max(found.size, found.lasts_to) + 1 {
      not search.passes_in_sun(study, plus(solar, nodes[found.stop.1], kw))
    } by {
      sun_decides(study, plus(solar, nodes[found.stop.1], kw))
    }
  }
}
