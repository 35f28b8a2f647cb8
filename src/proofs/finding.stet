// What holds of a finding while a sketch narrows it.
part of finding

spec fn Finding.is_formed(self, nodes: [NodeId]) -> Bool {
  @is_blank() or (1 <= @size <= @ceiling and not @failures.is_empty() and @turn.1 < nodes.size)
}

// Some hour fails at each size from `from` up to but not including `end`.
spec fn all_fail(study: Study, solar: [Int], node: NodeId, from: Int, end: Int) -> Bool {
  every kw in from..end { not study.passes_all_year(plus(solar, node, kw)) }
}

// Once this sketch has the turn, `lasts_to` is out of date until the job ends.
spec fn Job.is_sound(self) -> Bool {
  if @lane is none { return @found.is_sound(@study, @drawn.solar, @nodes) }
  @found.is_formed(@nodes)
    and not @found.is_blank()
    and (not @found.trust.holds
      or not @study.passes_all_year(plus(@drawn.solar, @nodes[@found.turn.1], @found.size)))
}

spec fn Job.follows(self, earlier: Job) -> Bool {
  identical(@study, earlier.study)
    and identical(@drawn, earlier.drawn)
    and @nodes == earlier.nodes
    and @found.follows(earlier.found)
}

// Nothing has changed but that more bounds are trusted.
spec fn Job.has_only_judged(self, earlier: Job) -> Bool {
  @follows(earlier)
    and @lane == earlier.lane
    and @found.size == earlier.found.size
    and @found.turn == earlier.found.turn
    and @found.lasts_to == earlier.found.lasts_to
    and identical(@found.failures, earlier.found.failures)
}

spec fn Job.clears(self, nodes: [NodeId], from: Int, end: Int) -> Bool {
  all_pass(@study, @drawn.hours, @drawn.solar, nodes, from, end)
}

// Exactly these lanes fail with that size at that node.
spec fn Job.are_failing(self, position: Size, kw: Int, failing: Lanes) -> Bool {
  position < @nodes.size and every lane in 0..lanes {
    probe.has(failing, lane)
      == @study.fails_in(@drawn.hours[lane], plus(@drawn.solar, @nodes[position], kw))
  }
}
