// What holds of the runners while they go around the groups.
part of laps

// One more kilowatt fails at the weakest, and the groups that it has passed really do pass.
spec fn Runner.is_sound(self, study: Study, solar: [Int]) -> Bool {
  not @trust.holds
    or (@is_explained(study, solar) and every position in @passed {
      position < study.sunny.size and @passes(study, solar, study.sunny[position])
    })
}

spec fn Runner.is_explained(self, study: Study, solar: [Int]) -> Bool {
  node = @fit.weakest else return @fit.kw == max_kilowatts
  @nodes.has(node) and not study.passes_all_year(plus(solar, node, @fit.kw + 1))
}

spec fn Runner.passes(self, study: Study, solar: [Int], hours: Group) -> Bool {
  @fit.kw == 0 or search.fits_all(study, hours, solar, @nodes, @fit.kw)
}

// It's the same street, and it has only shrunk since it was `earlier`.
spec fn Runner.follows(self, earlier: Runner) -> Bool {
  @nodes == earlier.nodes
    and @fit.kw <= earlier.fit.kw
    and (earlier.trust.holds or not @trust.holds)
}

spec fn all_follow(study: Study, solar: [Int], runners: [Runner], earlier: [Runner]) -> Bool {
  runners.size == earlier.size
    and every i, runner in runners { runner.follows(earlier[i]) and runner.is_sound(study, solar) }
}

// The groups that aren't `doubtful` pass with any size up to the runner's.
spec fn Runner.is_screened(self, study: Study, solar: [Int], doubtful: [Size]) -> Bool {
  every position, hours in study.sunny {
    doubtful.has(position)
      or every kw in 1..@fit.kw + 1 { search.fits_all(study, hours, solar, @nodes, kw) }
  }
}

spec fn are_drawn(study: Study, solar: [Int], wave: [Size], sketches: [Sketch]) -> Bool {
  sketches.size == wave.size and every i, position in wave {
    position < study.sunny.size
      and sketches[i].hours == study.sunny[position]
      and sketches[i].solar == solar
  }
}

spec fn passes_trial(study: Study, drawn: Sketch, trial: Roof) -> Bool {
  search.can_fit(study, drawn.hours, drawn.solar, trial.node, trial.kw)
}

spec fn CloseCall.is_failing(self, study: Study, solar: [Int], trials: [Roof]) -> Bool {
  trial = trials.get(@position) else return false
  study.fails_in(@hour, plus(solar, trial.node, trial.kw))
}
