import random
import ./feeders
import ./limits { Limits }
import ./samples
import ./study { Study }
import ./year { group }

fn passing_lanes(study: Study, drawn: Sketch, node: NodeId, kw: Int) -> Lanes {
  var solar = copy drawn.solar, passing: Lanes = 0
  solar[node] += kw
  for lane, outcome in study.solve(drawn.hours, solar) {
    if study.limits.allow(outcome) { passing |= u8(1) << lane }
  }

  passing
}

test "a verdict is the solver's, at each node and size that it covers" (seed: u64) {
  study = each(feeders.Kind.all).study(seed)
  var rng = random.new(seed)
  nodes = study.network.nodes.size
  hours = List<Size>.filled_by(lanes, _ => rng.below(study.year.hours.size))
  var drawn = Sketch(study, group(hours), feeders.any_solar(study, seed))
  var tool = Probe(study.circuit)
  for _ in 0..4 {
    if rng.chance(0.5) {
      drawn.add(study.circuit, rng.between(1, nodes - 1), rng.below(20))
    }

    targets =
      Set.of(List<NodeId>.filled_by(rng.between(1, 3), _ => rng.between(1, nodes - 1))).keys()
    tool.aim(study.circuit, drawn, targets)

    // The sizes close in on one where some lane starts to fail.
    var low = 0, high = 1 << rng.between(4, 12)
    for _ in 0..8 {
      least = (low + high) / 2
      most = least + [0, 0, 1, 5, 100, 1_000_000][rng.below(6)]
      verdict = tool.judge(study.circuit, drawn, least, most, rng.between(1, 4))
      for node in targets {
        passing =
          passing_lanes(study, drawn, node, [least, most, rng.between(least, most)][rng.below(3)])
        expect (verdict.passing & ~passing) == 0 and (verdict.failing & passing) == 0
      }

      if passing_lanes(study, drawn, targets[0], least) == all_lanes {
        low = least
      } else {
        high = least
      }
    }
  }
}

fn verdict_on_line(source: Str, least: Int, most: Int) -> Str {
  study = samples.one_line("1,0,100", "noon,1,{source},0")
  drawn = Sketch(study, group([0]), [0, 0])
  var tool = Probe(study.circuit)
  tool.aim(study.circuit, drawn, [1])
  match tool.judge(study.circuit, drawn, least, most, 4) {
    Verdict { passing: 0xff, failing: 0, .. } => "passes"
    Verdict { passing: 0, failing: 0xff, .. } => "fails"
    else => "unsure"
  }
}

// At 52 kW, a source of 1.0004751 puts the line's end within 5e-8 of the limit less its margin.
test verdict_on_line {
  "1", 0, 50              => "passes"
  "1", 52, 52             => "passes"
  "1", 53, 55             => "fails"
  "1", 50, 55             => "unsure"
  "1", 900, 1_000_000_000 => "fails"
  "1.0004750", 52, 52     => "passes"
  "1.0004753", 52, 52     => "fails"
}

// Only the allowance for the solver's own error keeps a verdict right this near a limit.
fn check_at_limit(seed: u64, is_high: Bool, nudge: F64) {
  study = feeders.any_study(seed)
  solar = feeders.any_solar(study, seed).map(kw => kw % 32)
  node = solar.size - 1
  var more = copy solar
  more[node] += 5
  :converged(found) = study.solve(group([0]), more)[0] else return
  (low, high) =
    (found.lowest_voltage.value - limits.margin, found.highest_voltage.value + limits.margin)
  if low < 0.6 or high > 1.4 { return }
  allowed = if is_high {
    Limits { min_voltage: low - 0.02, max_voltage: high + nudge }
  } else {
    Limits { min_voltage: low + nudge, max_voltage: high + 0.02 }
  }

  tight = Study(study.network, study.year, allowed)
  drawn = Sketch(tight, group([0]), solar)
  var tool = Probe(tight.circuit)
  tool.aim(tight.circuit, drawn, [node])
  verdict = tool.judge(tight.circuit, drawn, 5, 5, 8)
  passing = passing_lanes(tight, drawn, node, 5)
  expect (verdict.passing & ~passing) == 0 and (verdict.failing & passing) == 0
}

test "a verdict is the solver's even with a limit right at its answer" (seed: u64, is_high: Bool) {
  check_at_limit(seed, is_high, each(-1e-13, 1e-13))
}

test "the solver's error in a trial's reactive power is allowed for" {
  check_at_limit(618282184602499220, false, -1e-13)
}

test "an hour that may not converge is never found passing" (seed: u64) {
  study = feeders.compensated_study(seed)
  drawn = Sketch(study, group([0]), study.no_solar())
  var tool = Probe(study.circuit)
  tool.aim(study.circuit, drawn, [drawn.solar.size - 1])
  verdict = tool.judge(study.circuit, drawn, 1, 1, 4)
  expect verdict.passing == 0 and verdict.strained == all_lanes
}
