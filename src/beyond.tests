import random
import ./limits { Limits }
import ./samples
import ./study { Study }

fn limb_at(study: Study, square: F64) -> Limb {
  here = own(study.circuit, study.year.block(year.group([0])), 1, 0.0)
  var limb = no_limb
  limb.carry(here, study.circuit, study.circuit.links[1], [square; lanes], exactly_zero)
  limb
}

// Near collapse, far ends at quite different voltages have the same near end. No slope covers that.
test "a limb that's trusted covers what it draws at any other voltage" (seed: u64) {
  var rng = random.new(seed)
  line = samples.one_line("1,{rng.float()},1e6", "noon,1,1,{500.0 * rng.float()}")
  weak = Study(line.network, line.year, Limits { min_voltage: 0.5, max_voltage: 1.5 })
  for _ in 0..50 {
    drawn = limb_at(weak, 0.25 + 0.1 * rng.float())
    if drawn.beyond.stress[0] == F64.infinity() { continue }
    other = limb_at(weak, 0.25 + rng.float() * rng.float())
    covered = drawn.at(other.above.value).kw
    distance = (covered.value[0] - other.beyond.kw.value[0]).abs()
    expect distance <= covered.error[0] + other.beyond.kw.error[0]
  }
}
