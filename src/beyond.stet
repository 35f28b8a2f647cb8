// Tight bounds on everything beyond a node, in eight hours, which can be carried up one branch at a
// time. They let sketch.stet and probe.stet look at a path, in place of the whole network.
//
// The equations are those of screen.stet, in squared voltages. Where they divide by a voltage, it's
// first clamped to a little outside its limits. That changes nothing in an hour that passes, and it
// keeps the bounds true at every voltage. All that's beyond a node depends only on that node's
// voltage, and only weakly, through the losses. So the bounds are for one voltage, with slopes that
// widen them for any other.
import ./circuit { Circuit, Link }
import ./grid { NodeId }
import ./wide { larger, smaller }
import ./year { Block, Row, lanes }

pub const zeros: Row = [0.0; lanes]

// A value that may be off by `error`.
pub data Blurred { value: Row, error: Row }

pub data Span { least: Row, most: Row }

// If the node's squared voltage is u, then u + top is how far the highest voltage beyond it is
// above its ceiling, and bottom - u is how far the worst is below its floor, or below what its
// branch needs to carry its power. For each unit that u moves, the power that's drawn moves by at
// most `power_slope`, and `top` and `bottom` by at most `voltage_slope`.
//
// `gross` and `stress` are as in rough.stet. An infinite stress says that the rest can't be
// trusted.
pub data Beyond {
  kw: Blurred,
  kvar: Blurred,
  top: Span,
  bottom: Span,
  power_slope: Row,
  voltage_slope: Row,
  gross: Row,
  stress: Row,
}

// A branch and all beyond it, when the squared voltage at its near end is `above`.
pub data Limb { beyond: Beyond, above: Blurred }

pub const exactly_zero = Blurred { value: zeros, error: zeros }
const lowest = Span { least: [-F64.infinity(); lanes], most: [-F64.infinity(); lanes] }

pub const nothing = Beyond {
  kw: exactly_zero,
  kvar: exactly_zero,
  top: lowest,
  bottom: lowest,
  power_slope: zeros,
  voltage_slope: zeros,
  gross: zeros,
  stress: zeros,
}

pub const no_limb = Limb { beyond: nothing, above: exactly_zero }

// A node's own loads, and `solar` kilowatts there. The error allows for where flow.stet stops.
pub inline fn own(network: Circuit, block: Block, node: NodeId, solar: F64) -> Beyond {
  var kw = zeros, kvar = zeros, gross = zeros, error = zeros
  for k in 0..lanes {
    (kw[k], gross[k]) = (block.sun[k] * -solar, block.sun[k] * solar)
  }

  for draw in network.draws_at(node) {
    level = block.shapes[draw.shape]
    for k in 0..lanes {
      kw[k] = level[k].mul_add(draw.kw, kw[k])
      kvar[k] = level[k].mul_add(draw.kvar, kvar[k])
      gross[k] = level[k].abs().mul_add(draw.kva, gross[k])
    }
  }

  for k in 0..lanes { error[k] = gross[k] * network.stray }
  Beyond {
    ..nothing,
    kw: Blurred { value: kw, error },
    kvar: Blurred { value: kvar, error },
    gross,
  }
}

// The same as an assignment, but that copies a record this large through the stack.
pub inline fn Limb.store(edit self, bounds: Beyond, above: Blurred) {
  @beyond.kw = bounds.kw
  @beyond.kvar = bounds.kvar
  @beyond.top = bounds.top
  @beyond.bottom = bounds.bottom
  @beyond.power_slope = bounds.power_slope
  @beyond.voltage_slope = bounds.voltage_slope
  @beyond.gross = bounds.gross
  @beyond.stress = bounds.stress
  @above = above
}

// The limb's bounds, widened for a near end whose squared voltage is `voltage`.
pub inline fn Limb.at(self, voltage: Row) -> Beyond {
  var power = zeros, shift = zeros
  for k in 0..lanes {
    distance = (voltage[k] - @above.value[k]).abs() + @above.error[k]
    (power[k], shift[k]) = (@beyond.power_slope[k] * distance, @beyond.voltage_slope[k] * distance)
  }

  Beyond {
    kw: Blurred { value: @beyond.kw.value, error: sum(@beyond.kw.error, power) },
    kvar: Blurred { value: @beyond.kvar.value, error: sum(@beyond.kvar.error, power) },
    top: widened(@beyond.top.least, @beyond.top.most, shift),
    bottom: widened(@beyond.bottom.least, @beyond.bottom.most, shift),
    power_slope: @beyond.power_slope,
    voltage_slope: @beyond.voltage_slope,
    gross: @beyond.gross,
    stress: @beyond.stress,
  }
}

inline fn sum(a: Row, b: Row) -> Row {
  var total = zeros
  for k in 0..lanes { total[k] = a[k] + b[k] }
  total
}

inline fn widened(least: Row, most: Row, shift: Row) -> Span {
  var span = lowest
  for k in 0..lanes {
    (span.least[k], span.most[k]) = (least[k] - shift[k], most[k] + shift[k])
  }

  span
}

// Adds the bounds of another of the node's limbs.
pub inline fn Beyond.add(edit self, more: Beyond) {
  for k in 0..lanes {
    @kw.value[k] += more.kw.value[k]
    @kw.error[k] += more.kw.error[k]
    @kvar.value[k] += more.kvar.value[k]
    @kvar.error[k] += more.kvar.error[k]
    @top.least[k] = larger(@top.least[k], more.top.least[k])
    @top.most[k] = larger(@top.most[k], more.top.most[k])
    @bottom.least[k] = larger(@bottom.least[k], more.bottom.least[k])
    @bottom.most[k] = larger(@bottom.most[k], more.bottom.most[k])
    @power_slope[k] += more.power_slope[k]
    @voltage_slope[k] = larger(@voltage_slope[k], more.voltage_slope[k])
    @gross[k] += more.gross[k]
    @stress[k] = larger(@stress[k], more.stress[k])
  }
}

// Makes this the limb of a branch, from the bounds beyond its far end, whose squared voltage is
// `voltage`. The branch also exports `trial`, which is left out of the limb's power and gross load.
pub inline fn Limb.carry(
  edit self,
  here: Beyond,
  network: Circuit,
  link: Link,
  voltage: Row,
  trial: Blurred,
) {
  (r, x, z) = (link.resistance, link.reactance, link.impedance)
  (floor, ceiling) = (circuit.under * link.floor, circuit.over * link.ceiling)
  span = circuit.over * network.highest_ceiling - circuit.under * network.lowest_floor
  var out = nothing, above = exactly_zero
  for k in 0..lanes {
    // Where flow.stet stops, the trial strays like any other solar, in reactive power too.
    most_trial = trial.value[k] + trial.error[k]
    gross = here.gross[k] + most_trial
    (kw, kw_error) = (here.kw.value[k] - trial.value[k], here.kw.error[k] + trial.error[k])
    (kvar, kvar_error) = (here.kvar.value[k], most_trial.mul_add(network.stray, here.kvar.error[k]))
    real_error = gross.mul_add(network.current_stray, kw_error)
    reactive_error = gross.mul_add(network.current_stray, kvar_error)
    (real, reactive) = (kw.abs() + real_error, kvar.abs() + reactive_error)
    most = squared_size(real, reactive)
    least =
      squared_size(larger(kw.abs() - real_error, 0.0), larger(kvar.abs() - reactive_error, 0.0))

    // The squared current, what it loses, and the drop in squared voltage.
    half_per_volt = 0.5 / smaller(larger(voltage[k], floor), ceiling)
    (current, current_error) = ((most + least) * half_per_volt, (most - least) * half_per_volt)
    out.kw.value[k] = current.mul_add(r, here.kw.value[k])
    out.kw.error[k] = current_error.mul_add(r, here.kw.error[k])
    out.kvar.value[k] = current.mul_add(x, kvar)
    out.kvar.error[k] = current_error.mul_add(x.abs(), here.kvar.error[k])
    drop = current.mul_add(z * z, kw.mul_add(2.0 * r, kvar * (2.0 * x)))
    error = current_error.mul_add(z * z, kw_error.mul_add(2.0 * r, kvar_error * (2.0 * x.abs())))
    (above.value[k], above.error[k]) = (voltage[k] + drop, error)

    (least_drop, most_drop) = (drop - error, drop + error)
    out.top.least[k] = larger(here.top.least[k], -link.ceiling) - most_drop
    out.top.most[k] = larger(here.top.most[k], -link.ceiling) - least_drop
    out.bottom.least[k] =
      larger(larger(here.bottom.least[k], link.floor), least * link.per_capacity) + least_drop
    out.bottom.most[k] =
      larger(larger(here.bottom.most[k], link.floor), most * link.per_capacity) + most_drop

    // The slopes of the squared power, the squared current and the drop, at any voltage. If the
    // last is at most a half, the far end moves at most `stretch` times as much as the near end.
    slope = here.power_slope[k]
    (any_real, any_reactive) = (slope.mul_add(span, real), slope.mul_add(span, reactive))
    square_slope = (any_real + any_reactive) * (slope + slope)
    current_slope =
      squared_size(any_real, any_reactive).mul_add(link.per_floor, square_slope) * link.per_floor
    drop_slope = current_slope.mul_add(z * z, slope * (2.0 * z))
    stretch = drop_slope.mul_add(drop_slope.mul_add(2.0, 1.0), 1.0)
    out.power_slope[k] = current_slope.mul_add(z, slope) * stretch
    voltage_slope =
      (larger(here.voltage_slope[k], square_slope * link.per_capacity) + drop_slope) * stretch
    out.voltage_slope[k] = voltage_slope

    // An overflow or a NaN anywhere above makes one of these false.
    is_sound = (drop_slope <= 0.5) & (voltage_slope + most * link.per_capacity < 1e30)
    out.stress[k] = if is_sound { gross.mul_add(z, here.stress[k]) } else { F64.infinity() }
  }

  out.gross = here.gross
  @store(out, above)
}

inline fn squared_size(re: F64, im: F64) -> F64 { re.mul_add(re, im * im) }

// A better guess at a node's squared voltage, from its parent's and the drop between them. The
// bounds hold for any guess, and are tightest for a good one. This keeps a wild one finite.
pub inline fn guess(link: Link, parent: Row, drop: Row) -> Row {
  var voltage = zeros
  for k in 0..lanes {
    voltage[k] = smaller(larger(parent[k] - drop[k], 0.5 * link.floor), 2.0 * link.ceiling)
  }

  voltage
}
