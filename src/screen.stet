// Clears the hours that are sure to pass with *any* new solar in a range, sixteen at a time.
//
// It needs one backward sweep, of powers. If P + jQ reaches a node, its squared voltage u is below
// its parent's by 2 (r P + x Q) + z^2 l, where l = (P^2 + Q^2) / u is the squared current, and the
// branch loses (r + jx) l. Taking u at its floor gives the most that can be lost. So if the
// voltages and currents are within their limits for any losses up to that, there is a solution
// within them. The hour's stress then shows that flow.stet converges to it (see rough.stet).
import ./circuit { Circuit }
import ./wide { Block, Demand, Walk, Wide, larger, no_demand, smaller, width, zeros }
import ./year { HourId, Year }

// For each node, the least and the most kilowatts of new solar at or beyond it.
pub data Range { least: List<Int>, most: List<Int> }

// Returns the hours that can't be cleared, with the likeliest to fail first.
pub fn suspects(
  network: Circuit,
  walk: Walk,
  modeled: Year,
  hours: [HourId],
  range: Range,
) -> List<HourId> {
  if hours.is_empty() or network.rounding >= 1.0 { return hours }
  shares = shares_of(network, walk, range)
  prepare = List.filled(walk.depths, nothing_beyond)
  excesses = wide.map_hours(
    modeled,
    hours,
    () => copy prepare,
    (edit beyond, block) => {
      whole = sweep(walk, shares, F32(blur(network)), block, edit beyond)
      excesses_of(network, whole, block.source)
    },
  )

  // High voltage and the other limits take turns, since different hours are worst for each.
  var ranks = List<Int?>.filled(hours.size, none)
  rank_by(edit ranks, excesses.map(excess => excess.high), 0)
  rank_by(edit ranks, excesses.map(excess => excess.other), 1)
  var ranked = List<(Int, HourId)>()
  for i, rank in ranks {
    if rank is some(position) { ranked.push((position, hours[i])) }
  }

  ranked.sort_by_int(entry => entry.0)
  ranked.map(entry => entry.1)
}

fn rank_by(edit ranks: [Int?], excesses: [F32], turn: Int) {
  var beyond = List<Size>()
  for i, excess in excesses {
    if not excess < 0.0 { beyond.push(i) }
  }

  beyond.sort_by_int(i => -Int(excesses[i].bits()))
  for position, i in beyond {
    rank = 2 * position + turn
    ranks[i] = min(rank, ranks[i] else rank)
  }
}

// A flow may be off by this share of the gross load, from rounding here or from flow.stet's error.
fn blur(network: Circuit) -> F64 {
  4.0 * network.rounding + 2.0 * (network.stray + network.current_stray)
}

// A step's range of solar, and its branch's coefficients. Losses only lower the voltage, unless a
// reactance here or further out is negative. Then `backlash` is how much they could raise it.
data Share { least: F32, most: F32, backlash: F32, loss_rate: F32, per_capacity: F32 }

fn shares_of(network: Circuit, walk: Walk, range: Range) -> List<Share> {
  var is_mixed = network.links.map(link => link.reactance < 0.0)
  for node in reverse 1..is_mixed.size {
    if is_mixed[node] { is_mixed[network.links[node].parent] = true }
  }

  walk.nodes.map(node => {
    link = network.links[node]
    Share {
      least: F32(range.least[node]),
      most: F32(range.most[node]),
      backlash: if is_mixed[node] { F32(2.0 * link.reactance.abs()) } else { 0.0 },
      loss_rate: F32(link.impedance * link.per_floor),
      per_capacity: F32(link.per_capacity),
    }
  })
}

// What's beyond a node, whose squared voltage is u. No voltage there is too high if u + top < 0,
// and none is too low and nothing is overloaded if u > bottom. `loss` is the most that is lost.
data Beyond { demand: Demand, loss: Wide, top: Wide, bottom: Wide, stress: Wide }

const lowest: Wide = [-F32.infinity(); width]

const nothing_beyond = Beyond {
  demand: no_demand,
  loss: zeros,
  top: lowest,
  bottom: lowest,
  stress: zeros,
}

simd fn sweep(
  walk: Walk,
  shares: [Share],
  blur: F32,
  block: Block,
  edit beyond: [Beyond],
) -> Beyond {
  require shares.size == walk.steps.size

  sun = block.shapes[0]
  for i, step in reverse walk.steps {
    share = shares[i]
    below = replace(edit beyond[step.depth], nothing_beyond)
    demand = walk.with_loads(below.demand, step, block.shapes)
    (two_r, two_x, two_z) = (2.0 * step.resistance, 2.0 * step.reactance, 2.0 * step.impedance)

    var above = beyond[step.depth - 1]
    for k in 0..width {
      (kw, kvar, loss) = (demand.kw[k], demand.kvar[k], below.loss[k])
      most_in = sun[k].mul_add(-share.least, kw)
      most_out = sun[k].mul_add(share.most, -kw)
      gross = sun[k].mul_add(share.most, demand.gross[k])
      real = gross.mul_add(blur, larger(most_in + loss, most_out))
      reactive = gross.mul_add(blur, kvar.abs() + loss)
      square = real.mul_add(real, reactive * reactive)
      own_loss = square * share.loss_rate

      top = most_out.mul_add(two_r, larger(below.top[k], -step.ceiling))
      above.top[k] = larger(above.top[k], loss.mul_add(share.backlash, kvar.mul_add(-two_x, top)))

      needed = larger(larger(below.bottom[k], step.floor), square * share.per_capacity)
      lossless = kvar.mul_add(two_x, most_in.mul_add(two_r, needed))
      bottom = own_loss.mul_add(step.impedance, loss.mul_add(two_z, lossless))
      above.bottom[k] = larger(above.bottom[k], bottom)

      above.stress[k] = larger(above.stress[k], gross.mul_add(step.impedance, below.stress[k]))
      above.loss[k] += loss + own_loss
      above.demand.kw[k] += kw
      above.demand.kvar[k] += kvar
      above.demand.gross[k] += demand.gross[k]
    }

    beyond[step.depth - 1] = above
  }

  replace(edit beyond[0], nothing_beyond)
}

// How far an hour may be beyond the highest voltage, and beyond any other limit. Below 0 is clear.
data Excess { high: F32, other: F32 }

fn excesses_of(network: Circuit, whole: Beyond, source: Wide) -> [Excess; width] {
  slack = F32(2.0 * blur(network) * max(network.highest_ceiling, 1.0))
  var found = [Excess { high: F32.infinity(), other: F32.infinity() }; width]
  for k in 0..width {
    square = source[k] * source[k]

    // These also rule out an overflow, and so a NaN that `larger` may have dropped.
    is_sure = whole.stress[k] < circuit.max_stress * smaller(F32(network.lowest_floor), square)
      and whole.demand.gross[k] < 1e12
      and whole.loss[k] < 1e12
    if is_sure {
      found[k] = Excess {
        high: square + whole.top[k] + slack,
        other: whole.bottom[k] - square + slack,
      }
    }
  }

  found
}
