// Clears the hours that are sure to pass with *any* new solar in a range, sixteen at a time.
//
// It needs one backward sweep, of powers. If P + jQ reaches a node, its squared voltage u is below
// its parent's by 2 (r P + x Q) + z^2 l, where l = (P^2 + Q^2) / u is the squared current, and the
// branch loses (r + jx) l. Taking u at its floor gives the most that can be lost. So if the
// voltages and currents are within their limits for any losses up to that, there is a solution
// within them. The hour's stress then shows that flow.stet converges to it (see rough.stet).
//
// Most hours are far from any limit. So each lane first takes a *bundle* of hours with much the
// same sun, whose every value is a middle and a spread. Only the bundles that fail are taken apart.
import ./circuit { Circuit }
import ./wide { Block, Demand, Walk, Wide, larger, no_demand, smaller, width, zeros }
import ./year { Hour, HourId, Year }

// The least and the most kilowatts of new solar at each node. Any one node may also have up to its
// `extra`.
pub data Range { least: List<Int>, most: List<Int>, extra: List<Int> }

pub spec fn Range.covers(self, solar: [Int]) -> Bool {
  solar.size == @least.size == @most.size == @extra.size and every node, kw in solar {
    @least[node] <= kw <= @most[node] + @extra[node]
      and every other in 0..node { kw <= @most[node] or solar[other] <= @most[other] }
  }
}

// Returns the hours that can't be cleared, with the likeliest to fail first.
pub fn suspects(
  network: Circuit,
  walk: Walk,
  modeled: Year,
  candidates: [HourId],
  range: Range,
) -> List<HourId> {
  claim every hour in result { candidates.has(hour) }

  if candidates.is_empty() or network.rounding >= 1.0 { return candidates }
  job = Job { network, walk, modeled, shares: shares_of(network, walk, range) }
  hours = job.unbundled(candidates)
  excesses = wide.map(
    hours,
    () => Scratch(job),
    (edit scratch, some_hours) => {
      scratch.middle.fill(modeled.hours, some_hours)
      scratch.excesses(job)
    },
  )

  // High voltage and the other limits alternate, since different hours are worst for each.
  var ranks = List<Int?>.filled(hours.size, none)
  rank_by(edit ranks, excesses.map(excess => excess.high), 0)
  rank_by(edit ranks, excesses.map(excess => excess.other), 1)
  var ranked = List<(Int, HourId)>()
  for i, rank in ranks {
    if rank is some(position) { ranked.push((position, hours[i])) }
  }

  ranked.sort_by_int(entry => entry.0)
  ranked.map(entry => entry.1)
}

type Job { network: read Circuit, walk: read Walk, modeled: read Year, shares: List<Share> }

// `spread` stays 0 unless the lanes are bundles.
type Scratch { middle: Block, spread: Block, slots: List<Beyond> }

fn Scratch.new(job: Job) -> Scratch {
  Scratch {
    middle: Block(job.modeled),
    spread: Block(job.modeled),
    slots: List.filled(job.walk.slots, nothing_beyond),
  }
}

const bundle_hours = 16

// Returns the hours of the bundles that can't be cleared.
fn Job.unbundled(self, candidates: [HourId]) -> List<HourId> {
  claim every hour in result { candidates.has(hour) }

  var hours = copy candidates
  hours.sort_by_int(hour => -Int(F32(@modeled.hours[hour].sun).ordered_bits()))
  if hours.size <= 2 * width { return hours }

  starts = List<Size>.filled_by(hours.size.ceil_div(bundle_hours), i => i * bundle_hours)
  excesses = wide.map(
    starts,
    () => Scratch(self),
    (edit scratch, some_starts) => {
      scratch.fill(@modeled, some_starts.map(start => hours[start..].first_items(bundle_hours)))
      scratch.excesses(self)
    },
  )

  var left = List<HourId>()
  for i, excess in excesses {
    if not (excess.high < 0.0 and excess.other < 0.0) {
      left.extend(hours[starts[i]..].first_items(bundle_hours))
    }
  }

  left
}

fn Scratch.fill(edit self, modeled: Year, bundles: [[HourId]]) {
  var lows = List<Hour>(), highs = List<Hour>()
  for bundle in bundles {
    (least, most) = modeled.span(bundle)
    lows.push(least)
    highs.push(most)
  }

  in_order = List<HourId>.filled_by(bundles.size, i => i)
  @middle.fill(lows, in_order)
  @spread.fill(highs, in_order)
  center(edit @middle, edit @spread)
}

// Turns the least and the most of each value into its middle and its spread.
simd fn center(edit least: Block, edit most: Block) {
  center_row(edit least.source, edit most.source)
  for shape in 0..least.shapes.size {
    center_row(edit least.shapes[shape], edit most.shapes[shape])
  }
}

inline fn center_row(edit least: Wide, edit most: Wide) {
  (low, high) = (least, most)
  for k in 0..width { least[k] = 0.5 * (low[k] + high[k]) }
  for k in 0..width { most[k] = 0.5 * (high[k] - low[k]) }
}

fn rank_by(edit ranks: [Int?], excesses: [F32], offset: Int) {
  var beyond = List<Size>()
  for i, excess in excesses {
    if not excess < 0.0 { beyond.push(i) }
  }

  beyond.sort_by_int(i => -Int(excesses[i].bits()))
  for position, i in beyond {
    rank = 2 * position + offset
    ranks[i] = min(rank, ranks[i] else rank)
  }
}

// A flow may be off by this share of the gross load, from rounding here or from flow.stet's error.
fn blur(network: Circuit) -> F64 {
  4.0 * network.rounding + 2.0 * (network.stray + network.current_stray)
}

// What the sweep needs for a step, ready to use. The first three are times the sun, and cover all
// the solar at or beyond the node, old and new. Losses only lower the voltage, unless a reactance
// here or further out is negative. Then `backlash` is how much they could raise it.
data Share {
  least_kw: F32,
  most_kw: F32,
  gross: F32,
  two_r: F32,
  two_x: F32,
  backlash: F32,
  loss_rate: F32,
  top: F32,
  floor: F32,
  per_capacity: F32,
}

data Branches { sun_kw: F64, sun_gross: F64, is_mixed: Bool }

fn shares_of(network: Circuit, walk: Walk, range: Range) -> List<Share> {
  var totals =
    List.filled(network.links.size, Branches { sun_kw: 0.0, sun_gross: 0.0, is_mixed: false })
  for i, node in reverse walk.nodes {
    link = network.links[node]
    edit total = totals[node]
    total.sun_kw += walk.steps[i].sun_kw
    total.sun_gross += walk.steps[i].sun_gross
    total.is_mixed = total.is_mixed or link.reactance < 0.0
    (here, above) = (totals[node], totals[link.parent])
    totals[link.parent] = Branches {
      sun_kw: above.sun_kw + here.sun_kw,
      sun_gross: above.sun_gross + here.sun_gross,
      is_mixed: above.is_mixed or here.is_mixed,
    }
  }

  (least, most) = (network.totals(range.least), network.totals_with_one(range.most, range.extra))
  walk.nodes.map(node => {
    (link, total) = (network.links[node], totals[node])
    Share {
      least_kw: F32(total.sun_kw - F64(most[node])),
      most_kw: F32(total.sun_kw - F64(least[node])),
      gross: F32(total.sun_gross + F64(most[node])),
      two_r: F32(2.0 * link.resistance),
      two_x: F32(2.0 * link.reactance),
      backlash: if total.is_mixed { F32(2.0 * link.reactance.abs()) } else { 0.0 },
      loss_rate: F32(link.impedance * link.per_floor),
      top: F32(-link.ceiling),
      floor: F32(link.floor),
      per_capacity: F32(link.per_capacity),
    }
  })
}

// What's beyond a node, whose squared voltage is u. No voltage there is too high if u + top < 0,
// and none is too low and nothing is overloaded if u > bottom. `loss` is the most that is lost,
// and `spread` is how far the loads of any hour in a bundle may be from `demand`.
data Beyond { demand: Demand, spread: Wide, loss: Wide, top: Wide, bottom: Wide, stress: Wide }

const lowest: Wide = [-F32.infinity(); width]

const nothing_beyond = Beyond {
  demand: no_demand,
  spread: zeros,
  loss: zeros,
  top: lowest,
  bottom: lowest,
  stress: zeros,
}

simd fn sweep(
  walk: Walk,
  shares: [Share],
  blur: F32,
  middle: Block,
  spreads: Block,
  edit slots: [Beyond],
) -> Beyond {
  require shares.size == walk.steps.size

  (sun, sun_spread) = (middle.shapes[0], spreads.shapes[0])
  for i, step in reverse walk.steps {
    share = shares[i]
    below = slots[step.children]
    demand = walk.with_loads(below.demand, step, middle.shapes)
    apart = walk.with_loads(Demand { ..no_demand, gross: below.spread }, step, spreads.shapes).gross
    beside = slots[step.siblings]
    var total = no_demand
    var all_apart = zeros
    var lost = zeros
    var highest = zeros
    var worst = zeros
    var stress = zeros
    for k in 0..width {
      (kw, kvar, loss) = (demand.kw[k], demand.kvar[k], below.loss[k])
      most_in = sun[k].mul_add(share.most_kw, kw)
      least_in = sun[k].mul_add(share.least_kw, kw)
      spread = sun_spread[k].mul_add(share.gross, apart[k])
      gross = sun[k].mul_add(share.gross, demand.gross[k]) + spread
      doubt = gross.mul_add(blur, spread)
      real = larger(most_in + loss, -least_in) + doubt
      reactive = kvar.abs() + loss + doubt
      square = real.mul_add(real, reactive * reactive)
      loss_above = square.mul_add(share.loss_rate, loss)
      reactive_drop = kvar * share.two_x

      swing = spread + spread
      least_drop = swing.mul_add(-step.impedance, least_in.mul_add(share.two_r, reactive_drop))
      top = loss.mul_add(share.backlash, larger(below.top[k], share.top) - least_drop)
      most_drop = (loss + loss_above + swing).mul_add(
        step.impedance,
        most_in.mul_add(share.two_r, reactive_drop),
      )
      bottom = larger(larger(below.bottom[k], share.floor), square * share.per_capacity) + most_drop

      highest[k] = larger(beside.top[k], top)
      worst[k] = larger(beside.bottom[k], bottom)
      stress[k] = larger(beside.stress[k], gross.mul_add(step.impedance, below.stress[k]))
      all_apart[k] = beside.spread[k] + apart[k]
      lost[k] = beside.loss[k] + loss_above
      total.kw[k] = beside.demand.kw[k] + kw
      total.kvar[k] = beside.demand.kvar[k] + kvar
      total.gross[k] = beside.demand.gross[k] + demand.gross[k]
    }

    edit sum = slots[step.parent]
    sum.demand = total
    sum.spread = all_apart
    (sum.loss, sum.top, sum.bottom, sum.stress) = (lost, highest, worst, stress)
  }

  slots[wide.substation_slot]
}

// How far an hour may be beyond the highest voltage, and beyond any other limit. Below 0 is clear.
data Excess { high: F32, other: F32 }

fn Scratch.excesses(edit self, job: Job) -> [Excess; width] {
  network = job.network
  whole = sweep(job.walk, job.shares, F32(blur(network)), @middle, @spread, edit @slots)
  slack = F32(2.0 * blur(network) * max(network.highest_ceiling, 1.0))
  var found = [Excess { high: F32.infinity(), other: F32.infinity() }; width]
  for k in 0..width {
    (least, most) = (@middle.source[k] - @spread.source[k], @middle.source[k] + @spread.source[k])

    // These also rule out an overflow, and so a NaN that `larger` may have dropped.
    is_sure = whole.stress[k]
        < circuit.max_stress * smaller(F32(network.lowest_floor), least * least)
      and whole.demand.gross[k] + whole.spread[k] < 1e12
      and whole.loss[k] < 1e12
    if is_sure {
      found[k] = Excess {
        high: most * most + whole.top[k] + slack,
        other: whole.bottom[k] - least * least + slack,
      }
    }
  }

  found
}
