// Random studies, and a plain solver to test the real one against. It calls nothing of the
// program's, and takes another route: one hour at a time, in volts and watts, by summing powers and
// losses (the DistFlow equations) instead of complex currents.
import random
import ./inputs

pub type Link =
  | line(r_ohms: F64, x_ohms: F64, amps: F64)
  | transformer(kva: F64, r_percent: F64, x_percent: F64, tap: F64)

// Site n is the node called "n{n}". Site 0 is the substation, of which only `kv` is used.
pub data Site { parent: Int, kv: F64, link: Link, kw: F64, kvar: F64, shape: Int }
pub data Weather { sun: F64, source: F64, shapes: [F64; 2] }
pub data Sample { sites: List<Site>, hours: List<Weather> }

pub fn any_sample(seed: u64) -> Sample {
  var rng = random.new(seed)
  var sites: List<Site> = [
    Site { parent: 0, kv: 11.0, link: :line(0.0, 0.0, 1.0), kw: 0.0, kvar: 0.0, shape: 0 },
  ]

  for n in 1..rng.between(2, 9) {
    parent = rng.between(max(0, n - 3), n - 1)
    steps_down = sites[parent].kv > 1.0 and rng.chance(0.7)
    link: Link = if steps_down {
      :transformer(40.0 + 200.0 * rng.float(), 1.2, 4.0, 0.99 + 0.03 * rng.float())
    } else {
      :line(0.12 * rng.float(), 0.06 * rng.float(), 60.0 + 200.0 * rng.float())
    }

    kv = if steps_down { 0.4 } else { sites[parent].kv }
    (kw, kvar) = (8.0 * rng.float() - 1.0, 3.0 * rng.float() - 1.0)
    sites.push(Site { parent, kv, link, kw, kvar, shape: rng.below(2) })
  }

  var hours = List<Weather>()
  for h in 0..rng.between(1, 30) {
    sun = if h == 0 or rng.chance(0.7) { 0.05 + 0.95 * rng.float() } else { 0.0 }
    hours.push(Weather {
      sun,
      source: 0.99 + 0.04 * rng.float(),
      shapes: [rng.float(), rng.float()],
    })
  }

  // Some networks fail before any application, from a substation that's set too high or too low.
  if rng.chance(0.15) {
    hour = rng.below(hours.size)
    hours[hour].source = if rng.chance(0.5) { 1.06 } else { 0.95 }
  }

  Sample { sites, hours }
}

// A long trunk feeds four small transformers. Solar on one raises the voltage of the others, and so
// lets them export more.
pub fn forked_sample(seed: u64) -> Sample {
  var rng = random.new(seed)
  trunk = Site { parent: 0, kv: 11.0, link: :line(12.0, 6.0, 200.0), kw: 0.0, kvar: 0.0, shape: 0 }
  var sites: List<Site> = [trunk, trunk]
  for _ in 0..4 {
    link: Link = :transformer(50.0 + 50.0 * rng.float(), 1.2, 4.0, 1.0)
    sites.push(Site { parent: 1, kv: 0.4, link, kw: 5.0 * rng.float(), kvar: 1.0, shape: 0 })
  }

  Sample { sites, hours: any_sample(seed).hours.map(hour => Weather { ..hour, source: 1.0 }) }
}

// The nodes are listed backward, and those that are even are on one street and the odd on another.
pub fn Sample.nodes_csv(self) -> Text {
  var text = inputs.nodes_csv("")
  for n, site in reverse @sites {
    street = if n == 0 { "" } else if n % 2 == 0 { "Even" } else { "Odd" }
    text.add("n{n},{site.kv},{street}\n")
  }

  text
}

pub fn Sample.lines_csv(self) -> Text {
  var text = inputs.lines_csv("")
  for n, site in @sites {
    if n > 0 and site.link is :line(r, x, amps) {
      text.add("L{n},n{site.parent},n{n},{r},{x},{amps}\n")
    }
  }

  text
}

pub fn Sample.transformers_csv(self) -> Text {
  var text = inputs.transformers_csv("")
  for n, site in @sites {
    if site.link is :transformer(kva, r, x, tap) {
      text.add("T{n},n{site.parent},n{n},{kva},{r},{x},{tap}\n")
    }
  }

  text
}

pub fn Sample.loads_csv(self) -> Text {
  var text = inputs.loads_csv("")
  for n, site in @sites {
    if n > 0 { text.add("n{n},{site.kw},{site.kvar},shape{site.shape}\n") }
  }

  text
}

pub fn Sample.hours_csv(self) -> Text {
  var text = "hour,sun,source_pu,shape0,shape1\n"
  for h, hour in @hours {
    text.add("h{h},{hour.sun},{hour.source},{hour.shapes[0]},{hour.shapes[1]}\n")
  }

  text
}

pub fn site_number(name: Str) -> Int {
  name[1..].to_int() else panic("a site's name is n and its number")
}

// A site's voltage as a fraction of nominal, and its link's current as a fraction of its rating.
pub data Meter { voltage: F64, loading: F64 }

// A link in ohms and amps, seen from its far side.
data Wire { turns: F64, r: F64, x: F64, amps: F64 }

fn Sample.wire(self, site: Site) -> Wire {
  match site.link {
    :line(r, x, amps) => Wire { turns: 1.0, r, x, amps }
    :transformer(kva, r_percent, x_percent, tap) => {
      amps = kva / (F64(3).sqrt() * site.kv)
      ohms_per_percent = 10.0 * site.kv / F64(3).sqrt() / amps
      turns = tap * site.kv / @sites[site.parent].kv
      Wire { turns, r: r_percent * ohms_per_percent, x: x_percent * ohms_per_percent, amps }
    }
  }
}

// Returns a meter for each site, or none if the voltages don't settle.
pub fn Sample.solve(self, hour: Weather, solar_kw: [Int]) -> List<Meter>? {
  var volts = @sites.map(site => 1000.0 * site.kv * hour.source)
  for _ in 0..500 {
    var watts = @sites.map(site => 1000.0 * site.kw * hour.shapes[site.shape])
    var vars = @sites.map(site => 1000.0 * site.kvar * hour.shapes[site.shape])
    var amps = @sites.map(_ => 0.0)
    for n in reverse 1..@sites.size {
      wire = @wire(@sites[n])
      watts[n] -= 1000.0 * F64(solar_kw[n]) * hour.sun
      amps[n] = watts[n].hypot(vars[n]) / (F64(3).sqrt() * volts[n])
      watts[@sites[n].parent] += watts[n] + 3.0 * amps[n] * amps[n] * wire.r
      vars[@sites[n].parent] += vars[n] + 3.0 * amps[n] * amps[n] * wire.x
    }

    var is_settled = true, meters: List<Meter> = [Meter { voltage: hour.source, loading: 0.0 }]
    for n in 1..@sites.size {
      wire = @wire(@sites[n])
      sent = wire.turns * volts[@sites[n].parent]
      lost = 3.0 * amps[n] * amps[n] * (wire.r * wire.r + wire.x * wire.x)
      next = (sent * sent - 2.0 * (wire.r * watts[n] + wire.x * vars[n]) - lost).sqrt()
      is_settled = is_settled and (next / volts[n] - 1.0).abs() < 1e-11
      volts[n] = next
      meters.push(Meter { voltage: next / (1000.0 * @sites[n].kv), loading: amps[n] / wire.amps })
    }

    if is_settled { return meters }
  }

  none
}
