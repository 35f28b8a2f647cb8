// The rules for an offer, in terms of what the solver finds in each hour.
part of offers

// The kilowatts at each node in an hour: the approvals, and the offers that are on.
spec fn solar_in(approved: [Int], offered: [Offer], hour: Int) -> [Int] {
  range_list(0, approved.size).map(node => approved[node] + kw_on(offered, hour, node))
}

spec fn kw_on(offered: [Offer], hour: Int, node: Int) -> Int {
  claim result >= 0

  offered.sum(offer => if offer.application.node == node and offer.is_off.get(hour) != true {
    Int(offer.kw)
  } else {
    0
  })
}

// The sum of `sun` over those of the first `count` hours that are off.
spec fn sun_in(modeled: Year, is_off: [Bool], count: Int) -> F64 {
  if not 0 < count <= modeled.hours.size { return 0.0 }
  before = sun_in(modeled, is_off, count - 1)
  if is_off.get(count - 1) == true { before + modeled.hours[count - 1].sun } else { before }
}

spec fn loss_of(modeled: Year, is_off: [Bool]) -> F64 {
  sun_in(modeled, is_off, modeled.hours.size) / modeled.hours.sum(hour => hour.sun)
}

spec fn is_within(loss: F64, allowed: F64) -> Bool { 100.0 * loss <= allowed + 1e-9 }

// A node, and all that comes before an offer there.
spec data Site { approved: [Int], earlier: [Offer], node: NodeId }

spec fn Site.solar(self, hour: Int, kw: Int) -> [Int] {
  plus(solar_in(@approved, @earlier, hour), @node, kw)
}

spec fn Site.is_off(self, study: Study, hour: Int, kw: Int) -> Bool {
  kw > 0 and study.year.is_sunny(hour) and study.fails_in(hour, @solar(hour, kw))
}

spec fn Site.hours_off(self, study: Study, kw: Int) -> [Bool] {
  range_list(0, study.year.hours.size).map(hour => @is_off(study, hour, kw))
}

spec fn Site.allows(self, study: Study, allowed: F64, kw: Int) -> Bool {
  is_within(loss_of(study.year, @hours_off(study, kw)), allowed)
}

// Where the search ends, from a size that's allowed and one that isn't.
spec fn Site.narrowed(self, study: Study, allowed: F64, low: Int, high: Int) -> Int {
  decreases high - low

  if low < 0 or high - low <= 1 { return low }
  kw = min(2 * low + 1, (low + high) / 2)
  if @allows(study, allowed, kw) {
    @narrowed(study, allowed, kw, high)
  } else {
    @narrowed(study, allowed, low, kw)
  }
}

// It's off only in sunny hours that fail with it, and names what it would break in one of them.
spec fn Offer.has_cause(self, study: Study, approved: [Int], earlier: [Offer]) -> Bool {
  site = Site { approved, earlier, node: @application.node }
  @is_off.size == study.year.hours.size
    and (every hour, is_off in @is_off { not is_off or site.is_off(study, hour, @kw) })
    and if @limit is some(breach) {
      @is_off.get(breach.hour) == true and study.has_breach(breach, site.solar(breach.hour, @kw))
    } else {
      every is_off in @is_off { not is_off }
    }
}

// What holds even if the screen was wrong.
spec fn Offer.is_sound(
  self,
  study: Study,
  approved: [Int],
  earlier: [Offer],
  cut: Decision,
  allowed: F64,
) -> Bool {
  opaque

  identical(@application, cut.application)
    and cut.kw() + @kw <= cut.application.kw
    and @has_cause(study, approved, earlier)
    and (@kw == 0 or is_within(loss_of(study.year, @is_off), allowed))
}

// It's off in every sunny hour that fails with it. It's all that was refused if that's allowed, and
// else it's the search's size, and one more kilowatt isn't allowed.
spec fn Offer.is_fair(
  self,
  study: Study,
  approved: [Int],
  earlier: [Offer],
  cut: Decision,
  allowed: F64,
) -> Bool {
  opaque

  site = Site { approved, earlier, node: cut.application.node }
  refused = cut.application.kw - cut.kw()
  @is_off == site.hours_off(study, @kw)
    and if site.allows(study, allowed, refused) {
      @kw == refused and @next_loss is none
    } else {
      @kw == site.narrowed(study, allowed, 0, refused)
        and not site.allows(study, allowed, @kw + 1)
        and identical(@next_loss, some(loss_of(study.year, site.hours_off(study, @kw + 1))))
    }
}

// Each of the decisions that was cut has a right offer.
spec fn are_offers(
  study: Study,
  approved: [Int],
  cut: [Decision],
  allowed: F64,
  offered: [Offer],
) -> Bool {
  offered.size == cut.size and every i, offer in offered {
    offer.is_sound(study, approved, offered[..i], cut[i], allowed)
      and offer.is_fair(study, approved, offered[..i], cut[i], allowed)
  }
}

// A later offer never changes an earlier one: with the same approvals, two queues that start alike
// get the same sizes and the same hours off.
pub proof fn earlier_offers_stand(
  study: Study,
  approved: [Int],
  allowed: F64,
  cut: [Decision],
  offered: [Offer],
  other_cut: [Decision],
  others: [Offer],
  count: Int,
) {
  require are_offers(study, approved, cut, allowed, offered),
    are_offers(study, approved, other_cut, allowed, others)
  require 0 <= count <= cut.size, count <= other_cut.size
  require every i in 0..count { identical(cut[i], other_cut[i]) }
  claim every i in 0..count { offered[i].is_like(others[i]) }

  if count == 0 { return }
  last = count - 1
  earlier_offers_stand(study, approved, allowed, cut, offered, other_cut, others, last)
  node = cut[last].application.node
  site = Site { approved, earlier: offered[..last], node }
  other = Site { approved, earlier: others[..last], node }
  same_search(study, allowed, site, other, 0, cut[last].application.kw - cut[last].kw())
  same_hours_off(study, site, other, cut[last].application.kw - cut[last].kw())
  same_hours_off(study, site, other, offered[last].kw)
}

spec fn Offer.is_like(self, other: Offer) -> Bool {
  @application.node == other.application.node and @kw == other.kw and @is_off == other.is_off
}

spec fn Site.is_like(self, other: Site) -> Bool {
  @approved == other.approved
    and @node == other.node
    and @earlier.size == other.earlier.size
    and every i, offer in @earlier { offer.is_like(other.earlier[i]) }
}

proof fn same_hours_off(study: Study, site: Site, other: Site, kw: Int) {
  require site.is_like(other)
  claim site.hours_off(study, kw) == other.hours_off(study, kw)

  prove every hour in 0..study.year.hours.size {
    solar_in(site.approved, site.earlier, hour) == solar_in(other.approved, other.earlier, hour)
  }
}

proof fn same_search(study: Study, allowed: F64, site: Site, other: Site, low: Int, high: Int) {
  require site.is_like(other)
  decreases high - low
  claim site.narrowed(study, allowed, low, high) == other.narrowed(study, allowed, low, high)

  if low < 0 or high - low <= 1 { return }
  kw = min(2 * low + 1, (low + high) / 2)
  same_hours_off(study, site, other, kw)
  same_search(study, allowed, site, other, kw, high)
  same_search(study, allowed, site, other, low, kw)
}
