// The seller's side of the bound: which open offers take the most in tolls, and which fees for the
// quotas make the bound see that. Any fees give a true bound, so nothing here can make an answer
// wrong, and it's free to use floats.
//
// The limit, the categories and the requirements nest, so taking the best offers first is right for
// those. The changes cut across them, so they get a fee, which is raised until there are few
// enough.
import ./branch { Branch }
import ./catalog { Catalog }
import ./quotas { Quota, are_in_catalog }
import ./ranked { RankedOffers }
import ./slack { Good, Slack, Spare, goods_of, has_valid_positions }

// An amount that outweighs the difference between any two that are up to this size, ignoring signs.
// Twice the size would only tie with it, so this is twice as much again, which rounding can't undo.
fn outweighing(size: F64) -> F64 { 4.0 * size }

// The goods are the open offers that it might choose. It needs none if there are no quotas.
pub type Seller { goods: List<Good>, slack: Slack }

pub spec fn Seller.is_in(self, catalog: Catalog) -> Bool {
  catalog.is_valid()
    and @slack.ranges.size >= 1
    and (every good in @goods { has_valid_positions(good, catalog, @slack.ranges.size) })
    and every at in 0..@goods.size {
      every earlier in 0..at { @goods[earlier].offer < @goods[at].offer }
    }
}

pub spec fn Seller.is_for(self, branch: Branch, catalog: Catalog) -> Bool {
  @is_in(catalog)
    and @slack.room == branch.room
    and branch.is_open.size == catalog.offers.size
    and every good in @goods { branch.is_open[good.offer] }
}

pub spec fn Seller.quota_count(self) -> Int { @slack.ranges.size - 1 }

// What the seller chooses: some offers, and the fee for each quota. If a mix of two menus would
// take more and keep the quotas on average, `lean` has how far each offer's share in that mix is
// above its share here. Otherwise it's empty.
pub data Selection { offers: List<Size>, lean: List<F64> = [], fees: List<F64> = [] }

pub spec fn Selection.is_among(self, offer_count: Int) -> Bool {
  (@lean.is_empty() or @lean.size == offer_count) and every offer in @offers { offer < offer_count }
}

// What the mix takes.
pub fn Selection.taken(self, takings: [F64]) -> F64 {
  proved require @is_among(takings.size)
  claim never panics

  var taken = 0.0
  for offer in @offers { taken += takings[offer] }
  for offer, share in @lean { taken += share * takings[offer] }
  taken
}

// A seller that may choose any open offer.
pub fn Seller.of_open(branch: Branch, catalog: Catalog, quotas: [Quota]) -> Seller {
  proved require catalog.is_valid() and branch.is_open.size == catalog.offers.size
  proved require are_in_catalog(quotas, catalog)
  claim never panics
  claim result.is_for(branch, catalog) and result.quota_count() == quotas.size

  Seller(branch, catalog, quotas, _ => true)
}

// An offer that nobody ranks takes no tolls, so this seller has it only if a rule may need it.
pub fn Seller.of_ranked(
  branch: Branch,
  ranked: RankedOffers,
  catalog: Catalog,
  quotas: [Quota],
) -> Seller {
  proved require catalog.is_valid() and branch.is_open.size == catalog.offers.size
  proved require are_in_catalog(quotas, catalog) and ranked.is_for(branch, catalog)
  claim never panics
  claim result.is_for(branch, catalog) and result.quota_count() == quotas.size

  Seller(branch, catalog, quotas, offer => ranked.is_ranked[offer])
}

// Its goods are the open offers that are wanted, or that a rule may need.
fn Seller.new(
  branch: Branch,
  catalog: Catalog,
  quotas: [Quota],
  is_wanted: pure fn(Size) -> Bool,
) -> Seller {
  proved require catalog.is_valid() and branch.is_open.size == catalog.offers.size
  proved require are_in_catalog(quotas, catalog)
  claim result.is_for(branch, catalog) and result.quota_count() == quotas.size

  var seller = Seller { goods: [], slack: Slack(quotas, branch.included, branch.room) }
  if quotas.is_empty() { return seller }

  for done, good in goods_of(catalog, quotas) {
    invariant every earlier in seller.goods { earlier.offer < done }

    if branch.is_open[good.offer] and (is_wanted(good.offer) or seller.slack.may_need(good)) {
      seller.goods.push(good)
    }
  }

  seller
}

pub fn Seller.has_quotas(self) -> Bool { @slack.has_quotas() }

// The open offers that take the most in tolls, with one price for each option. They keep the quotas
// if any can.
pub fn Seller.select(self, takings: [F64], catalog: Catalog, branch: Branch) -> Selection {
  proved require @is_for(branch, catalog) and takings.size == catalog.offers.size
  claim never panics
  claim branch.can_add(result.offers, catalog) and result.is_among(takings.size)
  claim result.fees.size == @quota_count()

  if not @has_quotas() {
    return Selection { offers: free_choice(takings, catalog, branch) }
  }

  var largest = 1.0
  for good in @goods { largest = max(largest, takings[good.offer].abs()) }
  var over = @sell(takings, 0.0, outweighing(largest), proof_only(catalog))
  if over.changes <= @slack.changes { return Selection { offers: over.offers, fees: over.fees } }

  // At this fee no takings are worth a change, so the sale makes as few as the other quotas allow.
  top_fee = outweighing(largest)
  var under = @sell(takings, top_fee, outweighing(largest + top_fee), proof_only(catalog))
  var fees = copy under.fees

  // Each try is at the fee that makes these two tie, and replaces one unless nothing beats them.
  while under.changes <= @slack.changes {
    invariant @can_sell(under.offers, catalog) and @can_sell(over.offers, catalog)
    decreases over.changes - under.changes

    fee = (over.takings - under.takings) / F64(over.changes - under.changes)
    sale = @sell(takings, fee, outweighing(largest + fee), proof_only(catalog))
    fees = copy sale.fees
    if not (under.changes < sale.changes < over.changes) { break }
    if sale.changes <= @slack.changes { under = sale } else { over = sale }
  }

  share = max(F64(@slack.changes - under.changes) / F64(max(over.changes - under.changes, 1)), 0.0)
  var lean = List.filled(takings.size, 0.0)
  for offer in over.offers { lean[offer] += share }
  for offer in under.offers { lean[offer] -= share }
  Selection { offers: under.offers, lean, fees }
}

// Whether each offer is one of today's that's open. It's none if the changes aren't limited.
pub fn Seller.todays_offers(self, catalog: Catalog) -> List<Bool>? {
  proved require @is_in(catalog)
  claim never panics
  claim if result is some(is_todays) { is_todays.size == catalog.offers.size }

  if not @goods.any(good => good.change_load < 0) { return none }
  var is_todays = List.filled(catalog.offers.size, false)
  for good in @goods { is_todays[good.offer] = good.change_load < 0 }
  is_todays
}

// With these fees and no customers, the bound counts the changes that are to spare. So it's
// negative if the quotas can't be kept, or for an offer with which they can't.
pub fn Seller.strict_fees(self, catalog: Catalog) -> List<F64> {
  proved require @is_in(catalog)
  claim never panics
  claim result.size == @quota_count()

  change_fee = if @slack.changes < @goods.size { 1.0 } else { 0.0 }

  // Breaking another quota has to cost more than the fees for all the changes together.
  bonus = outweighing(F64(@goods.size + 1))
  @sell(List.filled(catalog.offers.size, 0.0), change_fee, bonus, proof_only(catalog)).fees
}

// The best offers at one fee for a change, with what they take and the changes that they make.
data Sale { offers: List<Size>, takings: F64, changes: Spare, fees: List<F64> }

// `net` is after the fees for changes and requirements, and `worth` adds any bonus for a least.
data Bid { good: Good, net: F64, worth: F64 = 0.0 }

spec fn Seller.can_sell(self, offers: [Size], catalog: Catalog) -> Bool {
  catalog.is_choice(offers) and offers.size <= @slack.room and every offer in offers {
    any good in @goods { good.offer == offer }
  }
}

spec fn Seller.are_bids(self, bids: [Bid]) -> Bool {
  bids.all_distinct(bid => bid.good.option) and every bid in bids { @goods.has(bid.good) }
}

// The bonus goes to each offer that a requirement or a least needs, and has to outweigh any
// takings and the fee for a change together.
fn Seller.sell(
  self,
  takings: [F64],
  change_fee: F64,
  bonus: F64,
  catalog: ProofOnly<Catalog>,
) -> Sale {
  proved require @is_in(catalog) and takings.size == catalog.offers.size
  claim never panics
  claim @can_sell(result.offers, catalog) and result.fees.size == @quota_count()

  winners = @winners(@best_bids(takings, change_fee, bonus, catalog), bonus, catalog)
  var sale = Sale {
    offers: winners.map(bid => bid.good.offer),
    takings: 0.0,
    changes: 0,
    fees: @fees_for(winners, change_fee, bonus),
  }

  for bid in winners {
    sale.takings += takings[bid.good.offer]
    sale.changes += bid.good.change_load
  }

  sale
}

// Each category puts forward its best bids, up to its most, and the best of those fill the room.
fn Seller.winners(
  self,
  take bids: List<Bid>,
  bonus: F64,
  catalog: ProofOnly<Catalog>,
) -> List<Bid> {
  proved require @is_in(catalog) and @are_bids(bids)
  claim never panics
  claim @are_bids(result) and result.size <= @slack.room

  bids.sort_by(bid => -bid.net)
  var places = List.filled(@slack.ranges.size, 0), winners = List<Bid>()
  for done, bid in bids {
    invariant @are_bids(winners) and every winner in winners {
      every later in done..bids.size { bids[later].good.option != winner.good.option }
    }

    range = @slack.ranges[bid.good.category]
    places[bid.good.category] += 1
    place = places[bid.good.category]
    worth = if place <= range.least { bid.net + bonus } else { bid.net }
    if place <= range.most and worth > 0.0 { winners.push(Bid { ..bid, worth }) }
  }

  winners.sort_by(bid => -bid.worth)
  winners.truncate(@slack.room)
  winners
}

// Each option's best price. The catalog keeps an option's offers together.
fn Seller.best_bids(
  self,
  takings: [F64],
  change_fee: F64,
  bonus: F64,
  catalog: ProofOnly<Catalog>,
) -> List<Bid> {
  proved require @is_in(catalog) and takings.size == catalog.offers.size
  claim never panics
  claim @are_bids(result)

  var bids = List<Bid>()
  for done, good in @goods {
    invariant every bid in bids { @goods[..done].has(bid.good) }
    invariant every at in 0..bids.size {
      every earlier in 0..at { bids[earlier].good.option < bids[at].good.option }
    }

    net = takings[good.offer]
      - change_fee * F64(good.change_load)
      + if good.is_required { bonus } else { 0.0 }
    if edit bids.last() is some(rival) and rival.good.option == good.option {
      if net > rival.net { rival = Bid { good, net } }
    } else {
      bids.push(Bid { good, net })
    }
  }

  bids
}

// The highest fees at which these bids would still win with only the limit to keep.
fn Seller.fees_for(self, winners: [Bid], change_fee: F64, bonus: F64) -> List<F64> {
  proved require @slack.ranges.size >= 1
    and every bid in winners { bid.good.category < @slack.ranges.size }
  claim never panics
  claim result.size == @quota_count()

  slot_fee = if winners.size == @slack.room and winners.last() is some(last) {
    last.worth
  } else {
    0.0
  }

  // Until a category has a winner, its weakest is above every bid, even one that has the bonus.
  var weakest = List.filled(@slack.ranges.size, outweighing(bonus))
  var sizes = List.filled(@slack.ranges.size, 0)
  for bid in winners {
    sizes[bid.good.category] += 1
    weakest[bid.good.category] = min(weakest[bid.good.category], bid.net)
  }

  List.filled_by(@slack.ranges.size - 1, at => match @slack.ranges[at].kind {
    :changes => change_fee
    :requirement => -bonus
    :category if sizes[at] < @slack.ranges[at].least => -bonus
    :category if sizes[at] < @slack.ranges[at].most => min(weakest[at] - slot_fee, 0.0)
    :category => weakest[at] - slot_fee
  })
}

// The seller's choice when there are no quotas.
fn free_choice(takings: [F64], catalog: Catalog, branch: Branch) -> List<Size> {
  proved require catalog.is_valid() and takings.size == branch.is_open.size == catalog.offers.size
  claim never panics
  claim branch.can_add(result, catalog)

  var chosen = List<Size>()
  for offer, taking in takings {
    invariant every each in chosen { each < offer and branch.is_open[each] }
    invariant every at in 0..chosen.size {
      every earlier in 0..at {
        catalog.option_of[chosen[earlier]] < catalog.option_of[chosen[at]]
      }
    }

    if taking <= 0.0 or not branch.is_open[offer] { continue }
    if edit chosen.last() is some(rival) and catalog.option_of[rival] == catalog.option_of[offer] {
      if taking > takings[rival] { rival = offer }
    } else {
      chosen.push(offer)
    }
  }

  if chosen.size > branch.room {
    chosen.sort_by(offer => -takings[offer])
    chosen.truncate(branch.room)
  }

  chosen
}
