// Finds the best menu by branch and bound. Each branch is split on whether it includes one offer,
// and is abandoned once its customer types can't bring in more than the best menu so far.
import ./bound { bound_of }
import ./branch { Branch, Catalog }
import ./market { Market }
import ./picks { Offer }
import ./tolls { tune_tolls }

// A branch inherits its parent's tolls, so only the root needs patient tuning.
const root_slow_laps = 10
const later_slow_laps = 1

// `open` has the branches that are still to be looked at, and the last is next.
type Search { catalog: Catalog, open: List<Branch>, best: List<Size> = [], best_total: Int = 0 }

// Returns the offers of a best menu, in the market's order.
pub fn best_offers(market: Market, limit: Size) -> List<Offer> {
  catalog = Catalog(market)
  var search = Search { open: [Branch.root(market, catalog, limit)], catalog }
  var visited = 0
  while search.open.pop() is some(branch) {
    search.visit(branch, if visited == 0 { root_slow_laps } else { later_slow_laps })
    visited += 1
  }

  search.best.sorted().map(offer => search.catalog.offers[offer])
}

fn Search.visit(edit self, take branch: Branch, slow_laps: Size) {
  @consider(branch, [])
  if branch.is_decided() { return }
  proposed = tune_tolls(edit branch, @catalog, @best_total, slow_laps)
  @consider(branch, proposed)

  bound = bound_of(branch, @catalog)
  if bound.total <= @best_total { return }
  branch.exclude(offer => bound.with_offer[offer] <= @best_total)

  offer = most_promising(branch, @catalog) else return
  with_offer = branch.including(offer, @catalog.option_of[offer])
  branch.exclude(other => other == offer)
  @open.push(branch)
  @open.push(with_offer)
}

// Keeps the menu that adds these open offers to a branch's own, if it's the best so far.
fn Search.consider(edit self, branch: Branch, offers: [Size]) {
  total = branch.total_with(offers)
  if total > @best_total { (@best, @best_total) = (branch.included + offers, total) }
}

// The open offer that could gain the most, or none if no offer could gain anything.
fn most_promising(branch: Branch, catalog: Catalog) -> Size? {
  var gains = List.filled(catalog.offers.size, 0)
  for ranking in branch.rankings {
    for place in ranking { gains[place.offer] += max(place.gain, 0) }
  }

  offer = try gains.find_max_by(gain => gain)
  if gains[offer] > 0 { Size(offer) } else { none }
}
