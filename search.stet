// Finds the best menu by branch and bound. Each branch is split on whether it includes one offer,
// and is abandoned once its customer types can't bring in more than the best menu so far.
import ./branch { Branch, Catalog }
import ./market { Market }
import ./picks { Offer }

// Returns the offers of a best menu, in the market's order.
pub fn best_offers(market: Market, limit: Size) -> List<Offer> {
  catalog = Catalog(market)
  var best = List<Size>(), best_total = 0
  var open: List<Branch> = [Branch.root(market, catalog, limit)]
  while open.pop() is some(next) {
    var branch = next
    if branch.total > best_total { (best, best_total) = (branch.included, branch.total) }
    if branch.is_decided() or bound(branch) <= best_total { continue }

    offer = most_promising(branch, catalog)
    with_offer = branch.including(offer, catalog.option_of[offer])
    branch.exclude(other => other == offer)
    open.push(branch)
    open.push(with_offer)
  }

  best.sorted().map(offer => catalog.offers[offer])
}

// No menu of the branch beats every type getting the open offer that gains most from it.
fn bound(branch: Branch) -> Int {
  var total = branch.total
  for ranking in branch.rankings {
    var most = 0
    for place in ranking { most = max(most, place.gain) }
    total += most
  }

  total
}

fn most_promising(branch: Branch, catalog: Catalog) -> Size {
  var gains = List.filled(catalog.offers.size, 0)
  for ranking in branch.rankings {
    for place in ranking { gains[place.offer] += max(place.gain, 0) }
  }

  Size(gains.find_max_by(gain => gain) else panic("a branch that can gain has an open offer"))
}
