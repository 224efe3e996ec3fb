// A slow and plain version, written from the spec's words. It calls none of the package's code.
import assortment { CustomerType, Market, Menu }

pub fn plain_pick(customer: CustomerType, menu: Menu) -> Text? {
  for wish in customer.ranking {
    if menu.has(wish.option) and wish.min_price <= menu[wish.option].amount <= wish.max_price {
      return wish.option
    }
  }

  none
}

pub fn plain_total(market: Market, menu: Menu) -> Int {
  var total = 0
  for customer in market.customers {
    if plain_pick(customer, menu) is some(name) { total += customer.count * menu[name].margin }
  }

  total
}

// Tries every menu that adds to this one from the option at `from` on.
pub fn plain_best_total(market: Market, limit: Size, menu: Menu = Menu(), from: Size = 0) -> Int {
  var best = plain_total(market, menu)
  if menu.size == limit { return best }
  for at in from..market.options.size {
    for price in market.options[at].prices {
      var larger = copy menu
      larger[market.options[at].name] = price
      best = max(best, plain_best_total(market, limit, larger, at + 1))
    }
  }

  best
}

// The best total of markets that share no options, but do share one limit.
pub fn plain_shared_best_total(parts: [Market], limit: Size) -> Int {
  var by_slots = List.filled(limit + 1, 0)
  for part in parts {
    own = List.filled_by(part.options.size + 1, slots => plain_best_total(part, slots))
    for slots in reverse 0..=limit {
      for given in 1..=min(slots, part.options.size) {
        by_slots[slots] = max(by_slots[slots], by_slots[slots - given] + own[given])
      }
    }
  }

  by_slots[limit]
}
