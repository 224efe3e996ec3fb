// A slow and plain version, written from the spec's words. It calls none of the package's code.
import assortment { CustomerType, HouseRules, Market, Menu }

pub fn plain_pick(customer: CustomerType, menu: Menu) -> Text? {
  for wish in customer.ranking {
    if menu.has(wish.option) and wish.min_price <= menu[wish.option].amount <= wish.max_price {
      return wish.option
    }
  }

  none
}

pub fn plain_total(market: Market, menu: Menu) -> Int {
  var total = 0
  for customer in market.customers {
    if plain_pick(customer, menu) is some(name) { total += customer.count * menu[name].margin }
  }

  total
}

// Tries every menu that adds to this one from the option at `from` on.
pub fn plain_best_total(market: Market, limit: Size, menu: Menu = Menu(), from: Size = 0) -> Int {
  var best = plain_total(market, menu)
  if menu.size == limit { return best }
  for at in from..market.options.size {
    for price in market.options[at].prices {
      var larger = copy menu
      larger[market.options[at].name] = price
      best = max(best, plain_best_total(market, limit, larger, at + 1))
    }
  }

  best
}

// The best total of markets that share no options, but do share one limit.
pub fn plain_shared_best_total(parts: [Market], limit: Size) -> Int {
  var by_slots = List.filled(limit + 1, 0)
  for part in parts {
    own = List.filled_by(part.options.size + 1, slots => plain_best_total(part, slots))
    for slots in reverse 0..=limit {
      for given in 1..=min(slots, part.options.size) {
        by_slots[slots] = max(by_slots[slots], by_slots[slots - given] + own[given])
      }
    }
  }

  by_slots[limit]
}

// Every menu of listed prices, however long.
pub fn all_menus(market: Market) -> List<Menu> {
  var menus: List<Menu> = [Menu()]
  for option in market.options {
    menus.append(menus.flat_map(menu => option.prices.map(price => {
      var larger = copy menu
      larger[option.name] = price
      larger
    })))
  }

  menus
}

// The options that were added, and those that were dropped or given another price.
pub fn plain_changes(menu: Menu, rules: HouseRules) -> Int {
  added = menu.count((name, _) => not rules.today.any(offer => offer.0 == name))
  added + rules.today.count(((name, amount)) => not menu.has(name) or menu[name].amount != amount)
}

pub fn plain_is_allowed(menu: Menu, limit: Size, rules: HouseRules) -> Bool {
  for required in rules.required {
    if not menu.has(required.option) { return false }
    if required.amount is some(amount) and menu[required.option].amount != amount { return false }
  }

  for category in rules.categories {
    offered = category.options.count(name => menu.has(name))
    if offered < category.least or offered > category.most { return false }
  }

  if rules.max_changes is some(most) and plain_changes(menu, rules) > most { return false }
  menu.size <= limit
}

// This is none if no menu is allowed.
pub fn plain_best_allowed_total(market: Market, limit: Size, rules: HouseRules) -> Int? {
  allowed = all_menus(market).filter(menu => plain_is_allowed(menu, limit, rules))
  allowed.map(menu => plain_total(market, menu)).max()
}

// The fewest changes with which the other rules can be kept, if they can be.
pub fn plain_fewest_changes(market: Market, limit: Size, rules: HouseRules) -> Int? {
  others = HouseRules { ..rules, max_changes: none }
  fitting = all_menus(market).filter(menu => plain_is_allowed(menu, limit, others))
  fitting.map(menu => plain_changes(menu, rules)).min()
}

// The menu is allowed, no allowed change to one option earns more, and one that's back to today's
// earns less.
pub fn expect_settled(menu: Menu, market: Market, limit: Size, rules: HouseRules) {
  expect plain_is_allowed(menu, limit, rules)
  for option in market.options {
    for at in 0..=option.prices.size {
      var next = copy menu
      next.swap_remove(option.name)
      if option.prices.get(at) is some(price) { next[option.name] = price }
      if not plain_is_allowed(next, limit, rules) { continue }

      gain = plain_total(market, next) - plain_total(market, menu)
      expect gain < 0 or (gain == 0 and plain_changes(next, rules) >= plain_changes(menu, rules))
    }
  }
}
