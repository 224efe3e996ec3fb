// The words that the package's claims are written in. None of this is compiled, and none of it
// calls the code that it judges. Its arithmetic is exact.
import ./house { Category, HouseRules, Requirement }
import ./market { CustomerType, Market, Option, Preference, Price }

// No name or price is ambiguous, no ranking has a mistake, and no total could be too large.
pub spec fn is_valid_market(options: [Option], customers: [CustomerType]) -> Bool {
  options.all_distinct(option => option.name)
    and (every option in options { option.prices.all_distinct(price => price.amount) })
    and (every customer in customers { is_valid_customer(customer, options) })
    and every option in options {
      every price in option.prices { is_small_enough(price.margin, head_count(customers)) }
    }
}

pub spec fn is_valid_customer(customer: CustomerType, options: [Option]) -> Bool {
  customer.count >= 0 and every preference in customer.ranking {
    preference.min_price <= preference.max_price
      and any option in options { option.name == preference.option }
  }
}

pub spec fn head_count(customers: [CustomerType]) -> Int {
  customers.sum(customer => customer.count)
}

pub spec fn is_small_enough(margin: Int, heads: Int) -> Bool {
  size = max(margin, -margin)
  size < 1 << 62 and heads * size < 1 << 62
}

pub spec fn is_available(preference: Preference, menu: SpecMap<Text, Price>) -> Bool {
  menu.get(preference.option) is some(price)
    and preference.min_price <= price.amount <= preference.max_price
}

// What one customer brings in: the margin of the first available option in their ranking, if any.
pub spec fn margin_of(ranking: [Preference], menu: SpecMap<Text, Price>) -> Int {
  place = ranking.find_where(preference => is_available(preference, menu)) else return 0
  menu.get(ranking[place].option)?.margin else 0
}

pub spec fn total_of(customers: [CustomerType], menu: SpecMap<Text, Price>) -> Int {
  customers.sum(customer => customer.count * margin_of(customer.ranking, menu))
}

pub spec fn is_listed(options: [Option], name: Text, price: Price) -> Bool {
  any option in options { option.name == name and option.prices.has(price) }
}

pub spec fn has_listed_prices(menu: SpecMap<Text, Price>, market: Market) -> Bool {
  every name: Text {
    if menu.get(name) is some(price) { is_listed(market.options, name, price) }
  }
}

// No menu at all, of listed prices and within the limit, has a higher total than this.
pub spec fn is_ceiling(total: Int, market: Market, limit: Int) -> Bool {
  every menu: Map<Text, Price> {
    if menu.size <= limit and has_listed_prices(SpecMap.of(menu), market) {
      total_of(market.customers, SpecMap.of(menu)) <= total
    }
  }
}

// The menu's entries are in the same order as their options.
pub spec fn is_in_order(menu: Map<Text, Price>, options: [Option]) -> Bool {
  entries = menu.entry_list()
  every at in 0..entries.size {
    every earlier in 0..at {
      position_of(entries[earlier].key, options) < position_of(entries[at].key, options)
    }
  }
}

pub spec fn position_of(name: Text, options: [Option]) -> Int {
  options.find_where(option => option.name == name) else options.size
}

// Each offer names a different option, and one of that option's listed prices.
pub spec fn is_valid_menu(options: [Option], offers: [(Str, Int)]) -> Bool {
  offers.all_distinct(offer => offer.0)
    and every offer in offers { has_amount(options, offer.0, offer.1) }
}

pub spec fn has_amount(options: [Option], name: Str, amount: Int) -> Bool {
  any option in options {
    option.name == name and any price in option.prices { price.amount == amount }
  }
}

pub spec fn has_option(options: [Option], name: Text) -> Bool {
  any option in options { option.name == name }
}

// The rules name only listed options and prices, say nothing twice, and have no backward range.
pub spec fn has_no_mistake(rules: HouseRules, options: [Option]) -> Bool {
  are_valid_requirements(rules.required, options)
    and are_valid_categories(rules.categories, options)
    and is_valid_menu(options, rules.today)
}

pub spec fn are_valid_requirements(required: [Requirement], options: [Option]) -> Bool {
  required.all_distinct(each => each.option) and every each in required {
    has_option(options, each.option)
      and if each.amount is some(amount) { has_amount(options, each.option, amount) }
  }
}

pub spec fn are_valid_categories(categories: [Category], options: [Option]) -> Bool {
  categories.all_distinct(category => category.name) and every at, category in categories {
    category.least <= category.most
      and category.options.all_distinct(name => name)
      and every name in category.options {
        has_option(options, name)
          and every earlier in 0..at { not categories[earlier].options.has(name) }
      }
  }
}

pub spec fn todays_amount(today: [(Text, Int)], name: Text) -> Int? {
  at = today.find_where(offer => offer.0 == name) else return none
  today[at].1
}

pub spec fn meets(menu: SpecMap<Text, Price>, requirement: Requirement) -> Bool {
  menu.get(requirement.option) is some(price)
    and (requirement.amount is none or requirement.amount == price.amount)
}

// How many of a category's options are on the menu.
pub spec fn offered_from(category: Category, menu: SpecMap<Text, Price>, market: Market) -> Int {
  market.options.count(option => category.options.has(option.name) and menu.has(option.name))
}

// The option has been added to today's menu, dropped from it or given another price.
pub spec fn is_changed(name: Text, rules: HouseRules, menu: SpecMap<Text, Price>) -> Bool {
  menu.get(name)?.amount != todays_amount(rules.today, name)
}

pub spec fn changes_to(menu: SpecMap<Text, Price>, market: Market, rules: HouseRules) -> Int {
  market.options.count(option => is_changed(option.name, rules, menu))
}

// The menu would be allowed if any number of changes were.
pub spec fn fits(
  menu: SpecMap<Text, Price>,
  market: Market,
  limit: Int,
  rules: HouseRules,
) -> Bool {
  menu.size() <= limit
    and has_listed_prices(menu, market)
    and (every requirement in rules.required { meets(menu, requirement) })
    and every category in rules.categories {
      category.least <= offered_from(category, menu, market) <= category.most
    }
}

// The menu is allowed: it keeps the limit and all the house rules.
pub spec fn is_allowed(
  menu: SpecMap<Text, Price>,
  market: Market,
  limit: Int,
  rules: HouseRules,
) -> Bool {
  fits(menu, market, limit, rules)
    and if rules.max_changes is some(most) { changes_to(menu, market, rules) <= most }
}

// No allowed menu at all has a higher total than this.
pub spec fn is_ceiling_under(total: Int, market: Market, limit: Int, rules: HouseRules) -> Bool {
  every menu: Map<Text, Price> {
    if is_allowed(SpecMap.of(menu), market, limit, rules) {
      total_of(market.customers, SpecMap.of(menu)) <= total
    }
  }
}

// If today's menu is allowed, it earns no more than this.
pub spec fn matches_today(total: Int, market: Market, limit: Int, rules: HouseRules) -> Bool {
  every menu: Map<Text, Price> {
    if is_allowed(SpecMap.of(menu), market, limit, rules)
        and changes_to(SpecMap.of(menu), market, rules) == 0 {
      total_of(market.customers, SpecMap.of(menu)) <= total
    }
  }
}

// No menu would be allowed, whatever the most changes were.
pub spec fn is_impossible(market: Market, limit: Int, rules: HouseRules) -> Bool {
  every menu: Map<Text, Price> { not fits(SpecMap.of(menu), market, limit, rules) }
}

// No menu with fewer changes than this would be allowed, whatever the most changes were.
pub spec fn needs_at_least(changes: Int, market: Market, limit: Int, rules: HouseRules) -> Bool {
  every menu: Map<Text, Price> {
    if fits(SpecMap.of(menu), market, limit, rules) {
      changes <= changes_to(SpecMap.of(menu), market, rules)
    }
  }
}

// No option could be added while there's room, or moved to another listed price, for a higher
// total. Dropping any option would lower the total, so none is there for nothing.
pub spec fn is_settled(market: Market, limit: Int, menu: Map<Text, Price>) -> Bool {
  offered = SpecMap.of(menu)
  total = total_of(market.customers, offered)
  (every option in market.options {
    every price in option.prices {
      if menu.has(option.name) or menu.size < limit {
        total_of(market.customers, offered.with_entry(option.name, price)) <= total
      }
    }
  })
    and every name: Text {
      if menu.has(name) { total_of(market.customers, offered.without(name)) < total }
    }
}

// No allowed addition, removal or change of one price would raise the total. One that undid a
// change from today's menu would lower it, so no change is there for nothing.
pub spec fn is_settled_under(
  menu: SpecMap<Text, Price>,
  market: Market,
  limit: Int,
  rules: HouseRules,
) -> Bool {
  every option in market.options {
    is_no_better(menu.without(option.name), menu, option.name, market, limit, rules)
      and every price in option.prices {
        is_no_better(menu.with_entry(option.name, price), menu, option.name, market, limit, rules)
      }
  }
}

// The two menus differ at most in the named option.
pub spec fn is_no_better(
  next: SpecMap<Text, Price>,
  menu: SpecMap<Text, Price>,
  name: Text,
  market: Market,
  limit: Int,
  rules: HouseRules,
) -> Bool {
  gain = total_of(market.customers, next) - total_of(market.customers, menu)
  is_undoing = is_changed(name, rules, menu) and not is_changed(name, rules, next)
  if is_allowed(next, market, limit, rules) {
    gain < 0 or (gain == 0 and not is_undoing)
  } else {
    true
  }
}

// The order of a menu's entries makes no difference to its total.
pub proof fn same_total(
  customers: [CustomerType],
  a: SpecMap<Text, Price>,
  b: SpecMap<Text, Price>,
) {
  require a == b
  claim total_of(customers, a) == total_of(customers, b)

  prove every customer in customers {
    margin_of(customer.ranking, a) == margin_of(customer.ranking, b)
  }
}
