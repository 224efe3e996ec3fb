// Counts what the house rules limit, so that a change to a menu can be judged without a pass over
// it.
import ./house { House }
import ./market { Market, Option, Price }
import ./picks { Menu }
import ./rules { changes_to, has_listed_prices, has_option, is_changed, is_listed, offered_from }
import ./trial { Change, changed }

// How many options a menu has from each category, and how many changes from today's.
pub data Tally { sizes: List<Int>, changes: Int }

pub spec fn Tally.counts(self, menu: SpecMap<Text, Price>, market: Market, house: House) -> Bool {
  @sizes.size == house.rules.categories.size
    and (every at, category in house.rules.categories {
      @sizes[at] == offered_from(category, menu, market)
    })
    and @changes == changes_to(menu, market, house.rules)
}

pub fn Tally.new(market: Market, house: House, menu: Menu) -> Tally {
  claim never panics
  claim result.counts(SpecMap.of(menu), market, house)

  var tally = Tally { sizes: List.filled(house.rules.categories.size, 0), changes: 0 }
  for done, option in market.options {
    invariant tally.sizes.size == house.rules.categories.size
    invariant every at, category in house.rules.categories {
      tally.sizes[at] == market.options[..done].count(
        each => category.options.has(each.name) and SpecMap.of(menu).has(each.name)
      )
    }

    invariant tally.changes
      == market.options[..done].count(each => is_changed(each.name, house.rules, SpecMap.of(menu)))

    price = menu.get(option.name)
    if house.is_change(option.name, price) { tally.changes += 1 }
    if price is not none and house.category_of.get(option.name) is some(at) { tally.sizes[at] += 1 }
  }

  tally
}

// Counts a change that's about to be made to the menu.
pub fn Tally.record(
  edit self,
  market: ProofOnly<Market>,
  house: House,
  menu: Menu,
  option: Text,
  change: Change,
) {
  proved require @counts(SpecMap.of(menu), market, house) and has_option(market.options, option)
  claim never panics
  claim @counts(changed(menu, option, change), market, house)

  proof one_change_moves_counts(market, house, menu, option, change)
  @changes += extra_changes(house, menu, option, change)
  if house.category_of.get(option) is some(at) { @sizes[at] += growth(menu, option, change) }
}

// Whether an allowed menu would still be allowed after a change.
pub fn Tally.permits(
  self,
  market: ProofOnly<Market>,
  house: House,
  menu: Menu,
  option: Text,
  change: Change,
) -> Bool {
  proved require @counts(SpecMap.of(menu), market, house) and house.allows(SpecMap.of(menu), market)
  proved require has_option(market.options, option)
  proved require if change is :add(price) | :reprice(price) {
    is_listed(market.options, option, price)
  }

  claim never panics
  claim result == house.allows(changed(menu, option, change), market)

  proof one_change_moves_counts(market, house, menu, option, change)
  more = growth(menu, option, change)
  if menu.size + more > house.limit { return false }
  if house.required.get(option) is some(requirement) and not requirement.accepts(change.price()) {
    return false
  }

  if house.category_of.get(option) is some(at) {
    category = house.rules.categories[at]
    if not (category.least <= @sizes[at] + more <= category.most) { return false }
  }

  most = house.rules.max_changes else return true
  @changes + extra_changes(house, menu, option, change) <= most
}

// Whether a menu of listed prices keeps the limit and all the house rules.
pub fn is_allowed_by(house: House, market: Market, menu: Menu) -> Bool {
  proved require has_listed_prices(SpecMap.of(menu), market)
  claim never panics
  claim result == house.allows(SpecMap.of(menu), market)

  if menu.size > house.limit { return false }
  if not house.rules.required.all(each => each.accepts(menu.get(each.option))) { return false }

  tally = Tally(market, house, menu)
  for at, category in house.rules.categories {
    if not (category.least <= tally.sizes[at] <= category.most) { return false }
  }

  most = house.rules.max_changes else return true
  tally.changes <= most
}

// How many more options the menu would have.
pub fn growth(menu: Menu, option: Text, change: Change) -> Int {
  Int(change is not :drop) - Int(menu.has(option))
}

// How many more changes from today's the menu would have. It's -1 if this one undoes another.
pub fn extra_changes(house: House, menu: Menu, option: Text, change: Change) -> Int {
  Int(house.is_change(option, change.price())) - Int(house.is_change(option, menu.get(option)))
}

pub proof fn one_change_moves_counts(
  market: Market,
  house: House,
  menu: Menu,
  option: Text,
  change: Change,
) {
  spec before = SpecMap.of(menu)
  spec after = changed(menu, option, change)

  require has_option(market.options, option)

  claim changes_to(after, market, house.rules)
    == changes_to(before, market, house.rules) + extra_changes(house, menu, option, change)
  claim every at, category in house.rules.categories {
    offered_from(category, after, market)
      == offered_from(category, before, market)
        + if house.category_of.get(option) == at { growth(menu, option, change) } else { 0 }
  }

  position = market.options.find_where(each => each.name == option) else return
  count_differs_at(
    market.options,
    position,
    each => is_changed(each.name, house.rules, before),
    each => is_changed(each.name, house.rules, after),
  )
  prove every at, category in house.rules.categories {
    offered_from(category, after, market)
      == offered_from(category, before, market)
        + if house.category_of.get(option) == at { growth(menu, option, change) } else { 0 }
  } by {
    count_differs_at(
      market.options,
      position,
      each => category.options.has(each.name) and before.has(each.name),
      each => category.options.has(each.name) and after.has(each.name),
    )
  }
}

// The order of a menu's entries makes no difference to its counts.
pub proof fn same_counts(
  market: Market,
  house: House,
  a: SpecMap<Text, Price>,
  b: SpecMap<Text, Price>,
) {
  require every name: Text { a.get(name) == b.get(name) }
  claim changes_to(a, market, house.rules) == changes_to(b, market, house.rules)
  claim every category in house.rules.categories {
    offered_from(category, a, market) == offered_from(category, b, market)
  }

  claim house.allows(a, market) == house.allows(b, market) by {
    if has_listed_prices(a, market) {
      size_is_count(market.options, a)
      size_is_count(market.options, b)
    }
  }
}

pub proof fn size_is_count(options: [Option], menu: SpecMap<Text, Price>) {
  require options.all_distinct(option => option.name)
  require every name: Text { not menu.has(name) or has_option(options, name) }
  claim menu.size() == options.count(option => menu.has(option.name))

  if options.last() is some(last) {
    rest = options[..options.size - 1]
    size_is_count(rest, menu.without(last.name))
  } else if menu.entry_list().first() is some(entry) {
    // With no options, the menu can't have an entry.
    prove menu.has(entry.key)
  }
}
