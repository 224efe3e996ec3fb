// Why no allowed menu has fewer changes than the draft.
part of nearest

// It has only listed prices, and meets each requirement.
spec fn is_draft(menu: Menu, market: Market, house: House) -> Bool {
  has_listed_prices(SpecMap.of(menu), market)
    and every requirement in house.rules.required { meets(SpecMap.of(menu), requirement) }
}

spec fn Draft.is_valid(self, market: Market, house: House) -> Bool {
  is_draft(@menu, market, house) and @tally.counts(SpecMap.of(@menu), market, house)
}

spec fn Draft.is_in_range(self, house: House) -> Bool {
  @tally.sizes.size == house.rules.categories.size
    and every at, category in house.rules.categories {
      category.least <= @tally.sizes[at] <= category.most
    }
}

// The option is as it is today, unless its requirement rules that out.
spec fn is_start_for(name: Text, menu: SpecMap<Text, Price>, house: House) -> Bool {
  match house.required.get(name) {
    some(requirement) => meets(menu, requirement)
      and (requirement.amount is not none
        or not house.today.has(name)
        or not is_changed(name, house.rules, menu))
    none => not is_changed(name, house.rules, menu)
  }
}

// The change brings its option's category closer to its range.
spec fn Draft.is_needed(self, house: House, option: Text, change: Change) -> Bool {
  house.category_of.get(option) is some(at)
    and @tally.sizes.get(at) is some(size)
    and if change is :drop {
      size > house.rules.categories[at].most
    } else {
      size < house.rules.categories[at].least
    }
}

// No change that could be made to this option would bring its category closer to its range.
spec fn Draft.cannot_help(self, option: Option, house: House) -> Bool {
  if @menu.has(option.name) {
    house.required.has(option.name) or not @is_needed(house, option.name, :drop)
  } else {
    option.prices.is_empty() or not @is_needed(house, option.name, :add(option.prices[0]))
  }
}

// Each category is a group, and the options that are in none make one more.
spec fn group_of(name: Text, house: House) -> Int {
  house.category_of.get(name) else house.rules.categories.size
}

spec fn size_in(group: Int, menu: SpecMap<Text, Price>, options: [Option], house: House) -> Int {
  options.count(option => group_of(option.name, house) == group and menu.has(option.name))
}

spec fn changes_in(group: Int, menu: SpecMap<Text, Price>, options: [Option], house: House) -> Int {
  options.count(
    option => group_of(option.name, house) == group and is_changed(option.name, house.rules, menu)
  )
}

// In this group, the goal has as many changes as the menu, and one more for each option by which
// their sizes differ.
spec fn leads_to(
  group: Int,
  menu: SpecMap<Text, Price>,
  goal: SpecMap<Text, Price>,
  options: [Option],
  house: House,
) -> Bool {
  gap = size_in(group, goal, options, house) - size_in(group, menu, options, house)
  changes_in(group, menu, options, house) + max(gap, -gap)
    <= changes_in(group, goal, options, house)
}

// None of the menu's changes is wasted, whichever allowed menu is the goal.
spec fn is_on_the_way(menu: Menu, market: Market, house: House) -> Bool {
  opaque

  every goal: Menu {
    if house.fits(SpecMap.of(goal), market) {
      every group in 0..=house.rules.categories.size {
        leads_to(group, SpecMap.of(menu), SpecMap.of(goal), market.options, house)
      }
    }
  }
}

proof fn groups_add_up(menu: SpecMap<Text, Price>, options: [Option], house: House) {
  spec groups = range_list(0, house.rules.categories.size + 1)

  claim groups.sum(group => size_in(group, menu, options, house))
    == options.count(option => menu.has(option.name))
  claim groups.sum(group => changes_in(group, menu, options, house))
    == options.count(option => is_changed(option.name, house.rules, menu))

  last = options.last() else return
  rest = options[..options.size - 1]
  groups_add_up(menu, rest, house)
  own = group_of(last.name, house)
  sum_differs_at(
    groups,
    own,
    group => size_in(group, menu, options, house),
    group => size_in(group, menu, rest, house),
  )
  sum_differs_at(
    groups,
    own,
    group => changes_in(group, menu, options, house),
    group => changes_in(group, menu, rest, house),
  )
}

proof fn category_is_a_group(menu: SpecMap<Text, Price>, market: Market, house: House, at: Int) {
  require 0 <= at < house.rules.categories.size
  claim offered_from(house.rules.categories[at], menu, market)
    == size_in(at, menu, market.options, house)
}

proof fn start_leads_to(
  group: Int,
  menu: SpecMap<Text, Price>,
  goal: SpecMap<Text, Price>,
  options: [Option],
  house: House,
) {
  require every option in options { is_start_for(option.name, menu, house) }
  require every requirement in house.rules.required { meets(goal, requirement) }
  claim leads_to(group, menu, goal, options, house)

  if options.size > 0 {
    start_leads_to(group, menu, goal, options[..options.size - 1], house)
  }
}

proof fn start_is_on_the_way(menu: Menu, market: Market, house: House) {
  require every option in market.options { is_start_for(option.name, SpecMap.of(menu), house) }
  claim is_on_the_way(menu, market, house)

  prove every goal: Menu {
    if house.fits(SpecMap.of(goal), market) {
      every group in 0..=house.rules.categories.size {
        leads_to(group, SpecMap.of(menu), SpecMap.of(goal), market.options, house)
      }
    }
  } by {
    prove every group in 0..=house.rules.categories.size {
      leads_to(group, SpecMap.of(menu), SpecMap.of(goal), market.options, house)
    } by {
      start_leads_to(group, SpecMap.of(menu), SpecMap.of(goal), market.options, house)
    }
  }
}

proof fn one_change_moves_a_group(
  group: Int,
  before: SpecMap<Text, Price>,
  after: SpecMap<Text, Price>,
  options: [Option],
  house: House,
  name: Text,
) {
  spec is_moved = group_of(name, house) == group

  require options.all_distinct(option => option.name) and has_option(options, name)
  require every other: Text { other == name or after.get(other) == before.get(other) }

  claim changes_in(group, after, options, house)
    <= changes_in(group, before, options, house) + Int(is_moved)
  claim size_in(group, after, options, house)
    == size_in(group, before, options, house)
      + if is_moved { Int(after.has(name)) - Int(before.has(name)) } else { 0 }
}

proof fn stays_on_the_way(
  draft: Draft,
  next: Menu,
  market: Market,
  house: House,
  option: Text,
  change: Change,
) {
  require draft.is_valid(market, house) and is_on_the_way(draft.menu, market, house)
  require has_option(market.options, option) and draft.is_needed(house, option, change)
  require draft.menu.has(option) == (change is :drop) and next.has(option) == (change is not :drop)
  require every other: Text { other == option or next.get(other) == draft.menu.get(other) }
  claim is_on_the_way(next, market, house)

  own = group_of(option, house)
  category_is_a_group(SpecMap.of(draft.menu), market, house, own)
  prove every goal: Menu {
    if house.fits(SpecMap.of(goal), market) {
      every group in 0..=house.rules.categories.size {
        leads_to(group, SpecMap.of(next), SpecMap.of(goal), market.options, house)
      }
    }
  } by {
    prove every group in 0..=house.rules.categories.size {
      leads_to(group, SpecMap.of(next), SpecMap.of(goal), market.options, house)
    } by {
      one_change_moves_a_group(
        group,
        SpecMap.of(draft.menu),
        SpecMap.of(next),
        market.options,
        house,
        option,
      )
    }
  }
}

proof fn category_is_stuck(draft: Draft, market: Market, house: House, at: Int) {
  require draft.is_valid(market, house) and 0 <= at < house.rules.categories.size
  require every option in market.options { draft.cannot_help(option, house) }
  require not (house.rules.categories[at].least
    <= draft.tally.sizes[at]
    <= house.rules.categories[at].most)
  claim is_impossible(market, house.limit, house.rules)

  category = house.rules.categories[at]
  menu = SpecMap.of(draft.menu)
  prove every goal: Menu {
    if house.fits(SpecMap.of(goal), market) { false }
  } by {
    if draft.tally.sizes[at] < category.least {
      prove every option in market.options {
        not category.options.has(option.name)
          or not SpecMap.of(goal).has(option.name)
          or menu.has(option.name)
      }
    } else {
      prove every option in market.options {
        not category.options.has(option.name)
          or SpecMap.of(goal).has(option.name)
          or not menu.has(option.name)
      }
    }
  }
}

proof fn each_extra_option_is_a_change(menu: Menu, market: Market, house: House) {
  spec fewest = changes_to(SpecMap.of(menu), market, house.rules) + max(menu.size - house.limit, 0)

  require is_draft(menu, market, house) and is_on_the_way(menu, market, house)

  claim needs_at_least(fewest, market, house.limit, house.rules)

  prove every goal: Menu {
    if house.fits(SpecMap.of(goal), market) {
      fewest <= changes_to(SpecMap.of(goal), market, house.rules)
    }
  } by {
    groups_lead_together(SpecMap.of(menu), SpecMap.of(goal), market, house)
  }
}

proof fn groups_lead_together(
  menu: SpecMap<Text, Price>,
  goal: SpecMap<Text, Price>,
  market: Market,
  house: House,
) {
  require has_listed_prices(menu, market) and has_listed_prices(goal, market)
  require every group in 0..=house.rules.categories.size {
    leads_to(group, menu, goal, market.options, house)
  }

  claim changes_to(menu, market, house.rules) + max(menu.size() - goal.size(), 0)
    <= changes_to(goal, market, house.rules)

  options = market.options
  groups = range_list(0, house.rules.categories.size + 1)
  size_is_count(options, menu)
  size_is_count(options, goal)
  groups_add_up(menu, options, house)
  groups_add_up(goal, options, house)
  sum_le(
    groups,
    group => changes_in(group, menu, options, house),
    group => changes_in(group, goal, options, house),
  )
  sum_le(
    groups,
    group => changes_in(group, menu, options, house) + size_in(group, menu, options, house),
    group => changes_in(group, goal, options, house) + size_in(group, goal, options, house),
  )
}

proof fn limit_is_stuck(draft: Draft, market: Market, house: House) {
  require draft.is_valid(market, house) and draft.menu.size > house.limit
  require every option in market.options { not draft.can_drop(house, option.name) }
  claim is_impossible(market, house.limit, house.rules)

  prove every goal: Menu {
    if house.fits(SpecMap.of(goal), market) { false }
  } by {
    nothing_is_shorter(draft, SpecMap.of(goal), market, house)
  }
}

proof fn nothing_is_shorter(
  draft: Draft,
  goal: SpecMap<Text, Price>,
  market: Market,
  house: House,
) {
  require draft.is_valid(market, house) and house.fits(goal, market)
  require every option in market.options { not draft.can_drop(house, option.name) }
  claim draft.menu.size <= goal.size()

  (menu, options) = (SpecMap.of(draft.menu), market.options)
  groups = range_list(0, house.rules.categories.size + 1)
  prove every group in groups {
    size_in(group, menu, options, house) <= size_in(group, goal, options, house)
  } by {
    if house.rules.categories.get(group) is some(category)
        and draft.tally.sizes[group] <= category.least {
      category_is_a_group(menu, market, house, group)
      category_is_a_group(goal, market, house, group)
    } else {
      prove every option in options {
        group_of(option.name, house) != group or not menu.has(option.name) or goal.has(option.name)
      }
    }
  }

  size_is_count(options, menu)
  size_is_count(options, goal)
  groups_add_up(menu, options, house)
  groups_add_up(goal, options, house)
  sum_le(
    groups,
    group => size_in(group, menu, options, house),
    group => size_in(group, goal, options, house),
  )
}

// If today's menu is allowed, it's the nearest one.
proof fn nearest_matches_today(menu: Menu, market: Market, house: House) {
  spec total = total_of(market.customers, SpecMap.of(menu))

  require is_nearest(menu, market, house)

  claim matches_today(total, market, house.limit, house.rules)

  prove every today: Menu {
    if house.allows(SpecMap.of(today), market)
        and changes_to(SpecMap.of(today), market, house.rules) == 0 {
      total_of(market.customers, SpecMap.of(today)) == total
    }
  } by {
    prove changes_to(SpecMap.of(menu), market, house.rules) == 0
    prove every option in market.options {
      menu.get(option.name)?.amount == today.get(option.name)?.amount
    }

    prove every name: Text { menu.get(name) == today.get(name) }
    same_total(market.customers, SpecMap.of(today), SpecMap.of(menu))
  }
}
