// Finds an allowed menu with the fewest changes from today's, or says why there's none.
//
// It makes just the changes that any allowed menu needs: first for the required options, then for
// each category that has too few or too many, and last for the limit.
part proofs/nearest

import ./house { House, Mistake }
import ./market { Market, Option, Price }
import ./picks { Menu }
import ./promises { is_true_refusal }
import ./rules {
  changes_to, has_listed_prices, has_no_mistake, has_option, is_changed, is_impossible, is_listed,
  matches_today, meets, needs_at_least, offered_from, same_total, total_of,
}
import ./tally { Tally, growth, one_change_moves_counts, same_counts, size_is_count }
import ./trial { Change, changed }

// `too_few_changes` has the fewest that would do, and `impossible` means that no number would.
pub type InvalidRules = mistake(Mistake) | impossible | too_few_changes(Size)

InvalidRules is Shown {
  fn text(self) -> Text {
    match self {
      :mistake(mistake) => "{mistake}"
      :impossible => "no menu keeps the limit and the house rules"
      :too_few_changes(fewest) => "no menu keeps the limit and the house rules with fewer than {fewest.with_noun("change", "changes")}"
    }
  }
}

pub fn nearest_menu(market: Market, house: House) -> Menu fails InvalidRules {
  proved require has_no_mistake(house.rules, market.options)
  claim never panics
  claim terminates
  claim if succeeds {
    house.allows(SpecMap.of(result), market) and is_nearest(result, market, house)
  }

  claim if succeeds {
    matches_today(total_of(market.customers, SpecMap.of(result)), market, house.limit, house.rules)
  }

  // With no rules, no step touches the empty menu. Each says so, since a proof can't tell that a
  // Map which is merely empty is identical to a new one.
  claim if succeeds { house.has_rules() or identical(result, Menu()) }
  claim if fails refusal { is_true_refusal(refusal, market, house.limit, house.rules) }

  menu = with_required(market, house) else fail :impossible
  var draft = Draft { tally: Tally(market, house, menu), menu }
  if not draft.fit_categories(market, house) { fail :impossible }
  if not draft.fit_limit(market, house) { fail :impossible }
  if house.rules.max_changes is some(most) and most < draft.tally.changes {
    fail :too_few_changes(draft.tally.changes)
  }

  proof nearest_matches_today(draft.menu, market, house)
  draft.menu
}

// It would be allowed if any number of changes were, and no other such menu has fewer.
pub spec fn is_nearest(menu: Menu, market: Market, house: House) -> Bool {
  house.fits(SpecMap.of(menu), market)
    and needs_at_least(
      changes_to(SpecMap.of(menu), market, house.rules),
      market,
      house.limit,
      house.rules,
    )
}

// Today's menu, changed as the required options need. It's none if one of those has no prices.
fn with_required(market: Market, house: House) -> Menu? {
  proved require has_no_mistake(house.rules, market.options)
  claim if result is some(menu) {
    is_draft(menu, market, house) and is_on_the_way(menu, market, house)
  }

  claim if result is some(menu) { house.has_rules() or identical(menu, Menu()) }
  claim if result is none { is_impossible(market, house.limit, house.rules) }

  var menu = Menu()
  for done, option in market.options {
    invariant has_listed_prices(SpecMap.of(menu), market)
    invariant house.has_rules() or identical(menu, Menu())
    invariant every each in market.options[..done] {
      is_start_for(each.name, SpecMap.of(menu), house)
    }

    invariant every later in done..market.options.size { not menu.has(market.options[later].name) }

    requirement = house.required.get(option.name)
    if (requirement?.amount else house.today.get(option.name)) is some(amount) {
      menu[option.name] = try option.prices.first_where(price => price.amount == amount)
    } else if requirement is not none {
      menu[option.name] = try option.prices.first()
    }
  }

  proof start_is_on_the_way(menu, market, house)
  menu
}

// Today's menu with the changes that have been made so far, which may not be allowed yet.
type Draft { menu: Menu, tally: Tally }

// Returns false if a category can't be brought into its range.
fn Draft.fit_categories(edit self, market: Market, house: House) -> Bool {
  proved require @is_valid(market, house) and is_on_the_way(@menu, market, house)
  proved require every category in house.rules.categories { category.least <= category.most }
  claim @is_valid(market, house) and is_on_the_way(@menu, market, house)
  claim if result { @is_in_range(house) } else { is_impossible(market, house.limit, house.rules) }
  claim house.has_rules() or identical(@menu, old @menu)

  categories = house.rules.categories
  for done, option in market.options {
    invariant @is_valid(market, house) and is_on_the_way(@menu, market, house)
    invariant every each in market.options[..done] { @cannot_help(each, house) }
    invariant house.has_rules() or identical(@menu, old @menu)

    at = house.category_of.get(option.name) else continue
    if @can_drop(house, option.name) and @tally.sizes[at] > categories[at].most {
      @apply(proof_only(market), house, option.name, :drop)
    } else if not @menu.has(option.name)
        and @tally.sizes[at] < categories[at].least
        and option.prices.first() is some(price) {
      @apply(proof_only(market), house, option.name, :add(price))
    }
  }

  for at, category in categories {
    if not (category.least <= @tally.sizes[at] <= category.most) {
      proof category_is_stuck(self, market, house, at)
      return false
    }
  }

  true
}

// Returns false if the menu is still too long when nothing more can be dropped.
fn Draft.fit_limit(edit self, market: Market, house: House) -> Bool {
  proved require @is_valid(market, house)
    and @is_in_range(house)
    and is_on_the_way(@menu, market, house)
  claim @is_valid(market, house)
  claim if result {
    is_nearest(@menu, market, house)
  } else {
    is_impossible(market, house.limit, house.rules)
  }

  claim old @menu.size > house.limit or identical(@menu, old @menu)

  proof each_extra_option_is_a_change(@menu, market, house)
  for done, option in market.options {
    invariant @is_valid(market, house) and @is_in_range(house)
    invariant needs_at_least(
      @tally.changes + max(@menu.size - house.limit, 0),
      market,
      house.limit,
      house.rules,
    )
    invariant @menu.size <= house.limit
      or every each in market.options[..done] { not @can_drop(house, each.name) }
    invariant old @menu.size > house.limit or identical(@menu, old @menu)

    if @menu.size > house.limit and @can_drop(house, option.name) {
      @apply(proof_only(market), house, option.name, :drop)
    }
  }

  proof if @menu.size > house.limit { limit_is_stuck(self, market, house) }
  @menu.size <= house.limit
}

// The option is on the menu, and neither a requirement nor its category's least keeps it there.
fn Draft.can_drop(self, house: House, option: Text) -> Bool {
  proved require @tally.sizes.size == house.rules.categories.size

  if not @menu.has(option) or house.required.has(option) { return false }
  at = house.category_of.get(option) else return true
  @tally.sizes[at] > house.rules.categories[at].least
}

fn Draft.apply(edit self, market: ProofOnly<Market>, house: House, option: Text, change: Change) {
  proved require @is_valid(market, house) and has_option(market.options, option)
  proved require match change {
    :add(price) => is_listed(market.options, option, price) and not @menu.has(option)
    :reprice(_) => false
    :drop => @menu.has(option) and not house.required.has(option)
  }

  claim @is_valid(market, house)
  claim every name: Text {
    @menu.get(name) == if name == option { change.price() } else { (old @menu).get(name) }
  }

  claim @menu.size == old @menu.size + growth(old @menu, option, change)
  claim @tally.changes <= old @tally.changes + 1
  claim every at, size in @tally.sizes {
    size
      == (old @tally.sizes)[at]
        + if house.category_of.get(option) == at { growth(old @menu, option, change) } else { 0 }
  }

  claim if is_on_the_way(old @menu, market, house) and (old self).is_needed(house, option, change) {
    is_on_the_way(@menu, market, house)
  }

  @tally.record(market, house, @menu, option, change)
  match change {
    :add(price) | :reprice(price) => @menu[option] = price
    :drop => @menu.swap_remove(option)
  }

  proof {
    same_counts(market, house, SpecMap.of(@menu), changed(old @menu, option, change))
    one_change_moves_counts(market, house, old @menu, option, change)
    if is_on_the_way(old @menu, market, house) and (old self).is_needed(house, option, change) {
      stays_on_the_way(old self, @menu, market, house, option, change)
    }
  }
}
