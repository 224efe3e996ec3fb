// Why a choice keeps the quotas just when its menu keeps the house rules.
part of quotas

spec fn is_for_requirement(quota: Quota, requirement: Requirement, catalog: Catalog) -> Bool {
  quota.least == 1
    and quota.most == quota.terms.size
    and (every term in quota.terms {
      term.weight == 1 and would_meet(term.offer, requirement, catalog)
    })
    and every offer in 0..catalog.offers.size {
      not would_meet(offer, requirement, catalog) or any term in quota.terms { term.offer == offer }
    }
}

spec fn would_meet(at: Int, requirement: Requirement, catalog: Catalog) -> Bool {
  catalog.offers.get(at) is some(offer)
    and offer.option == requirement.option
    and (requirement.amount is none or requirement.amount == offer.price.amount)
}

spec fn are_for_required(quotas: [Quota], required: [Requirement], catalog: Catalog) -> Bool {
  quotas.size == required.size
    and every at, quota in quotas { is_for_requirement(quota, required[at], catalog) }
}

spec fn weight_in(terms: [Term], offer: Int) -> Int {
  terms.sum(term => if term.offer == offer { Int(term.weight) } else { 0 })
}

// The terms are right for the first `done` offers, and leave out the rest.
spec fn weighs_category(terms: [Term], category: Category, catalog: Catalog, done: Int) -> Bool {
  every at, offer in catalog.offers {
    weight_in(terms, at) == Int(at < done and category.options.has(offer.option))
  }
}

spec fn are_for_categories(
  quotas: [Quota],
  categories: [Category],
  catalog: Catalog,
  done: Int,
) -> Bool {
  quotas.size == categories.size and every at, quota in quotas {
    quota.least == categories[at].least
      and quota.most == categories[at].most
      and weighs_category(quota.terms, categories[at], catalog, done)
  }
}

spec fn weighs_changes(terms: [Term], catalog: Catalog, house: House, done: Int) -> Bool {
  every at, offer in catalog.offers {
    weight_in(terms, at)
      == if at < done {
        Int(house.today.get(offer.option) != offer.price.amount)
          - Int(house.today.has(offer.option))
      } else {
        0
      }
  }
}

spec fn are_for_changes(quotas: [Quota], catalog: Catalog, market: Market, house: House) -> Bool {
  most = house.rules.max_changes else return quotas.is_empty()
  when_empty = market.options.count(option => house.today.has(option.name))
  quotas.size == 1
    and quotas[0].least == -when_empty
    and quotas[0].most == most - when_empty
    and weighs_changes(quotas[0].terms, catalog, house, catalog.offers.size)
}

proof fn last_offer_adds_its_weight(terms: [Term], choice: [Size]) {
  spec rest = choice[..choice.size - 1]

  require choice.size > 0 and not rest.has(choice[choice.size - 1])

  claim load_of(terms, choice) == load_of(terms, rest) + weight_in(terms, choice[choice.size - 1])

  if terms.size > 0 { last_offer_adds_its_weight(terms[..terms.size - 1], choice) }
}

// The last offer of a choice adds one option to the menu of the others.
proof fn last_offer_adds_an_option(catalog: Catalog, market: Market, choice: [Size]) {
  spec rest = choice[..choice.size - 1]
  spec last = choice[choice.size - 1]

  require catalog.lists(market.options) and catalog.is_choice(choice) and choice.size > 0

  claim catalog.is_choice(rest) and not rest.has(last)
  claim not catalog.prices_of(rest).has(catalog.offers[last].option)
  claim market.options[catalog.option_of[last]].name == catalog.offers[last].option

  prices_are_chosen(catalog, market, rest)
}

proof fn size_is_right(catalog: Catalog, market: Market, choice: [Size]) {
  require catalog.lists(market.options) and catalog.is_choice(choice)
  claim catalog.prices_of(choice).size() == choice.size

  if choice.size > 0 {
    last_offer_adds_an_option(catalog, market, choice)
    size_is_right(catalog, market, choice[..choice.size - 1])
  }
}

proof fn category_load_is_right(
  terms: [Term],
  category: Category,
  catalog: Catalog,
  market: Market,
  choice: [Size],
) {
  require catalog.lists(market.options) and catalog.is_choice(choice)
  require weighs_category(terms, category, catalog, catalog.offers.size)
  claim load_of(terms, choice) == offered_from(category, catalog.prices_of(choice), market)

  last = choice.last() else return
  rest = choice[..choice.size - 1]
  last_offer_adds_an_option(catalog, market, choice)
  last_offer_adds_its_weight(terms, choice)
  category_load_is_right(terms, category, catalog, market, rest)
  (before, after) = (catalog.prices_of(rest), catalog.prices_of(choice))
  count_differs_at(
    market.options,
    catalog.option_of[last],
    option => category.options.has(option.name) and before.has(option.name),
    option => category.options.has(option.name) and after.has(option.name),
  )
}

proof fn changes_load_is_right(
  terms: [Term],
  catalog: Catalog,
  market: Market,
  house: House,
  choice: [Size],
) {
  require catalog.lists(market.options) and catalog.is_choice(choice)
  require weighs_changes(terms, catalog, house, catalog.offers.size)
  claim load_of(terms, choice) + market.options.count(option => house.today.has(option.name))
    == changes_to(catalog.prices_of(choice), market, house.rules)

  last = choice.last() else return
  rest = choice[..choice.size - 1]
  last_offer_adds_an_option(catalog, market, choice)
  last_offer_adds_its_weight(terms, choice)
  changes_load_is_right(terms, catalog, market, house, rest)
  (before, after) = (catalog.prices_of(rest), catalog.prices_of(choice))
  count_differs_at(
    market.options,
    catalog.option_of[last],
    option => is_changed(option.name, house.rules, before),
    option => is_changed(option.name, house.rules, after),
  )
}

proof fn together_they_stand_for(
  required: [Quota],
  categories: [Quota],
  changes: [Quota],
  catalog: Catalog,
  market: Market,
  house: House,
) {
  require catalog.lists(market.options)
    and are_for_required(required, house.rules.required, catalog)
  require are_for_categories(categories, house.rules.categories, catalog, catalog.offers.size)
  require are_for_changes(changes, catalog, market, house)
  claim stand_for(required + categories + changes, catalog, market, house)

  prove every choice: List<Size> {
    if catalog.is_choice(choice) {
      house.allows(catalog.prices_of(choice), market)
        == (choice.size <= house.limit and are_kept(required + categories + changes, choice))
    }
  } by {
    menu = catalog.prices_of(choice)
    prices_are_chosen(catalog, market, choice)
    size_is_right(catalog, market, choice)
    required_are_right(required, house.rules.required, catalog, menu, choice)
    categories_are_right(categories, house.rules.categories, catalog, market, choice)
    changes_are_right(changes, catalog, market, house, choice)
  }
}

proof fn required_are_right(
  quotas: [Quota],
  required: [Requirement],
  catalog: Catalog,
  menu: SpecMap<Text, Price>,
  choice: [Size],
) {
  require catalog.is_menu_of(menu, choice) and are_for_required(quotas, required, catalog)
  claim are_kept(quotas, choice) == every requirement in required { meets(menu, requirement) }
}

proof fn categories_are_right(
  quotas: [Quota],
  categories: [Category],
  catalog: Catalog,
  market: Market,
  choice: [Size],
) {
  spec menu = catalog.prices_of(choice)

  require catalog.lists(market.options) and catalog.is_choice(choice)
  require are_for_categories(quotas, categories, catalog, catalog.offers.size)

  claim are_kept(quotas, choice) == every category in categories {
    category.least <= offered_from(category, menu, market) <= category.most
  }

  prove every at in 0..quotas.size {
    load_of(quotas[at].terms, choice) == offered_from(categories[at], menu, market)
  } by {
    category_load_is_right(quotas[at].terms, categories[at], catalog, market, choice)
  }
}

proof fn changes_are_right(
  quotas: [Quota],
  catalog: Catalog,
  market: Market,
  house: House,
  choice: [Size],
) {
  require catalog.lists(market.options) and catalog.is_choice(choice)
  require are_for_changes(quotas, catalog, market, house)
  claim are_kept(quotas, choice) == match house.rules.max_changes {
    some(most) => changes_to(catalog.prices_of(choice), market, house.rules) <= most
    none => true
  }

  if quotas.first() is some(quota) {
    changes_load_is_right(quota.terms, catalog, market, house, choice)
  }
}

pub proof fn order_is_ignored(quotas: [Quota], a: [Size], b: [Size]) {
  require every offer: Size { a.has(offer) == b.has(offer) }
  claim are_kept(quotas, a) == are_kept(quotas, b)
}

pub proof fn menu_is_allowed_if_choice_is(
  quotas: [Quota],
  catalog: Catalog,
  market: Market,
  house: House,
  menu: SpecMap<Text, Price>,
  choice: List<Size>,
) {
  require catalog.lists(market.options) and stand_for(quotas, catalog, market, house)
  require catalog.is_choice(choice) and catalog.is_menu_of(menu, choice)
  claim house.allows(menu, market) == (choice.size <= house.limit and are_kept(quotas, choice))

  // `stand_for` speaks only of lists that could exist. A caller's proofs need this step to see
  // that.
  pigeonhole_in_range(choice, offer => offer, 0, catalog.option_of.size)
  prices_are_chosen(catalog, market, choice)
  same_counts(market, house, menu, catalog.prices_of(choice))
}
