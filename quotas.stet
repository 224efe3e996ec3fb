// The house rules, in the search's terms. Each is a range for a sum over a choice's offers.
part proofs/quotas

import ./catalog { Catalog, prices_are_chosen }
import ./house { Category, House, Requirement }
import ./market { Market, Price }
import ./picks { Offer }
import ./rules {
  changes_to, has_listed_prices, has_no_mistake, has_option, is_changed, meets, offered_from,
}
import ./tally { same_counts }

pub type Weight = Int where -1 <= it <= 1
pub data Term { offer: Size, weight: Weight }

pub type Kind = requirement | category | changes

// Sizes and counts of offers, and their differences, are all far inside this range.
pub type Load = Int where -(1 << 58) <= it <= 1 << 58

// A choice keeps a quota if its *load*, the sum of its offers' weights, is in this range.
pub data Quota { kind: Kind, terms: List<Term>, least: Load, most: Load }

pub spec fn load_of(terms: [Term], choice: [Size]) -> Int {
  terms.sum(term => if choice.has(term.offer) { Int(term.weight) } else { 0 })
}

pub spec fn is_kept(quota: Quota, choice: [Size]) -> Bool {
  quota.least <= load_of(quota.terms, choice) <= quota.most
}

pub spec fn are_kept(quotas: [Quota], choice: [Size]) -> Bool {
  opaque
  every quota in quotas { is_kept(quota, choice) }
}

pub spec fn are_in_catalog(quotas: [Quota], catalog: Catalog) -> Bool {
  every quota in quotas {
    every term in quota.terms { term.offer < catalog.option_of.size }
  }
}

// A choice within the limit keeps the quotas just when its menu keeps the house rules.
pub spec fn stand_for(quotas: [Quota], catalog: Catalog, market: Market, house: House) -> Bool {
  opaque

  every choice: List<Size> {
    if catalog.is_choice(choice) {
      house.allows(catalog.prices_of(choice), market)
        == (choice.size <= house.limit and are_kept(quotas, choice))
    }
  }
}

pub fn quotas_of(market: Market, house: House, catalog: Catalog) -> List<Quota> {
  proved require catalog.lists(market.options) and has_no_mistake(house.rules, market.options)
  claim never panics
  claim are_in_catalog(result, catalog) and stand_for(result, catalog, market, house)
  claim house.has_rules() or result.is_empty()

  required = required_quotas(proof_only(market), house, catalog)
  categories = category_quotas(proof_only(market), house, catalog)
  changes = changes_quotas(market, house, catalog)
  proof together_they_stand_for(required, categories, changes, catalog, market, house)
  required + categories + changes
}

pub fn keeps_quotas(quotas: [Quota], choice: [Size]) -> Bool {
  claim never panics
  claim result == are_kept(quotas, choice)

  if quotas.is_empty() { return true }
  chosen = Set.of(choice)
  for quota in quotas {
    if not (quota.least <= quota.load(chosen) <= quota.most) { return false }
  }

  true
}

pub spec fn has_same_offers(chosen: Set<Size>, choice: [Size]) -> Bool {
  every offer: Size { chosen.has(offer) == choice.has(offer) }
}

pub fn Quota.load(self, chosen: Set<Size>) -> Int {
  claim never panics
  claim -@terms.size <= result <= @terms.size
  claim every choice: List<Size> {
    if has_same_offers(chosen, choice) { result == load_of(@terms, choice) }
  }

  var load = 0
  for term in @terms {
    if chosen.has(term.offer) { load += term.weight }
  }

  load
}

// A choice needs one of the offers that meet each requirement.
fn required_quotas(market: ProofOnly<Market>, house: House, catalog: Catalog) -> List<Quota> {
  proved require catalog.lists(market.options)
  proved require every requirement in house.rules.required {
    has_option(market.options, requirement.option)
  }

  claim are_in_catalog(result, catalog) and are_for_required(result, house.rules.required, catalog)

  var quotas = List<Quota>()
  for done, requirement in house.rules.required {
    invariant are_in_catalog(quotas, catalog)
      and are_for_required(quotas, house.rules.required[..done], catalog)

    offers = catalog.by_name[requirement.option].filter(
      offer => requirement.accepts(catalog.offers[offer].price)
    )
    terms = offers.map(offer => Term { offer, weight: 1 })
    quotas.push(Quota { kind: :requirement, terms, least: 1, most: terms.size })
  }

  quotas
}

fn category_quotas(market: ProofOnly<Market>, house: House, catalog: Catalog) -> List<Quota> {
  spec categories = house.rules.categories

  proved require catalog.lists(market.options)
  claim are_in_catalog(result, catalog)
    and are_for_categories(result, categories, catalog, catalog.offers.size)

  var quotas = house.rules.categories.map(category => Quota {
    kind: :category,
    terms: [],
    least: category.least,
    most: category.most,
  })

  for at, offer in catalog.offers {
    invariant are_in_catalog(quotas, catalog)
      and are_for_categories(quotas, categories, catalog, at)

    if house.category_of.get(offer.option) is some(category) {
      quotas[category].terms.push(Term { offer: at, weight: 1 })
    }
  }

  quotas
}

// How many more changes a menu has with an offer than without its option: keeping one of today's
// offers saves a change, repricing it saves none, and adding takes one.
pub fn changes_for(offer: Offer, house: House) -> Weight {
  Int(house.is_change(offer.option, offer.price)) - Int(house.today.has(offer.option))
}

// There's one if the changes are limited. Its load is how many more changes a menu has than the
// empty one.
fn changes_quotas(market: Market, house: House, catalog: Catalog) -> List<Quota> {
  proved require catalog.lists(market.options)
  claim are_in_catalog(result, catalog) and are_for_changes(result, catalog, market, house)

  most = house.rules.max_changes else return []
  var terms = List<Term>()
  for at, offer in catalog.offers {
    invariant every term in terms { term.offer < at }
    invariant weighs_changes(terms, catalog, house, at)

    terms.push(Term { offer: at, weight: changes_for(offer, house) })
  }

  when_empty = market.options.count(option => house.today.has(option.name))
  [Quota { kind: :changes, terms, least: -when_empty, most: most - when_empty }]
}
