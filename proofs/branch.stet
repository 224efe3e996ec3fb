// Why including and excluding offers keeps a branch's figures right.
part of branch

spec fn are_in_catalog(places: [Place], catalog: Catalog) -> Bool {
  places.all_distinct(place => place.offer)
    and every place in places { catalog.option_of.get(place.offer) == place.option }
}

// The places and the preferences give the same pick, or both give none.
spec fn agree(
  places: [Place],
  choice: [Size],
  count: Int,
  ranking: [Preference],
  menu: SpecMap<Text, Price>,
) -> Bool {
  places.any(place => choice.has(place.offer))
      == ranking.any(preference => is_available(preference, menu))
    and gain_in(places, choice) == count * margin_of(ranking, menu)
}

// `after` has a place for each of these offers that the preference accepts, and no other new ones.
spec fn adds_places(
  before: [Place],
  after: [Place],
  catalog: Catalog,
  count: Int,
  preference: Preference,
  offers: [Size],
) -> Bool {
  before.size <= after.size
    and (every at in 0..before.size { identical(after[at], before[at]) })
    and (every at in before.size..after.size {
      catalog.offers.get(after[at].offer) is some(offer)
        and offer.option == preference.option
        and preference.min_price <= offer.price.amount <= preference.max_price
        and after[at].gain == count * offer.price.margin
    })
    and every at in offers {
      if catalog.offers.get(at) is some(offer)
          and preference.min_price <= offer.price.amount <= preference.max_price {
        after.any(place => place.offer == at)
      }
    }
}

proof fn still_agree(
  before: [Place],
  after: [Place],
  catalog: Catalog,
  count: Int,
  earlier: [Preference],
  preference: Preference,
  offers: [Size],
  choice: [Size],
  menu: SpecMap<Text, Price>,
) {
  require catalog.is_menu_of(menu, choice)
    and are_positions_of(offers, catalog.offers, preference.option)
  require agree(before, choice, count, earlier, menu)
  require adds_places(before, after, catalog, count, preference, offers)
  claim agree(after, choice, count, earlier + [preference], menu)
}

// The choice has none of the ranking's other prices for this offer's option.
spec fn has_no_rival(choice: [Size], ranking: [Place], offer: Size, option: Size) -> Bool {
  every place in ranking {
    place.offer == offer or place.option != option or not choice.has(place.offer)
  }
}

spec fn has_none_closed(choice: [Size], is_open: [Bool], was_open: [Bool]) -> Bool {
  every offer in choice { is_open.get(offer) == true or was_open.get(offer) != true }
}

spec fn is_lowered(after: [Place], before: [Place], by_gain: Int) -> Bool {
  after.size == before.size and every at, place in after {
    place.offer == before[at].offer
      and place.option == before[at].option
      and place.gain == before[at].gain - by_gain
  }
}

spec fn has_pick(ranking: [Place], choice: [Size]) -> Bool {
  ranking.any(place => choice.has(place.offer))
}

proof fn filter_keeps_pick(ranking: [Place], choice: [Size], is_kept: fn(Place) -> Bool) {
  require every place in ranking { is_kept(place) or not choice.has(place.offer) }
  claim has_pick(ranking.filter(is_kept), choice) == has_pick(ranking, choice)
  claim gain_in(ranking.filter(is_kept), choice) == gain_in(ranking, choice)

  if ranking.size > 0 {
    filter_keeps_pick(ranking[..ranking.size - 1], choice, is_kept)
  }
}

pub proof fn tolls_change_no_value(after: Branch, before: Branch, catalog: Catalog) {
  require before.is_valid(catalog) and after.is_same_but_for_tolls(before)
  claim after.narrows(before, catalog)

  tolls_keep_range(after, before)
  prove every choice: List<Size> {
    gains_in(after.rankings, choice) == gains_in(before.rankings, choice)
  } by {
    prove every at, ranking in after.rankings {
      gain_in(ranking, choice) == gain_in(before.rankings[at], choice)
    }
  }
}

proof fn gains_are_capped(catalog: Catalog, market: Market, customer: CustomerType) {
  spec most = customer.count * margin_cap(market.customers)

  require catalog.lists(market.options) and market.customers.has(customer)

  claim 0 <= most <= max_total
    and every offer in catalog.offers { -most <= customer.count * offer.price.margin <= most }
}

// What a loop needs to know as it adds in the ranking at `at`.
pub proof fn first_ones_are_in_range(branch: Branch, at: Int) {
  require branch.is_in_range() and 0 <= at < branch.rankings.size
  claim 0 <= upsides(branch.rankings[..at]) and 0 <= downsides(branch.rankings[..at])
  claim branch.total + upsides(branch.rankings[..at]) + upside(branch.rankings[at]) <= max_total
  claim downsides(branch.rankings[..at]) + downside(branch.rankings[at]) <= branch.total + max_total
}

proof fn stakes_shrink(after: [List<Place>], before: [List<Place>]) {
  require after.size == before.size
  require every at, ranking in after {
    upside(ranking) <= upside(before[at]) and downside(ranking) <= downside(before[at])
  }

  claim upsides(after) <= upsides(before) and downsides(after) <= downsides(before)
}

pub proof fn tolls_keep_range(after: Branch, before: Branch) {
  require before.is_in_range() and after.is_same_but_for_tolls(before)
  claim after.is_in_range()

  stakes_shrink(after.rankings, before.rankings)
}

pub proof fn value_is_in_range(branch: Branch, choice: [Size]) {
  require branch.is_in_range()
  claim -max_total <= branch.value(choice) <= max_total
}
