// A branch of the search: all the menus that have some offers, lack some, and are free in the rest.
part branch_terms, proofs/branch

import bitset { BitSet }
import ./catalog { Catalog, are_positions_of, prices_are_chosen }
import ./market { CustomerType, Market, Preference, Price, max_total }
import ./overflow { margin_cap }
import ./rules { head_count, is_available, margin_of, total_of }

// An offer that's still open, at its place in one customer type's ranking. `offer` is a position in
// the catalog, and `option` one in the market. The gain is what the type would bring in by picking
// it, beyond what the type brings in already. It's negative if the offer would steal.
// bound.stet explains the toll, and the drift is the direction in which it's being tuned.
pub data Place { offer: Size, option: Size, gain: Int, toll: F64 = 0.0, drift: F64 = 0.0 }

// Each ranking has just the open offers that its type prefers to all the included ones, and so
// could still pick. A type that has none is left out. `total` is for the included offers alone.
// `tuned_with` is how many offers were ranked when it was last tuned, or 0 if it never was.
pub data Branch {
  included: List<Size>,
  is_open: List<Bool>,
  total: Int,
  room: Size,
  rankings: List<List<Place>>,
  tuned_with: Size = 0,
}

// The branch that holds every menu.
pub fn Branch.root(market: Market, catalog: Catalog, limit: Size) -> Branch {
  proved require catalog.lists(market.options)
  claim never panics
  claim result.is_root() and result.is_true(catalog, market, limit)

  is_open = List.filled(catalog.offers.size, true)
  var rankings = List<List<Place>>()
  for at, customer in market.customers {
    invariant every ranking in rankings { is_ranking(ranking, is_open, catalog) }
    invariant downsides(rankings)
        <= head_count(market.customers[..at]) * margin_cap(market.customers)
      and upsides(rankings) <= head_count(market.customers[..at]) * margin_cap(market.customers)
    invariant every choice: List<Size> {
      if catalog.is_choice(choice) {
        gains_in(rankings, choice) == total_of(market.customers[..at], catalog.prices_of(choice))
      }
    }

    places = places_of(customer, catalog, proof_only(market))
    if customer.count > 0 and not places.is_empty() { rankings.push(places) }
  }

  prove every choice: List<Size> {
    if catalog.is_choice(choice) { gains_in(rankings, choice) == catalog.worth(choice, market) }
  } by {
    unfold catalog.worth(choice, market)
  }

  Branch { included: [], is_open, total: 0, room: limit, rankings }
}

// An offer that a type ranks twice can only be picked at its first place.
fn places_of(customer: CustomerType, catalog: Catalog, market: ProofOnly<Market>) -> List<Place> {
  proved require catalog.lists(market.options) and market.customers.has(customer)
  claim never panics
  claim are_in_catalog(result, catalog)
  claim every place in result {
    max(place.gain, -place.gain) <= customer.count * margin_cap(market.customers)
  }

  claim every choice: List<Size> {
    if catalog.is_choice(choice) {
      gain_in(result, choice)
        == customer.count * margin_of(customer.ranking, catalog.prices_of(choice))
    }
  }

  proof gains_are_capped(catalog, market, customer)
  var places = List<Place>(), seen = Set<Size>()
  for at, preference in customer.ranking {
    invariant every offer: Size { seen.has(offer) == places.any(place => place.offer == offer) }
    invariant every choice: List<Size> {
      if catalog.is_choice(choice) {
        agree(places, choice, customer.count, customer.ranking[..at], catalog.prices_of(choice))
      }
    }

    spec before = places
    offers = catalog.by_name[preference.option]
    prove are_positions_of(offers, catalog.offers, preference.option)
    for done, offer in offers {
      invariant are_in_catalog(places, catalog)
      invariant every other: Size { seen.has(other) == places.any(place => place.offer == other) }
      invariant adds_places(before, places, catalog, customer.count, preference, offers[..done])

      price = catalog.offers[offer].price
      if preference.accepts(price) and seen.add(offer) {
        gain = customer.count * price.margin
        places.push(Place { offer, option: catalog.option_of[offer], gain })
      }
    }

    prove every choice: List<Size> {
      if catalog.is_choice(choice) {
        agree(places, choice, customer.count, customer.ranking[..at + 1], catalog.prices_of(choice))
      }
    } by {
      prices_are_chosen(catalog, market, choice)
      still_agree(
        before,
        places,
        catalog,
        customer.count,
        customer.ranking[..at],
        preference,
        offers,
        choice,
        catalog.prices_of(choice),
      )
      prove customer.ranking[..at + 1] == customer.ranking[..at] + [preference]
    }
  }

  places
}

// What the branch would bring in if each type had a menu of its own.
pub fn Branch.plain_bound(self) -> Int {
  proved require @is_in_range()
  claim never panics
  claim every choice: List<Size> { @value(choice) <= result }

  var total = @total
  for done, ranking in @rankings {
    // No choice gets more from the types that are done.
    invariant every choice: List<Size> { @total + gains_in(@rankings[..done], choice) <= total }
    invariant total == @total + upsides(@rankings[..done])

    total += highest_gain(ranking)
  }

  total
}

// This is 0 if the type can only lose.
pub fn highest_gain(ranking: [Place]) -> Int {
  claim result == upside(ranking)

  var most = 0
  for place in ranking { most = max(most, place.gain) }
  most
}

// The open offer that would gain the most if it were the only one added, or none if none would
// gain.
pub fn Branch.best_addition(self, catalog: Catalog) -> List<Size> {
  proved require @is_valid(catalog) and @room > 0
  claim never panics
  claim @can_add(result, catalog)
  claim every added: List<Size> {
    if @can_add(added, catalog) and added.size <= 1 { @value(added) <= @value(result) }
  }

  var gains = List.filled(@is_open.size, 0)
  for done, ranking in @rankings {
    invariant gains.size == @is_open.size and every offer, gain in gains {
      gain == gains_in(@rankings[..done], [offer])
        and (gain == 0 or @is_open[offer])
        and -downsides(@rankings[..done]) <= gain <= upsides(@rankings[..done])
    }

    proof first_ones_are_in_range(self, done)
    spec before = gains
    for at, place in ranking {
      invariant gains.size == before.size
        and every offer, gain in gains { gain == before[offer] + gain_in(ranking[..at], [offer]) }

      gains[place.offer] += place.gain
    }
  }

  // Adding nothing gains nothing.
  prove @value([]) == @total

  // Adding one offer gains what was summed for it.
  prove every added: List<Size> {
    if added.size == 1 and added[0] < gains.size { @value(added) == @total + gains[added[0]] }
  }

  offer = gains.find_max_by(gain => gain) else return []
  if gains[offer] > 0 { [Size(offer)] } else { [] }
}

// The menus of this branch that have an offer, which rules out its option's other prices.
pub fn Branch.including(self, offer: Size, catalog: Catalog) -> Branch {
  require @room > 0
  proved require @is_valid(catalog) and @is_open.get(offer) == true
  claim never panics
  claim result.narrows(self, catalog) and result.included == @included + [offer]
  claim every other, is_open in result.is_open {
    is_open == (@is_open[other] and catalog.option_of[other] != catalog.option_of[offer])
  }

  option = catalog.option_of[offer]
  is_open =
    List.filled_by(@is_open.size, other => @is_open[other] and catalog.option_of[other] != option)
  var total = @total, rankings = List<List<Place>>()
  for done, ranking in @rankings {
    invariant every each in rankings { is_ranking(each, is_open, catalog) }
    invariant total + upsides(rankings) <= @total + upsides(@rankings[..done])
    invariant total - downsides(rankings) >= @total - downsides(@rankings[..done])
    invariant every choice: List<Size> {
      if catalog.is_choice(choice) and choice.has(offer) {
        total + gains_in(rankings, choice) == @total + gains_in(@rankings[..done], choice)
      }
    }

    proof first_ones_are_in_range(self, done)
    (taken, above) = split_at(ranking, offer, option)
    prove every choice: List<Size> {
      if catalog.is_choice(choice) and choice.has(offer) {
        taken + gain_in(above, choice) == gain_in(ranking, choice)
      }
    } by {
      prove has_no_rival(choice, ranking, offer, option)
    }

    prove -downside(ranking) <= taken <= upside(ranking)
    prove -max_total <= total + taken <= max_total
    total += taken
    if not above.is_empty() { rankings.push(above) }
  }

  Branch { included: (copy @included) + [offer], is_open, total, room: @room - 1, rankings }
}

// What a type gains from an offer that's included, and the places that could still displace it.
fn split_at(ranking: [Place], offer: Size, option: Size) -> (Int, List<Place>) {
  proved require ranking.all_distinct(place => place.offer)
  proved require upside(ranking) + downside(ranking) <= 2 * max_total
  claim never panics
  claim result.0 + upside(result.1) <= upside(ranking)
    and result.0 - downside(result.1) >= -downside(ranking)
  claim result.1.all_distinct(place => place.offer)
  claim every place in result.1 {
    place.option != option and any was in ranking {
      was.offer == place.offer and was.option == place.option and was.gain == place.gain + result.0
    }
  }

  claim every choice: List<Size> {
    if choice.has(offer) and has_no_rival(choice, ranking, offer, option) {
      result.0 + gain_in(result.1, choice) == gain_in(ranking, choice)
    }
  }

  at = ranking.find_where(place => place.offer == offer) else ranking.size
  taken = if at < ranking.size { ranking[at].gain } else { 0 }
  var above = ranking[..at].filter(place => place.option != option)
  spec kept = above
  for edit place in above { place.gain -= taken }
  prove is_lowered(above, kept, taken)
  prove every choice: List<Size> {
    if choice.has(offer) and has_no_rival(choice, ranking, offer, option) {
      taken + gain_in(above, choice) == gain_in(ranking, choice)
    }
  } by {
    filter_keeps_pick(ranking[..at], choice, place => place.option != option)
  }

  (taken, above)
}

// What a menu of this branch brings in, given the open offers that it has.
pub fn Branch.total_with(self, offers: [Size]) -> Int {
  proved require @is_in_range()
  claim never panics
  claim result == @value(offers)

  offered = Set.of(offers)
  var total = @total
  for done, ranking in @rankings {
    invariant total == @total + gains_in(@rankings[..done], offers)
    invariant -downsides(@rankings[..done]) <= total - @total <= upsides(@rankings[..done])

    proof first_ones_are_in_range(self, done)
    total += ranking.first_where(place => offered.has(place.offer))?.gain else 0
  }

  total
}

// Narrows this branch to the menus that have none of some offers, unless it includes them already.
pub fn Branch.exclude(edit self, catalog: ProofOnly<Catalog>, is_excluded: pure fn(Size) -> Bool) {
  proved require @is_valid(catalog)
  claim @narrows(old self, catalog) and @included == old @included and @total == old @total
  claim every offer, is_open in @is_open {
    is_open == ((old @is_open)[offer] and not is_excluded(offer))
  }

  for offer, edit is_open in @is_open { is_open = is_open and not is_excluded(offer) }
  drop_closed(edit @rankings, @is_open, proof_only(old @is_open), catalog)
  prove @is_valid(catalog)
  prove every choice: List<Size> {
    if @holds(choice) {
      (old self).holds(choice) and has_none_closed(choice, @is_open, old @is_open)
    }
  }
}

fn drop_closed(
  edit rankings: List<List<Place>>,
  is_open: [Bool],
  was_open: ProofOnly<List<Bool>>,
  catalog: ProofOnly<Catalog>,
) {
  proved require is_open.size == was_open.size
    and every ranking in rankings { is_ranking(ranking, was_open, catalog) }
  claim never panics
  claim every ranking in rankings { is_ranking(ranking, is_open, catalog) }
  claim upsides(rankings) <= upsides(old rankings)
    and downsides(rankings) <= downsides(old rankings)
  claim every choice: List<Size> {
    if has_none_closed(choice, is_open, was_open) {
      gains_in(rankings, choice) == gains_in(old rankings, choice)
    }
  }

  for edit ranking in rankings { ranking.retain(place => is_open[place.offer]) }
  spec thinned = rankings

  proof stakes_shrink(thinned, old rankings)
  rankings.retain(ranking => not ranking.is_empty())
  prove every choice: List<Size> {
    if has_none_closed(choice, is_open, was_open) {
      gains_in(rankings, choice) == gains_in(old rankings, choice)
    }
  } by {
    prove every at, ranking in thinned {
      gain_in(ranking, choice) == gain_in((old rankings)[at], choice)
    } by {
      filter_keeps_pick((old rankings)[at], choice, place => is_open.get(place.offer) == true)
    }
  }
}

// How many places its rankings have, as a measure of its memory.
pub fn Branch.place_count(self) -> F64 { @rankings.sum(ranking => F64(ranking.size)) }

// A branch without its rankings, which take nearly all of its memory, and so without its tolls.
// A search may hold one for each option on a menu, so it has just a bit for each offer.
pub type Packed {
  pub readonly included: List<Size>,
  pub readonly is_open: ProofOnly<List<Bool>>,
  open: BitSet,
}
  claim @is_open.size <= Size.max_items()
    and every offer, is_open in @is_open { @open.has(offer) == is_open }

pub fn Branch.pack(self) -> Packed {
  claim never panics
  claim result.included == @included and result.is_open == @is_open

  var open = BitSet.new()
  for offer, is_open in @is_open {
    if is_open { open.add(offer) }
  }

  Packed { included: @included, is_open: proof_only(@is_open), open }
}

pub fn Packed.unpack(self, root: Branch, catalog: Catalog) -> Branch {
  proved require root.is_root() and root.is_valid(catalog)
  proved require is_scope(@included, @is_open, catalog) and @included.size <= root.room
  claim never panics
  claim result.narrows(root, catalog)
    and result.included == @included
    and result.is_open == @is_open

  var branch = copy root
  included = Set.of(@included)
  branch.exclude(proof_only(catalog), offer => not (@open.has(offer) or included.has(offer)))
  for done, offer in @included {
    invariant branch.narrows(root, catalog) and branch.included == @included[..done]
    invariant every other, is_open in branch.is_open {
      is_open == (@is_open[other] or @included[done..].has(other))
    }

    branch = branch.including(offer, catalog)
  }

  branch
}
