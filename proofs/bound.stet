// Why the bound is true, and why its sums fit.
part of bound

spec fn in_fixed(money: Int) -> Int { money * (1 << fraction_bits) }

// The tolls that the seller collects from some offers.
spec fn taken_by(added: [Size], takings: [i128]) -> Int {
  added.sum(offer => takings.get(offer) else 0)
}

// All that the offers take or give back, ignoring signs.
spec fn turnover(takings: [i128]) -> Int { takings.sum(taking => max(taking, -taking)) }

spec fn are_open(added: [Size], is_open: [Bool]) -> Bool {
  added.all_distinct(offer => offer) and every offer in added { is_open.get(offer) == true }
}

// How much the options take beyond a floor.
spec fn surplus(by_option: [i128], floor: Int) -> Int {
  by_option.sum(most => max(most - floor, 0))
}

// What `most_from` knows of the places that it has passed, for a menu on which their tolls come to
// `paid`. If the menu has the current run's option at another price, the run gives it no rebate.
spec fn is_allowed_for(
  passed: [Place],
  added: [Size],
  catalog: Catalog,
  paid: Int,
  most: Int,
  rebates: Int,
  run_rebate: Int,
  run_option: Int,
) -> Bool {
  in_fixed(gain_in(passed, added)) - paid <= most
    and -paid <= rebates + run_rebate
    and every offer in added {
      catalog.option_of.get(offer) != run_option
        or passed.any(place => place.offer == offer)
        or -paid <= rebates
    }
}

proof fn first_place_decides(ranking: [Place], added: [Size]) {
  require ranking.size > 0
  claim gain_in(ranking, added)
    == if added.has(ranking[0].offer) { ranking[0].gain } else { gain_in(ranking[1..], added) }
}

proof fn toll_is_taken(added: [Size], before: [i128], after: [i128], offer: Size, toll: Int) {
  require added.all_distinct(each => each) and offer < before.size == after.size
  require every at, taking in after {
    taking == before[at] + if at == offer { toll } else { 0 }
  }

  claim taken_by(added, after) == taken_by(added, before) + if added.has(offer) { toll } else { 0 }

  if added.size > 0 {
    toll_is_taken(added[..added.size - 1], before, after, offer, toll)
  }
}

proof fn first_ones_have_the_surplus(best_first: [i128], count: Int, floor: Int) {
  require 0 <= count <= best_first.size
  require every at, most in best_first {
    if at < count { most >= floor } else { most <= floor }
  }

  claim best_first[..count].sum() == count * floor + surplus(best_first, floor)

  if best_first.size > 0 {
    first_ones_have_the_surplus(
      best_first[..best_first.size - 1],
      min(count, best_first.size - 1),
      floor,
    )
  }
}

// Each chosen offer takes at most the floor plus its own option's surplus.
proof fn takings_fit_in_surplus(
  catalog: Catalog,
  added: [Size],
  takings: [i128],
  by_option: [i128],
  floor: Int,
) {
  require floor >= 0 and catalog.is_choice(added) and takings.size == catalog.option_of.size
  require every offer in added {
    by_option.get(catalog.option_of[offer]) is some(most) and takings[offer] <= most
  }

  claim taken_by(added, takings) <= added.size * floor + surplus(by_option, floor)

  if added.last() is some(last) {
    rest = by_option.with_item_at(catalog.option_of[last], 0)
    takings_fit_in_surplus(catalog, added[..added.size - 1], takings, rest, floor)
  }
}

proof fn seller_takes_no_more(
  catalog: Catalog,
  added: [Size],
  takings: [i128],
  by_option: [i128],
  floor: Int,
  room: Int,
) {
  spec collected = room * floor + surplus(by_option, floor)

  require floor >= 0
    and catalog.is_choice(added)
    and added.size <= room
    and takings.size == catalog.option_of.size
  require every offer in added {
    by_option.get(catalog.option_of[offer]) is some(most) and takings[offer] <= most
  }

  claim taken_by(added, takings) <= collected
  claim every offer in added {
    taken_by(added, takings)
      <= collected - max(by_option[catalog.option_of[offer]], floor) + takings[offer]
  }

  prove every at, offer in added {
    taken_by(added, takings)
      <= collected - max(by_option[catalog.option_of[offer]], floor) + takings[offer]
  } by {
    takings_fit_in_surplus(
      catalog,
      added.without(at),
      takings,
      by_option.with_item_at(catalog.option_of[offer], 0),
      floor,
    )
  }
}

proof fn loads_add_up(terms: [Term], included: [Size], added: [Size]) {
  require every offer in added { not included.has(offer) }
  claim load_of(terms, included + added) == load_of(terms, included) + load_of(terms, added)

  if terms.size > 0 { loads_add_up(terms[..terms.size - 1], included, added) }
}
