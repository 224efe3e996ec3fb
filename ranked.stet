// The offers that some type still ranks in a branch. The others can't change any menu's total, and
// there may be thousands of them, so the search doesn't count them when it judges how much is left
// to decide. They stay open, since a house rule may need one.
import ./branch { Branch }
import ./catalog { Catalog }

// `slots` is the most ranked offers that a menu of the branch could add to the included ones.
pub data RankedOffers { is_ranked: List<Bool>, count: Size, slots: Size }

pub spec fn RankedOffers.is_for(self, branch: Branch, catalog: Catalog) -> Bool {
  marks_every_place(@is_ranked, branch) and every added: List<Size> {
    if branch.can_add(added, catalog) { ranked_among(added, @is_ranked).size <= @slots }
  }
}

spec fn marks_every_place(is_ranked: [Bool], branch: Branch) -> Bool {
  is_ranked.size == branch.is_open.size and every ranking in branch.rankings {
    every place in ranking { is_ranked.get(place.offer) == true }
  }
}

pub spec fn ranked_among(offers: [Size], is_ranked: [Bool]) -> [Size] {
  offers.filter(offer => is_ranked.get(offer) == true)
}

pub fn RankedOffers.new(branch: Branch, catalog: Catalog) -> RankedOffers {
  proved require branch.is_valid(catalog)
  claim never panics
  claim result.is_for(branch, catalog)

  var is_ranked = List.filled(branch.is_open.size, false)
  for ranking in branch.rankings {
    for place in ranking { is_ranked[place.offer] = true }
  }

  var options = List<Size>(), count: Size = 0
  for offer, has_place in is_ranked {
    invariant count <= offer and every earlier in 0..offer {
      not is_ranked[earlier] or options.has(catalog.option_of[earlier])
    }

    if not has_place { continue }
    count += 1
    if options.last() != catalog.option_of[offer] { options.push(catalog.option_of[offer]) }
  }

  prove every added: List<Size> {
    if branch.can_add(added, catalog) { ranked_among(added, is_ranked).size <= options.size }
  } by {
    choice_has_one_offer_per_option(catalog, ranked_among(added, is_ranked), options)
  }

  RankedOffers { is_ranked, count, slots: min(branch.room, options.size) }
}

pub proof fn only_ranked_offers_gain(
  ranked: RankedOffers,
  branch: Branch,
  catalog: Catalog,
  added: [Size],
) {
  spec kept = ranked_among(added, ranked.is_ranked)

  require marks_every_place(ranked.is_ranked, branch) and branch.can_add(added, catalog)

  claim branch.can_add(kept, catalog) and branch.value(kept) == branch.value(added)

  prove every offer: Size {
    kept.has(offer) == (added.has(offer) and ranked.is_ranked.get(offer) == true)
  }
}

proof fn choice_has_one_offer_per_option(catalog: Catalog, choice: [Size], options: [Size]) {
  require catalog.is_choice(choice)
  require every offer in choice { options.has(catalog.option_of[offer]) }
  claim choice.size <= options.size

  pigeonhole(choice, offer => catalog.option_of.get(offer) else 0, options)
}
