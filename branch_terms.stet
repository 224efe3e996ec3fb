// The words that the claims about a branch are written in. None of this is compiled.
part of branch

pub spec fn Branch.is_valid(self, catalog: Catalog) -> Bool {
  is_scope(@included, @is_open, catalog)
    and @is_in_range()
    and every ranking in @rankings { is_ranking(ranking, @is_open, catalog) }
}

// No option has two included offers, or an included one and an open one.
pub spec fn is_scope(included: [Size], is_open: [Bool], catalog: Catalog) -> Bool {
  is_open.size == catalog.option_of.size
    and catalog.is_choice(included)
    and every offer in 0..is_open.size {
      every other in included {
        not is_open[offer] or catalog.option_of[other] != catalog.option_of[offer]
      }
    }
}

pub spec fn is_ranking(ranking: [Place], is_open: [Bool], catalog: Catalog) -> Bool {
  ranking.all_distinct(place => place.offer) and every place in ranking {
    is_open.get(place.offer) == true and catalog.option_of.get(place.offer) == place.option
  }
}

// The choice has all of the included offers, and its others are open.
pub spec fn is_within(choice: [Size], included: [Size], is_open: [Bool]) -> Bool {
  (every offer in included { choice.has(offer) })
    and every offer in choice { included.has(offer) or is_open.get(offer) == true }
}

pub spec fn Branch.holds(self, choice: [Size]) -> Bool { is_within(choice, @included, @is_open) }

// What a type gains from the first of its places that's chosen.
pub spec fn gain_in(ranking: [Place], choice: [Size]) -> Int {
  at = ranking.find_where(place => choice.has(place.offer)) else return 0
  ranking[at].gain
}

pub spec fn gains_in(rankings: [List<Place>], choice: [Size]) -> Int {
  rankings.sum(ranking => gain_in(ranking, choice))
}

// What a choice brings in, by this branch's own figures.
pub spec fn Branch.value(self, choice: [Size]) -> Int { @total + gains_in(@rankings, choice) }

// Its figures are right for every choice that it holds, and its room is what the limit leaves.
pub spec fn Branch.is_true(self, catalog: Catalog, market: Market, limit: Int) -> Bool {
  @is_valid(catalog) and @included.size + @room == limit and every choice: List<Size> {
    if catalog.is_choice(choice) and @holds(choice) {
      @value(choice) == catalog.worth(choice, market)
    }
  }
}

pub spec fn Branch.is_root(self) -> Bool {
  @included.is_empty() and every is_open in @is_open { is_open }
}

// It holds no more than the other branch does, and gives what it holds the same values.
pub spec fn Branch.narrows(self, other: Branch, catalog: Catalog) -> Bool {
  @is_valid(catalog)
    and @included.size + @room == other.included.size + other.room
    and every choice: List<Size> {
      if catalog.is_choice(choice) and @holds(choice) {
        other.holds(choice) and @value(choice) == other.value(choice)
      }
    }
}

pub spec fn Branch.is_same_but_for_tolls(self, other: Branch) -> Bool {
  @included == other.included
    and @is_open == other.is_open
    and @total == other.total
    and @room == other.room
    and @rankings.size == other.rankings.size
    and every at, ranking in @rankings { has_same_places(ranking, other.rankings[at]) }
}

pub spec fn has_same_places(ranking: [Place], other: [Place]) -> Bool {
  ranking.size == other.size and every at, place in ranking {
    place.offer == other[at].offer
      and place.option == other[at].option
      and place.gain == other[at].gain
  }
}

// Open offers that could all be added to the included ones.
pub spec fn Branch.can_add(self, offers: [Size], catalog: Catalog) -> Bool {
  catalog.is_choice(offers)
    and offers.size <= @room
    and every offer in offers { @is_open.get(offer) == true }
}

// Whatever each type picks, the total stays in the range that the market allows.
pub spec fn Branch.is_in_range(self) -> Bool {
  -max_total <= @total - downsides(@rankings) and @total + upsides(@rankings) <= max_total
}

// The most that a type could gain.
pub spec fn upside(ranking: [Place]) -> Int {
  claim result >= 0 and every place in ranking { place.gain <= result }
  claim result == 0 or any place in ranking { place.gain == result }

  last = ranking.last() else return 0
  max(upside(ranking[..ranking.size - 1]), last.gain)
}

// The most that a type could lose.
pub spec fn downside(ranking: [Place]) -> Int {
  claim result >= 0 and every place in ranking { -place.gain <= result }
  claim result == 0 or any place in ranking { -place.gain == result }

  last = ranking.last() else return 0
  max(downside(ranking[..ranking.size - 1]), -last.gain)
}

pub spec fn upsides(rankings: [List<Place>]) -> Int { rankings.sum(ranking => upside(ranking)) }
pub spec fn downsides(rankings: [List<Place>]) -> Int { rankings.sum(ranking => downside(ranking)) }
