// The search's invariants, why each way of abandoning a branch loses nothing, and why a longer
// search has all that a shorter one does.
part of search

spec fn Search.worth(self, choice: [Size]) -> Int { @catalog.worth(choice, @market) }

spec fn Search.is_allowed(self, choice: [Size]) -> Bool {
  @catalog.is_choice(choice) and choice.size <= @root.room and are_kept(@quotas, choice)
}

spec fn Search.is_branch(self, branch: Branch) -> Bool {
  branch.is_true(@catalog, @market, @root.room)
}

spec fn Search.is_stored(self, stored: Stored) -> Bool {
  match stored {
    :whole(branch) => @is_branch(branch)
    :packed(packed) =>
      is_scope(packed.included, packed.is_open, @catalog) and packed.included.size <= @root.room
  }
}

// Every branch is true to the market, and the best so far is a real menu with its real total.
spec fn Search.is_valid(self) -> Bool {
  @catalog.lists(@market.options)
    and (@catalog.has_losses or @quotas.is_empty())
    and are_in_catalog(@quotas, @catalog)
    and stand_for(@quotas, @catalog, @market, @house)
    and @root.room == @house.limit
    and @root.is_root()
    and @is_branch(@root)
    and @is_allowed(@best)
    and @best_total == @worth(@best)
    and (every choice in @beaten { @is_allowed(choice) })
    and every next in @waiting { @is_stored(next.stored) }
}

spec fn Stored.holds(self, choice: [Size]) -> Bool {
  match self {
    :whole(branch) => branch.holds(choice)
    :packed(packed) => is_within(choice, packed.included, packed.is_open)
  }
}

spec fn Waiting.covers(self, choice: [Size], worth: Int) -> Bool {
  @stored.holds(choice) and worth <= @ceiling
}

// The choice is no better than the best so far, or else it's waiting under a true ceiling.
spec fn Search.accounts_for(self, choice: [Size]) -> Bool {
  @worth(choice) <= @best_total or any next in @waiting { next.covers(choice, @worth(choice)) }
}

// The search's main invariant.
spec fn Search.has_lost_nothing(self) -> Bool {
  every choice: List<Size> {
    if @is_allowed(choice) { @accounts_for(choice) }
  }
}

spec fn Search.has_same_task(self, earlier: Search) -> Bool {
  identical(@market, earlier.market)
    and identical(@house, earlier.house)
    and identical(@catalog, earlier.catalog)
    and identical(@quotas, earlier.quotas)
    and identical(@root, earlier.root)
}

spec fn Search.keeps_all_of(self, earlier: Search) -> Bool {
  @has_same_task(earlier) and @remembers(earlier) and every choice: List<Size> {
    if earlier.accounts_for(choice) { @accounts_for(choice) }
  }
}

// Each choice that had been the best by then is still the best, or is among the beaten.
spec fn Search.remembers(self, earlier: Search) -> Bool {
  (earlier.beaten + [earlier.best]).is_prefix_of(@beaten + [@best])
    and earlier.best_total <= @best_total
}

spec fn Search.waits_under(self, ceiling: Int) -> Bool {
  every next in @waiting { next.ceiling <= ceiling }
}

// The highest ceiling that's waiting has risen to no more than this one, if it has risen at all.
spec fn Search.adds_none_above(self, ceiling: Int, earlier: Search) -> Bool {
  every higher: Int {
    if ceiling <= higher and earlier.waits_under(higher) { @waits_under(higher) }
  }
}

// No best choice has been forgotten, and the highest ceiling hasn't risen.
spec fn Search.continues(self, earlier: Search) -> Bool {
  @has_same_task(earlier) and @remembers(earlier) and every ceiling: Int {
    if earlier.waits_under(ceiling) { @waits_under(ceiling) }
  }
}

// Where the search is after some more steps, the first of which has `slow_laps`.
spec fn Search.after(self, steps: Int, slow_laps: Size) -> Search {
  require @is_valid() and @has_lost_nothing()
  decreases steps
  claim result.is_valid() and result.has_lost_nothing() and result.continues(self)

  if steps <= 0 or @waiting.is_empty() { return self }
  if @advanced(slow_laps) returns next { return next.after(steps - 1, later_slow_laps) }
  self
}

proof fn nothing_added(branch: Branch) { claim branch.value([]) == branch.total }

// A choice's included offers are in no ranking.
proof fn only_open_offers_gain(branch: Branch, catalog: Catalog, choice: [Size], other: [Size]) {
  require branch.is_valid(catalog)
  require every offer, is_open in branch.is_open {
    not is_open or choice.has(offer) == other.has(offer)
  }

  claim branch.value(choice) == branch.value(other)
}

proof fn completion_has_its_value(state: Search, branch: Branch, offers: [Size]) {
  spec choice = branch.included + offers

  require state.catalog.is_valid()
    and state.is_branch(branch)
    and branch.can_add(offers, state.catalog)

  claim state.catalog.is_choice(choice) and choice.size <= state.root.room
  claim state.worth(choice) == branch.value(offers)

  pigeonhole_in_range(choice, offer => offer, 0, state.catalog.option_of.size)
  only_open_offers_gain(branch, state.catalog, choice, offers)
}

spec fn added_by(choice: [Size], branch: Branch) -> [Size] {
  choice.filter(offer => branch.is_open.get(offer) == true)
}

proof fn held_is_a_completion(state: Search, branch: Branch, choice: [Size]) {
  spec added = added_by(choice, branch)

  require state.is_branch(branch) and state.is_allowed(choice) and branch.holds(choice)

  claim branch.can_add(added, state.catalog) and state.worth(choice) == branch.value(added)
  claim every offer in choice { branch.is_open.get(offer) != true or added.has(offer) }
  claim are_kept(state.quotas, branch.included + added)

  pigeonhole_in_range(choice, offer => offer, 0, state.catalog.option_of.size)
  pigeonhole(branch.included + added, offer => offer, choice)
  only_open_offers_gain(branch, state.catalog, choice, added)
  order_is_ignored(state.quotas, choice, branch.included + added)
}

proof fn decided_is_considered(state: Search, branch: Branch) {
  require state.is_branch(branch) and (branch.room == 0 or branch.rankings.is_empty())
  claim every choice: List<Size> {
    if state.is_allowed(choice) and branch.holds(choice) {
      state.worth(choice) == branch.total
        and (branch.room > 0 or are_kept(state.quotas, branch.included))
    }
  } by {
    nothing_added(branch)
    held_is_a_completion(state, branch, choice)
  }
}

// A branch with no open offers has no allowed menu, unless its own is one.
proof fn holds_only_its_own(state: Search, branch: Branch) {
  claim every choice: List<Size> {
    if state.is_allowed(choice) and branch.holds(choice) and not branch.is_open.has(true) {
      are_kept(state.quotas, branch.included)
    }
  }
}

// With no customers every menu earns 0, so a negative bound can only mean that there's none.
proof fn bare_bound_covers_branch(state: Search, branch: Branch, bare: Branch, bound: Bound) {
  require state.is_branch(branch) and bound.covers(bare, state.catalog, state.quotas)
  require bare.included == branch.included
    and bare.is_open == branch.is_open
    and bare.room == branch.room
  require bare.total == 0 and bare.rankings.is_empty()
  claim every choice: List<Size> {
    if state.is_allowed(choice) and branch.holds(choice) {
      0 <= bound.total
        and every offer in choice { not branch.is_open[offer] or 0 <= bound.with_offer[offer] }
    }
  } by {
    held_is_a_completion(state, branch, choice)
  }
}

proof fn best_completion_is_best(
  state: Search,
  branch: Branch,
  ranked: RankedOffers,
  best: [Size],
) {
  require state.is_branch(branch) and ranked.is_for(branch, state.catalog) and ranked.slots <= 1
  require every added: List<Size> {
    if branch.can_add(added, state.catalog) and added.size <= 1 {
      branch.value(added) <= branch.value(best)
    }
  }

  claim every choice: List<Size> {
    if state.is_allowed(choice) and branch.holds(choice) {
      state.worth(choice) <= branch.value(best)
    }
  } by {
    held_is_a_completion(state, branch, choice)
    only_ranked_offers_gain(ranked, branch, state.catalog, added_by(choice, branch))
  }
}

proof fn nothing_gains(state: Search, branch: Branch) {
  require state.is_branch(branch)
  require every ranking in branch.rankings {
    every place in ranking { place.gain <= 0 }
  }

  claim every choice: List<Size> {
    if state.is_allowed(choice) and branch.holds(choice) { state.worth(choice) <= branch.total }
  }
}

proof fn bound_covers_branch(state: Search, branch: Branch, bound: Bound) {
  require state.is_branch(branch) and bound.covers(branch, state.catalog, state.quotas)
  claim every choice: List<Size> {
    if state.is_allowed(choice) and branch.holds(choice) {
      state.worth(choice) <= bound.total and every offer in choice {
        not branch.is_open[offer] or state.worth(choice) <= bound.with_offer[offer]
      }
    }
  } by {
    held_is_a_completion(state, branch, choice)
  }
}

proof fn highest_is_ceiling(state: Search, ceiling: Int) {
  require state.is_valid() and state.has_lost_nothing()
  require state.best_total <= ceiling and every next in state.waiting { next.ceiling <= ceiling }
  claim is_ceiling_under(ceiling, state.market, state.house.limit, state.house.rules)

  prove every menu: Menu {
    if state.house.allows(SpecMap.of(menu), state.market) {
      total_of(state.market.customers, SpecMap.of(menu)) <= ceiling
    }
  } by {
    some_choice_is_as_good(state.catalog, state.market, menu)
    prove every choice: List<Size> {
      if state.catalog.is_choice(choice)
          and choice.size <= menu.size
          and (not state.catalog.has_losses or state.catalog.is_menu_of(SpecMap.of(menu), choice)) {
        state.worth(choice) <= ceiling
      }
    } by {
      if state.catalog.has_losses {
        menu_is_allowed_if_choice_is(
          state.quotas,
          state.catalog,
          state.market,
          state.house,
          SpecMap.of(menu),
          choice,
        )
      }

      prove state.is_allowed(choice)
    }
  }
}

proof fn menus_are_allowed(state: Search) {
  require state.is_valid()
  claim every choice: List<Size> {
    every menu: Menu {
      if state.is_allowed(choice) and state.catalog.is_menu_of(SpecMap.of(menu), choice) {
        state.house.allows(SpecMap.of(menu), state.market)
      }
    }
  } by {
    menu_is_allowed_if_choice_is(
      state.quotas,
      state.catalog,
      state.market,
      state.house,
      SpecMap.of(menu),
      choice,
    )
  }
}

proof fn more_steps_continue(state: Search, fewer: Int, more: Int, slow_laps: Size) {
  require state.is_valid() and state.has_lost_nothing() and fewer <= more
  decreases more
  claim state.after(more, slow_laps).continues(state.after(fewer, slow_laps))

  if fewer > 0 and state.advanced(slow_laps) returns next {
    more_steps_continue(next, fewer - 1, more - 1, later_slow_laps)
  }
}

pub proof fn longer_search_has_it_all(
  market: Market,
  house: House,
  first: Menu,
  fewer: Size,
  more: Size,
) {
  spec shorter = search(market, house, first, fewer)
  spec longer = search(market, house, first, more)

  require fewer <= more and can_begin(first, market, house)

  claim longer.ceiling <= shorter.ceiling
  claim longer.is_finished(market) or every menu in shorter.menus() {
    any other in longer.menus() { identical(menu, other) }
  }

  start = Search(market, house, first)
  (early, late) = (start.after(fewer, root_slow_laps), start.after(more, root_slow_laps))
  more_steps_continue(start, fewer, more, root_slow_laps)
  prove identical(shorter, early.found()) and identical(longer, late.found())
  prove if not longer.is_finished(market) {
    every at, menu in shorter.beaten { identical(menu, longer.beaten[at]) }
  }

  prove if not longer.is_finished(market) {
    identical(shorter.menu, longer.beaten.get(early.beaten.size) else longer.menu)
  }
}
