// Finds the best allowed menu by branch and bound. Each branch is split on whether it includes one
// offer, and is abandoned once its customer types can't bring in more than the best menu so far.
part proofs/search

import ./bound { Bound, bound_of }
import ./branch { Branch, Packed, is_scope, is_within, tolls_change_no_value, value_is_in_range }
import ./by_hand { improve_by_hand }
import ./catalog { Catalog, has_its_worth, some_choice_is_as_good }
import ./house { House }
import ./market { Market }
import ./picks { Menu }
import ./pivot { pivot_of }
import ./quotas {
  Quota, are_in_catalog, are_kept, keeps_quotas, menu_is_allowed_if_choice_is, order_is_ignored,
  quotas_of, stand_for,
}
import ./ranked { RankedOffers, only_ranked_offers_gain }
import ./rules { has_no_mistake, is_ceiling_under, is_in_order, total_of }
import ./seller { Seller }
import ./tolls { Quote, is_worth_tuning, quote_for, tune_tolls }

// A branch inherits its parent's tolls, so only the root needs patient tuning.
const root_slow_laps = 10
const later_slow_laps = 1

// The waiting branches may keep this many times the root's places between them, or on a small
// market about 20 MB of them.
const roots_kept = 3.0
const least_places_kept = 500_000.0

// A branch that's still to be visited. None of its menus has a total above the ceiling. `places` is
// how many its rankings had when it was postponed.
type Waiting { stored: Stored, ceiling: Int, places: F64 }
type Stored = whole(Branch) | packed(Packed)

// The last branch in `waiting` is next. There may be one for each option on a menu, so only the
// last `kept_whole` keep their copies of the rankings, and fewer if they'd have over `places_kept`.
// The others are seldom reached.
// `beaten` has each choice that was the best before this one was, oldest first.
type Search {
  market: ProofOnly<Market>,
  house: ProofOnly<House>,
  catalog: Catalog,
  quotas: List<Quota>,
  root: Branch,
  waiting: List<Waiting>,
  kept_whole: Size = 16,
  places_kept: F64,
  best: List<Size>,
  best_total: Int,
  beaten: List<List<Size>> = [],
}

// The best menu that was seen, with its offers in the market's order. No allowed menu has a total
// above the ceiling, which is this menu's own total if the search finished. If it didn't, `beaten`
// has each menu that was once the best, since one of those may earn more than this one once it's
// settled.
pub data Found { menu: Menu, ceiling: Int, beaten: List<Menu> }

pub spec fn Found.menus(self) -> [Menu] { [@menu] + @beaten }

pub spec fn Found.is_allowed(self, market: Market, house: House) -> Bool {
  every menu in @menus() {
    house.allows(SpecMap.of(menu), market) and is_in_order(menu, market.options)
  }
}

pub spec fn Found.is_finished(self, market: Market) -> Bool {
  @ceiling == total_of(market.customers, SpecMap.of(@menu))
}

// The search can begin with this menu as its best. With no rules, it begins with the empty one.
pub spec fn can_begin(start: Menu, market: Market, house: House) -> Bool {
  has_no_mistake(house.rules, market.options)
    and house.allows(SpecMap.of(start), market)
    and (house.has_rules() or start.is_empty())
}

pub fn search(market: Market, house: House, start: Menu, max_branches: Size?) -> Found {
  proved require can_begin(start, market, house)
  claim never panics
  claim result.is_allowed(market, house)
    and is_ceiling_under(result.ceiling, market, house.limit, house.rules)
  claim total_of(market.customers, SpecMap.of(result.menu))
    >= total_of(market.customers, SpecMap.of(start))
  claim if max_branches is some(most) { Search.visit.calls.size <= most }
  claim if max_branches is none { result.is_finished(market) }
  claim result.is_finished(market) or Search.visit.calls.size == max_branches

  var state = Search(market, house, start)
  state.run(max_branches)
  state.found()
}

fn Search.new(market: Market, house: House, start: Menu) -> Search {
  proved require can_begin(start, market, house)
  claim never panics
  claim result.is_valid() and result.has_lost_nothing()
  claim identical(result.market, market) and identical(result.house, house)
  claim result.best_total >= total_of(market.customers, SpecMap.of(start))

  catalog = Catalog(market, has_losses: house.has_rules())
  quotas = quotas_of(market, house, catalog)
  root = Branch.root(market, catalog, house.limit)
  best = catalog.choice_of(start, proof_only(market))
  proof {
    menu_is_allowed_if_choice_is(quotas, catalog, market, house, SpecMap.of(start), best)
    has_its_worth(catalog, market, SpecMap.of(start), best)
  }

  var state = Search {
    market: proof_only(market),
    house: proof_only(house),
    best_total: root.total_with(best),
    places_kept: max(roots_kept * root.place_count(), least_places_kept),
    catalog,
    quotas,
    root,
    waiting: [],
    best,
  }

  if house.has_rules() {
    _ = state.consider(root, improve_by_hand(root, state.catalog, house, state.quotas, state.best))
  }

  ceiling = if house.limit == 0 { 0 } else { root.plain_bound() }

  // Nothing is lost at the start, since every allowed choice waits in the root, under its ceiling.
  prove every choice: List<Size> {
    if state.is_allowed(choice) { root.holds(choice) and state.worth(choice) <= ceiling }
  }

  state.postpone(root, ceiling)
  state
}

fn Search.run(edit self, max_branches: Size?) {
  proved require @is_valid() and @has_lost_nothing()
  claim never panics
  claim @is_valid() and @has_lost_nothing() and @has_same_task(old self)
  claim @best_total >= old @best_total
  claim if max_branches is some(most) { Search.visit.calls.size <= most }
  claim @waiting.is_empty() or Search.visit.calls.size == max_branches
  claim if max_branches is some(most) { identical(self, (old self).after(most, root_slow_laps)) }

  var left = max_branches, slow_laps: Size = root_slow_laps
  while left != 0 and not @waiting.is_empty() {
    // Every menu is either no better than the best so far, or in a branch that's still waiting.
    invariant @is_valid() and @has_lost_nothing() and @has_same_task(old self)
    invariant match max_branches {
      some(most) => left is some(rest)
        and Search.visit.calls.size <= most - rest
        and (@waiting.is_empty() or Search.visit.calls.size == most - rest)
        and identical(@after(rest, slow_laps), (old self).after(most, root_slow_laps))
      none => left is none
    }

    self = @advanced(slow_laps)
    slow_laps = later_slow_laps
    if edit left is some(branches) { branches -= 1 }
  }
}

// Visits the next branch that could beat the best so far, if there is one. It isn't told the
// budget, so a longer search starts by doing just what a shorter one does.
fn Search.advanced(take self, slow_laps: Size) -> Search {
  proved require @is_valid() and @has_lost_nothing()
  claim never panics
  claim result.is_valid() and result.has_lost_nothing() and result.continues(old self)
  claim Search.visit.calls.size <= 1
  claim result.waiting.is_empty() or Search.visit.calls.size == 1

  while @waiting.pop() is some(next) {
    if next.ceiling <= @best_total { continue }
    @visit(next, slow_laps)
    break
  }

  self
}

fn Search.visit(edit self, take next: Waiting, slow_laps: Size) {
  proved require @is_valid() and @is_stored(next.stored)
  claim never panics
  claim @is_valid() and @keeps_all_of(old self) and @adds_none_above(next.ceiling, old self)
  claim every choice: List<Size> {
    if @is_allowed(choice) and next.covers(choice, @worth(choice)) { @accounts_for(choice) }
  }

  ceiling = next.ceiling
  var branch = @restored(next.stored)
  is_matched = @consider(branch, [])
  proof nothing_added(branch)
  if branch.room == 0 or (is_matched and branch.rankings.is_empty()) {
    proof decided_is_considered(self, branch)
    return
  }

  if not @narrow(edit branch) { return }
  ranked = RankedOffers(branch, @catalog)
  if ranked.slots <= 1 {
    last = branch.best_addition(@catalog)
    proof best_completion_is_best(self, branch, ranked, last)
    if @consider(branch, last) { return }
  }

  seller = Seller.of_ranked(branch, ranked, @catalog, @quotas)
  if is_worth_tuning(branch, ranked) {
    spec untuned = branch
    proof value_is_in_range(@root, @best)
    proposed = tune_tolls(edit branch, ranked, @catalog, seller, @best_total, slow_laps)
    proof tolls_change_no_value(branch, untuned, @catalog)
    _ = @consider(branch, proposed)
  }

  quote = quote_for(branch, @catalog, seller)
  @split(branch, quote, ceiling)
}

fn Search.restored(self, take stored: Stored) -> Branch {
  proved require @is_valid() and @is_stored(stored)
  claim never panics
  claim @is_branch(result)
  claim every choice: List<Size> { result.holds(choice) == stored.holds(choice) }

  match take stored {
    :whole(whole) => whole
    :packed(packed) => packed.unpack(@root, @catalog)
  }
}

// Excludes the offers that the quotas leave no way to add. Returns false if they leave no menu at
// all.
//
// It bounds a *bare* copy of the branch, which has no customers. Every menu of that earns 0, so a
// negative bound can only mean that there's no such menu that keeps the quotas. The seller's strict
// fees bring that out.
fn Search.narrow(self, edit branch: Branch) -> Bool {
  proved require @is_valid() and @is_branch(branch) and branch.room > 0
  claim never panics
  claim @is_branch(branch) and branch.included == old branch.included
  claim branch.total == old branch.total and branch.room == old branch.room
  claim every choice: List<Size> {
    if @is_allowed(choice) and (old branch).holds(choice) { result and branch.holds(choice) }
  }

  if @quotas.is_empty() { return true }
  bare = Branch {
    included: branch.included,
    is_open: branch.is_open,
    total: 0,
    room: branch.room,
    rankings: [],
  }

  // Any open offer may be ruled out, ranked or not, so this seller is given them all.
  fees = Seller.of_open(bare, @catalog, @quotas).strict_fees(@catalog)
  bound = bound_of(bare, @catalog, @quotas, fees)
  proof bare_bound_covers_branch(self, branch, bare, bound)
  if bound.total < 0 { return false }
  branch.exclude(proof_only(@catalog), offer => bound.with_offer[offer] < 0)
  true
}

// Postpones the parts of a branch that have and lack one offer, unless neither could be the best.
fn Search.split(edit self, take branch: Branch, quote: Quote, ceiling: Int) {
  proved require @is_valid()
    and @is_branch(branch)
    and branch.room > 0
    and quote.is_among(@catalog.offers.size)
    and quote.selection.fees.size == @quotas.size
    and (branch.total <= @best_total or not are_kept(@quotas, branch.included))
  claim never panics
  claim @is_valid() and @keeps_all_of(old self) and @adds_none_above(ceiling, old self)
  claim every choice: List<Size> {
    if @is_allowed(choice) and branch.holds(choice) and @worth(choice) <= ceiling {
      @accounts_for(choice)
    }
  }

  bound = bound_of(branch, @catalog, @quotas, quote.selection.fees)
  proof bound_covers_branch(self, branch, bound)
  if bound.total <= @best_total { return }
  branch.exclude(proof_only(@catalog), offer => bound.with_offer[offer] <= @best_total)
  if @is_spent(branch) { return }

  proof holds_only_its_own(self, branch)
  offer = pivot_of(branch, @catalog, @quotas, quote) else return
  with_offer = branch.including(offer, @catalog)
  branch.exclude(proof_only(@catalog), other => other == offer)

  @postpone(branch, Int(min(bound.total, ceiling)))
  @postpone(with_offer, Int(min(bound.with_offer[offer], ceiling)))
}

// Whether no type can gain from an open offer, and the branch's own menu doesn't beat the best so
// far. If that menu does beat it, it must be against the rules, and more offers may mend that.
fn Search.is_spent(self, branch: Branch) -> Bool {
  proved require @is_valid() and @is_branch(branch)
  claim never panics
  claim if result {
    every choice: List<Size> {
      if @is_allowed(choice) and branch.holds(choice) { @worth(choice) <= @best_total }
    }
  }

  can_gain = branch.rankings.any(ranking => ranking.any(place => place.gain > 0))
  proof if not can_gain { nothing_gains(self, branch) }
  not can_gain and branch.total <= @best_total
}

fn Search.postpone(edit self, take branch: Branch, ceiling: Int) {
  proved require @is_valid() and @is_branch(branch)
  claim never panics
  claim @is_valid() and @keeps_all_of(old self) and @adds_none_above(ceiling, old self)
  claim every choice: List<Size> {
    if branch.holds(choice) and @worth(choice) <= ceiling { @accounts_for(choice) }
  }

  @waiting.push(Waiting { places: branch.place_count(), stored: :whole(branch), ceiling })
  var places = 0.0
  for at in reverse max(@waiting.size - 1 - @kept_whole, 0)..@waiting.size {
    edit older = @waiting[at]
    places += older.places
    is_kept = at >= @waiting.size - @kept_whole and places <= @places_kept
    if not is_kept and older.stored is :whole(whole) { older.stored = :packed(whole.pack()) }
  }
}

fn Search.found(self) -> Found {
  proved require @is_valid() and @has_lost_nothing()
  claim never panics
  claim result.is_allowed(@market, @house)
    and is_ceiling_under(result.ceiling, @market, @house.limit, @house.rules)
  claim @waits_under(result.ceiling)
  claim result.is_finished(@market) or any next in @waiting { next.ceiling == result.ceiling }
  claim identical(result.menu, @catalog.menu_of(@best, @market))
  claim total_of(@market.customers, SpecMap.of(result.menu)) == @best_total
  claim result.beaten.size == if result.is_finished(@market) { 0 } else { @beaten.size }
  claim every at, menu in result.beaten { identical(menu, @catalog.menu_of(@beaten[at], @market)) }

  var ceiling = @best_total
  for next in @waiting { ceiling = max(ceiling, next.ceiling) }
  proof highest_is_ceiling(self, ceiling)
  proof menus_are_allowed(self)
  var found = Found { menu: @catalog.menu_of(@best, @market), ceiling, beaten: [] }
  if ceiling > @best_total {
    found.beaten = @beaten.map(choice => @catalog.menu_of(choice, @market))
  }

  found
}

// Keeps the menu that adds these open offers to a branch's own, if it's allowed and the best so
// far. Returns whether the best so far then earns at least as much.
fn Search.consider(edit self, branch: Branch, offers: [Size]) -> Bool {
  proved require @is_valid() and @is_branch(branch) and branch.can_add(offers, @catalog)
  claim never panics
  claim @is_valid() and @keeps_all_of(old self) and @best_total >= old @best_total
  claim result == (@best_total >= branch.value(offers))
  claim result or not are_kept(@quotas, branch.included + offers)

  total = branch.total_with(offers)
  proof completion_has_its_value(self, branch, offers)
  if total <= @best_total { return true }

  choice = branch.included + offers
  if not keeps_quotas(@quotas, choice) { return false }
  @beaten.push(@best)
  (@best, @best_total) = (choice, total)
  true
}
