// An allowed menu that's being improved, one change at a time.
import ./effects { Effect, is_true_effect }
import ./house { House }
import ./market { Market, Price, max_total }
import ./overflow { total_fits }
import ./picks { Menu }
import ./rules { changes_to, is_in_order, same_total, total_of }
import ./tally { Tally, extra_changes, one_change_moves_counts, same_counts }
import ./trial { Trial, changed }

// The trial says what a change would gain, and the tally whether it's allowed.
pub type WorkingMenu {
  pub readonly market: read Market,
  pub readonly house: read House,
  pub readonly trial: Trial,
  pub readonly tally: Tally,
}

// The menu is allowed, and nothing that's remembered about it is out of date.
pub spec fn WorkingMenu.is_valid(self) -> Bool {
  @trial.is_valid(@market)
    and @house.allows(SpecMap.of(@trial.menu), @market)
    and @tally.counts(SpecMap.of(@trial.menu), @market, @house)
}

pub spec fn WorkingMenu.total(self) -> Int { total_of(@market.customers, SpecMap.of(@trial.menu)) }

// It's a valid menu for the same task, and earns more than it did, or as much with no more changes.
pub spec fn WorkingMenu.follows(self, earlier: WorkingMenu) -> Bool {
  @is_valid()
    and identical(@market, earlier.market)
    and identical(@house, earlier.house)
    and (@total() > earlier.total()
      or (@total() == earlier.total() and @tally.changes <= earlier.tally.changes))
}

// The change is allowed, and either raises the total, or keeps it and brings the menu closer to
// today's.
pub spec fn is_improvement(effect: Effect, menu: Menu, market: Market, house: House) -> Bool {
  (before, after) = (SpecMap.of(menu), changed(menu, effect.option, effect.change))
  gain = total_of(market.customers, after) - total_of(market.customers, before)
  is_closer = changes_to(after, market, house.rules) < changes_to(before, market, house.rules)
  house.allows(after, market) and (gain > 0 or (gain == 0 and is_closer))
}

pub fn WorkingMenu.new(market: Market, house: House, start: Menu) -> WorkingMenu {
  from market, house

  proved require house.allows(SpecMap.of(start), market)
  claim never panics
  claim result.is_valid() and identical(result.trial.menu, start)
  claim identical(result.market, market) and identical(result.house, house)

  WorkingMenu { market, house, trial: Trial(market, start), tally: Tally(market, house, start) }
}

// The first of the worthwhile changes that gain the most.
pub fn WorkingMenu.best_of(self, effects: [Effect]) -> Effect? {
  proved require @is_valid()
  proved require every effect in effects { is_true_effect(effect, @market, @trial.menu) }
  claim if result is some(best) {
    effects.has(best) and is_improvement(best, @trial.menu, @market, @house)
  }

  claim if result is none {
    every effect in effects { not is_improvement(effect, @trial.menu, @market, @house) }
  }

  var best: Effect? = none
  for effect in effects {
    if best is some(leader) and effect.gain <= leader.gain { continue }
    if @is_worthwhile(effect) { best = effect }
  }

  best
}

// A change that gains nothing is worth making only if it undoes a change from today's menu.
pub fn WorkingMenu.is_worthwhile(self, effect: Effect) -> Bool {
  proved require @is_valid() and is_true_effect(effect, @market, @trial.menu)
  claim never panics
  claim result == is_improvement(effect, @trial.menu, @market, @house)

  menu = @trial.menu
  proof one_change_moves_counts(@market, @house, menu, effect.option, effect.change)
  is_wanted = effect.gain > 0
    or (effect.gain == 0 and extra_changes(@house, menu, effect.option, effect.change) < 0)
  is_wanted and @tally.permits(proof_only(@market), @house, menu, effect.option, effect.change)
}

// Makes a change, and returns the positions of the types that it moves.
pub fn WorkingMenu.make(edit self, effect: Effect) -> ignorable List<Int> {
  spec after = changed(old @trial.menu, effect.option, effect.change)

  proved require @is_valid() and is_true_effect(effect, @market, @trial.menu)
  proved require is_improvement(effect, @trial.menu, @market, @house)
  claim @follows(old self)
  claim @total() > (old self).total() or @tally.changes < old @tally.changes
  claim every at in result { 0 <= at < @market.customers.size }
  claim @total() <= max_total

  @tally.record(proof_only(@market), @house, @trial.menu, effect.option, effect.change)
  moved = @trial.apply(@market, effect.option, effect.change)
  proof same_total(@market.customers, SpecMap.of(@trial.menu), after)
  proof same_counts(@market, @house, SpecMap.of(@trial.menu), after)
  proof total_fits(@market, SpecMap.of(@trial.menu))
  moved
}

pub fn WorkingMenu.put_in_order(edit self) {
  proved require @is_valid()
  claim never panics
  claim @follows(old self) and is_in_order(@trial.menu, @market.options)

  @trial.put_in_order(@market)
  proof same_total(@market.customers, SpecMap.of(@trial.menu), SpecMap.of(old @trial.menu))
  proof same_counts(@market, @house, SpecMap.of(@trial.menu), SpecMap.of(old @trial.menu))
}
