// Improves a menu by one change at a time. Every menu that the package recommends ends here, so
// what's promised about it doesn't depend on how it was found.
import ./effects { Effect, is_true_effect }
import ./house { House, HouseRules }
import ./market { Market, Price }
import ./picks { Menu }
import ./report { Report, has_its_effects, is_credited, report_on }
import ./rules {
  changes_to, is_all_listed, is_in_order, is_no_better, is_settled, is_settled_under, keeps,
  same_total, total_of,
}
import ./tally { Tally, extra_changes, one_change_moves_counts, same_counts }
import ./trial { Trial, changed }

// All that's promised about a recommended menu and its report, when there are no house rules.
pub spec fn is_sound(report: Report, market: Market, limit: Int) -> Bool {
  report.menu.size <= limit
    and is_all_listed(market.options, report.menu)
    and is_in_order(report.menu, market.options)
    and is_credited(report, market)
    and has_its_effects(report, market)
    and is_settled(market, limit, report.menu)
}

// The same, under any house rules.
pub spec fn is_sound_under(report: Report, market: Market, limit: Int, rules: HouseRules) -> Bool {
  keeps(SpecMap.of(report.menu), market, limit, rules)
    and is_in_order(report.menu, market.options)
    and is_credited(report, market)
    and has_its_effects(report, market)
    and is_settled_under(SpecMap.of(report.menu), market, limit, rules)
}

// A menu that settling can start from.
pub spec fn is_start(menu: Menu, market: Market, house: House) -> Bool {
  house.allows(SpecMap.of(menu), market) and is_in_order(menu, market.options)
}

// Makes single changes until none is allowed and worth making. It ends because each one raises the
// total, or else keeps the total and brings the menu closer to today's.
pub fn settle(market: Market, house: House, start: Menu) -> Report {
  proved require is_start(start, market, house)
  claim never panics
  claim terminates
  claim is_sound_under(result, market, house.limit, house.rules)
  claim result.total >= total_of(market.customers, SpecMap.of(start))

  var trial = Trial(market, start), tally = Tally(market, house, start)
  var report = report_on(market, trial), bar = Int.max_value()
  loop {
    // Each round starts with a true report on the trial's menu.
    invariant is_ready(trial, tally, market, house) and identical(trial.menu, report.menu)
    invariant is_credited(report, market) and has_its_effects(report, market)
    invariant is_in_order(report.menu, market.options)
    decreases (Int.max_value() - report.total, tally.changes)

    best = best_change(report, tally, proof_only(market), house) else {
      proof is_settled_if_nothing_is_worthwhile(report, market, house)
      return report
    }

    // The bar never rises again, or each knock-on gain in a large market would get its own round.
    bar = min(bar, best.gain)
    bar -= bar / 8
    improve(edit trial, edit tally, market, house, report, best, bar)
    report = report_on(market, trial)
  }
}

// Settles each menu, since the one that earns the most beforehand may not do so afterward. Returns
// the one that then earns the most, or the earliest of those that tie.
pub fn settle_best(market: Market, house: House, first: Menu, others: [Menu]) -> Report {
  spec starts = [first] + others

  proved require every start in starts { is_start(start, market, house) }

  claim never panics
  claim terminates
  claim is_sound_under(result, market, house.limit, house.rules)
  claim is_highest_settled(result.total, starts, market, house)

  var best = settle(market, house, first)
  for done, start in others {
    invariant is_highest_settled(best.total, starts[..done + 1], market, house)

    report = settle(market, house, start)
    if report.total > best.total { best = report }
  }

  best
}

// One of these menus settles at this total, and none settles higher.
pub spec fn is_highest_settled(total: Int, starts: [Menu], market: Market, house: House) -> Bool {
  require every start in starts { is_start(start, market, house) }

  (every start in starts {
    settle(market, house, start) returns _ and settle(market, house, start).total <= total
  }) and any start in starts { settle(market, house, start).total == total }
}

// The trial's menu is allowed, and nothing that's remembered about it is out of date.
spec fn is_ready(trial: Trial, tally: Tally, market: Market, house: House) -> Bool {
  trial.is_valid(market)
    and house.allows(SpecMap.of(trial.menu), market)
    and tally.counts(SpecMap.of(trial.menu), market, house)
}

spec fn is_better(menu: SpecMap<Text, Price>, other: Menu, market: Market, house: House) -> Bool {
  gain = total_of(market.customers, menu) - total_of(market.customers, SpecMap.of(other))
  gain > 0
    or (gain == 0
      and changes_to(menu, market, house.rules)
        < changes_to(SpecMap.of(other), market, house.rules))
}

spec fn is_improvement(effect: Effect, menu: Menu, market: Market, house: House) -> Bool {
  next = changed(menu, effect.option, effect.change)
  house.allows(next, market) and is_better(next, menu, market, house)
}

// Makes the best change, and then each other one that still gains `bar`. A new report for
// every change would take minutes on a menu of a thousand options.
fn improve(
  edit trial: Trial,
  edit tally: Tally,
  market: Market,
  house: House,
  report: Report,
  best: Effect,
  bar: Int,
) {
  proved require is_ready(trial, tally, market, house) and identical(trial.menu, report.menu)
  proved require has_its_effects(report, market)
  proved require report.effects.has(best) and is_improvement(best, report.menu, market, house)
  claim is_ready(trial, tally, market, house)
  claim is_better(SpecMap.of(trial.menu), report.menu, market, house)
  claim is_in_order(trial.menu, market.options)

  make_change(edit trial, edit tally, market, house, best)
  for effect in report.effects {
    invariant is_ready(trial, tally, market, house)
    invariant is_better(SpecMap.of(trial.menu), report.menu, market, house)

    if effect.gain < bar { continue }
    if trial.menu.get(effect.option) != report.menu.get(effect.option) { continue }

    now = Effect { ..effect, gain: trial.gain_of(market, effect.option, effect.change) }
    if now.gain >= bar and is_worthwhile(now, trial.menu, tally, proof_only(market), house) {
      make_change(edit trial, edit tally, market, house, now)
    }
  }

  spec unordered = trial.menu
  trial.put_in_order(market)
  proof same_total(market.customers, SpecMap.of(trial.menu), SpecMap.of(unordered))
  proof same_counts(market, house, SpecMap.of(trial.menu), SpecMap.of(unordered))
}

fn make_change(edit trial: Trial, edit tally: Tally, market: Market, house: House, effect: Effect) {
  spec before = old trial.menu
  spec after = changed(before, effect.option, effect.change)

  proved require is_ready(trial, tally, market, house)
    and is_true_effect(effect, market, trial.menu)
  proved require is_improvement(effect, trial.menu, market, house)
  claim is_ready(trial, tally, market, house)
  claim is_better(SpecMap.of(trial.menu), before, market, house)

  tally.record(proof_only(market), house, trial.menu, effect.option, effect.change)
  trial.apply(market, effect.option, effect.change)
  proof same_total(market.customers, SpecMap.of(trial.menu), after)
  proof same_counts(market, house, SpecMap.of(trial.menu), after)
}

fn best_change(report: Report, tally: Tally, market: ProofOnly<Market>, house: House) -> Effect? {
  proved require house.allows(SpecMap.of(report.menu), market)
    and tally.counts(SpecMap.of(report.menu), market, house)
  proved require every effect in report.effects { is_true_effect(effect, market, report.menu) }
  claim if result is some(best) {
    report.effects.has(best) and is_improvement(best, report.menu, market, house)
  }

  claim if result is none {
    every effect in report.effects { not is_improvement(effect, report.menu, market, house) }
  }

  var best: Effect? = none
  for effect in report.effects {
    if best is some(leader) and effect.gain <= leader.gain { continue }
    if is_worthwhile(effect, report.menu, tally, market, house) { best = effect }
  }

  best
}

// A change that gains nothing is worth making only if it undoes a change from today's menu.
fn is_worthwhile(
  effect: Effect,
  menu: Menu,
  tally: Tally,
  market: ProofOnly<Market>,
  house: House,
) -> Bool {
  proved require house.allows(SpecMap.of(menu), market)
    and tally.counts(SpecMap.of(menu), market, house)
  proved require is_true_effect(effect, market, menu)
  claim never panics
  claim result == is_improvement(effect, menu, market, house)

  proof one_change_moves_counts(market, house, menu, effect.option, effect.change)
  is_wanted = effect.gain > 0
    or (effect.gain == 0 and extra_changes(house, menu, effect.option, effect.change) < 0)
  is_wanted and tally.permits(market, house, menu, effect.option, effect.change)
}

proof fn is_settled_if_nothing_is_worthwhile(report: Report, market: Market, house: House) {
  require is_all_listed(market.options, report.menu) and has_its_effects(report, market)
  require every effect in report.effects { not is_improvement(effect, report.menu, market, house) }
  claim is_settled_under(SpecMap.of(report.menu), market, house.limit, house.rules)

  offered = SpecMap.of(report.menu)
  prove every option in market.options {
    is_no_better(
      offered.without(option.name),
      offered,
      option.name,
      market,
      house.limit,
      house.rules,
    )
  } by {
    one_change_moves_counts(market, house, report.menu, option.name, :drop)
  }

  prove every option in market.options {
    every price in option.prices {
      is_no_better(
        offered.with_entry(option.name, price),
        offered,
        option.name,
        market,
        house.limit,
        house.rules,
      )
    }
  } by {
    one_change_moves_counts(market, house, report.menu, option.name, :add(price))
    if report.menu.get(option.name) == price {
      same_total(market.customers, offered.with_entry(option.name, price), offered)
    }
  }
}

// With no rules, every option on the menu is a change, and only the limit forbids one.
pub proof fn is_sound_without_rules(report: Report, market: Market, limit: Int) {
  require is_sound_under(report, market, limit, HouseRules {})
  claim is_sound(report, market, limit)
}
