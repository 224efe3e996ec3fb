// Improves a menu by one change at a time. Every menu that the package recommends ends here, so
// what's promised about it doesn't depend on how it was found.
import ./effects { Effect, is_true_effect }
import ./market { Market }
import ./picks { Menu }
import ./report { Report, has_its_effects, is_credited, report_on }
import ./rules { is_all_listed, is_allowed, is_in_order, is_settled, same_total, total_of }
import ./trial { Trial, changed }

// All that's promised about a recommended menu and its report.
pub spec fn is_sound(report: Report, market: Market, limit: Int) -> Bool {
  report.menu.size <= limit
    and is_all_listed(market.options, report.menu)
    and is_in_order(report.menu, market.options)
    and is_credited(report, market)
    and has_its_effects(report, market)
    and is_settled(market, limit, report.menu)
}

// Makes single changes until none is worth making. It ends because each one raises the
// total, or else keeps the total and shortens the menu.
pub fn settle(market: Market, limit: Size, start: Menu) -> Report {
  proved require is_allowed(start, market, limit) and is_in_order(start, market.options)
  claim never panics
  claim terminates
  claim is_sound(result, market, limit)
  claim result.total >= total_of(market.customers, SpecMap.of(start))

  var trial = Trial(market, start)
  var report = report_on(market, trial), bar = Int.max_value()
  loop {
    // Each round starts with a true report on the trial's menu.
    invariant trial.is_valid(market) and identical(trial.menu, report.menu)
    invariant is_credited(report, market) and has_its_effects(report, market)
    invariant is_in_order(report.menu, market.options)
    decreases (Int.max_value() - report.total, report.menu.size)

    best = best_change(report.effects, report.menu.size < limit) else {
      proof is_settled_if_nothing_is_worthwhile(report, market, limit)
      return report
    }

    // The bar never rises again, or each knock-on gain in a large market would get its own round.
    bar = min(bar, best.gain)
    bar -= bar / 8
    improve(edit trial, market, limit, report, best, bar)
    report = report_on(market, trial)
  }
}

// Settles each menu, since the one that earns the most beforehand may not do so afterward. Returns
// the one that then earns the most, or the earliest of those that tie.
pub fn settle_best(market: Market, limit: Size, first: Menu, others: [Menu]) -> Report {
  spec starts = [first] + others

  proved require every start in starts {
    is_allowed(start, market, limit) and is_in_order(start, market.options)
  }

  claim never panics
  claim terminates
  claim is_sound(result, market, limit)
  claim is_highest_settled(result.total, starts, market, limit)

  var best = settle(market, limit, first)
  for done, start in others {
    invariant is_highest_settled(best.total, starts[..done + 1], market, limit)

    report = settle(market, limit, start)
    if report.total > best.total { best = report }
  }

  best
}

// One of these menus settles at this total, and none settles higher.
pub spec fn is_highest_settled(total: Int, starts: [Menu], market: Market, limit: Size) -> Bool {
  require every start in starts {
    is_allowed(start, market, limit) and is_in_order(start, market.options)
  }

  (every start in starts {
    settle(market, limit, start) returns _ and settle(market, limit, start).total <= total
  }) and any start in starts { settle(market, limit, start).total == total }
}

spec fn is_better(menu: Menu, other: Menu, market: Market) -> Bool {
  gain =
    total_of(market.customers, SpecMap.of(menu)) - total_of(market.customers, SpecMap.of(other))
  gain > 0 or (gain == 0 and menu.size < other.size)
}

// Makes the best change, and then each other one that still gains `bar`. A new report for
// every change would take minutes on a menu of a thousand options.
fn improve(edit trial: Trial, market: Market, limit: Size, report: Report, best: Effect, bar: Int) {
  proved require trial.is_valid(market) and identical(trial.menu, report.menu)
  proved require report.menu.size <= limit and has_its_effects(report, market)
  proved require report.effects.has(best) and is_worthwhile(best, report.menu.size < limit)
  claim trial.is_valid(market) and trial.menu.size <= limit
  claim is_better(trial.menu, report.menu, market)
  claim is_in_order(trial.menu, market.options)

  make_change(edit trial, market, limit, best)
  for effect in report.effects {
    invariant trial.is_valid(market) and trial.menu.size <= limit
    invariant is_better(trial.menu, report.menu, market)

    if effect.gain < bar { continue }
    if trial.menu.get(effect.option) != report.menu.get(effect.option) { continue }

    now = Effect { ..effect, gain: trial.gain_of(market, effect.option, effect.change) }
    if now.gain >= bar and is_worthwhile(now, trial.menu.size < limit) {
      make_change(edit trial, market, limit, now)
    }
  }

  spec unordered = trial.menu
  trial.put_in_order(market)
  proof same_total(market.customers, SpecMap.of(trial.menu), SpecMap.of(unordered))
}

fn make_change(edit trial: Trial, market: Market, limit: Size, effect: Effect) {
  spec before = old trial.menu

  proved require trial.is_valid(market) and is_true_effect(effect, market, trial.menu)
  proved require trial.menu.size <= limit and is_worthwhile(effect, trial.menu.size < limit)
  claim trial.is_valid(market) and trial.menu.size <= limit
  claim is_better(trial.menu, before, market)

  trial.apply(market, effect.option, effect.change)
  proof same_total(
    market.customers,
    SpecMap.of(trial.menu),
    changed(before, effect.option, effect.change),
  )
}

fn best_change(effects: [Effect], has_room: Bool) -> Effect? {
  claim if result is some(best) { effects.has(best) and is_worthwhile(best, has_room) }
  claim if result is none {
    every effect in effects { not is_worthwhile(effect, has_room) }
  }

  effects.filter(effect => is_worthwhile(effect, has_room)).max_by(effect => effect.gain)
}

fn is_worthwhile(effect: Effect, has_room: Bool) -> Bool {
  match effect.change {
    :add(_) => has_room and effect.gain > 0
    :reprice(_) => effect.gain > 0
    :drop => effect.gain >= 0
  }
}

proof fn is_settled_if_nothing_is_worthwhile(report: Report, market: Market, limit: Int) {
  require is_all_listed(market.options, report.menu) and has_its_effects(report, market)
  require every effect in report.effects { not is_worthwhile(effect, report.menu.size < limit) }
  claim is_settled(market, limit, report.menu)

  offered = SpecMap.of(report.menu)
  prove every name: Text {
    if report.menu.get(name) is some(price) {
      total_of(market.customers, offered.with_entry(name, price))
        == total_of(market.customers, offered)
    }
  } by {
    if report.menu.get(name) is some(price) {
      same_total(market.customers, offered.with_entry(name, price), offered)
    }
  }
}
