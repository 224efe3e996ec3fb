// Improves a menu by one change at a time. Every menu that the package recommends ends here, so
// what's promised about it doesn't depend on how it was found.
import ./effects { Effect, changed, gain_of, is_true_effect }
import ./market { Market }
import ./picks { Menu }
import ./rankers { rankers_by_option }
import ./report { Report, has_its_effects, is_credited, report_on }
import ./rules { is_all_listed, is_allowed, is_in_order, is_settled, same_total, total_of }

// All that's promised about a recommended menu and its report.
pub spec fn is_sound(report: Report, market: Market, limit: Int) -> Bool {
  report.menu.size <= limit
    and is_all_listed(market.options, report.menu)
    and is_credited(report, market)
    and has_its_effects(report, market)
    and is_settled(market, limit, report.menu)
}

// Makes single changes until none is worth making. It ends because each one raises the
// total, or else keeps the total and shortens the menu.
pub fn settle(market: Market, limit: Size, start: Menu) -> Report {
  proved require is_allowed(start, market, limit)
  claim never panics
  claim terminates
  claim is_sound(result, market, limit)
  claim result.total >= total_of(market.customers, SpecMap.of(start))
  claim keeps_order_or_gains(result.menu, start, market)

  var report = report_on(market, start)
  loop {
    invariant is_credited(report, market) and has_its_effects(report, market)
    invariant keeps_order_or_gains(report.menu, start, market)
    decreases (Int.max_value() - report.total, report.menu.size)

    best = best_change(report.effects, report.menu.size < limit) else {
      proof is_settled_if_nothing_is_worthwhile(report, market, limit)
      return report
    }

    report = report_on(market, improved(market, limit, report, best))
  }
}

spec fn is_better(menu: Menu, other: Menu, market: Market) -> Bool {
  gain =
    total_of(market.customers, SpecMap.of(menu)) - total_of(market.customers, SpecMap.of(other))
  gain > 0 or (gain == 0 and menu.size < other.size)
}

// Only a change that raises the total can put a menu out of order, so none can if it's the best.
pub spec fn keeps_order_or_gains(menu: Menu, earlier: Menu, market: Market) -> Bool {
  total_of(market.customers, SpecMap.of(menu)) > total_of(market.customers, SpecMap.of(earlier))
    or not is_in_order(earlier, market.options)
    or is_in_order(menu, market.options)
}

// Makes the best change, and then each other one that's still nearly as good. A new report for
// every change would take minutes on a menu of a thousand options.
fn improved(market: Market, limit: Size, report: Report, best: Effect) -> Menu {
  proved require is_allowed(report.menu, market, limit) and has_its_effects(report, market)
  proved require report.effects.has(best) and is_worthwhile(best, report.menu.size < limit)
  claim is_allowed(result, market, limit) and is_better(result, report.menu, market)
  claim keeps_order_or_gains(result, report.menu, market)

  nearly_best = best.gain - best.gain / 8
  by_option = rankers_by_option(market.customers)
  var menu = with_effect(market, limit, report.menu, best)
  for effect in report.effects {
    invariant is_allowed(menu, market, limit) and is_better(menu, report.menu, market)
    invariant keeps_order_or_gains(menu, report.menu, market)

    is_untouched = menu.get(effect.option) == report.menu.get(effect.option)
    if effect.gain < nearly_best or not is_untouched { continue }

    rankers = by_option.get(effect.option) else []
    now = Effect { ..effect, gain: gain_of(market, rankers, menu, effect.option, effect.change) }

    if now.gain >= nearly_best and is_worthwhile(now, menu.size < limit) {
      menu = with_effect(market, limit, menu, now)
    }
  }

  menu
}

fn with_effect(market: Market, limit: Size, menu: Menu, effect: Effect) -> Menu {
  proved require is_allowed(menu, market, limit) and is_true_effect(effect, market, menu)
  proved require is_worthwhile(effect, menu.size < limit)
  claim is_allowed(result, market, limit) and is_better(result, menu, market)
  claim keeps_order_or_gains(result, menu, market)

  next = with_change(menu, effect)
  proof same_total(market.customers, SpecMap.of(next), changed(menu, effect.option, effect.change))
  next
}

fn best_change(effects: [Effect], has_room: Bool) -> Effect? {
  claim if result is some(best) { effects.has(best) and is_worthwhile(best, has_room) }
  claim if result is none {
    every effect in effects { not is_worthwhile(effect, has_room) }
  }

  effects.filter(effect => is_worthwhile(effect, has_room)).max_by(effect => effect.gain)
}

fn is_worthwhile(effect: Effect, has_room: Bool) -> Bool {
  match effect.change {
    :add(_) => has_room and effect.gain > 0
    :reprice(_) => effect.gain > 0
    :drop => effect.gain >= 0
  }
}

fn with_change(menu: Menu, effect: Effect) -> Menu {
  claim SpecMap.of(result) == changed(menu, effect.option, effect.change)
  claim result.size == changed(menu, effect.option, effect.change).size()
  claim if effect.change is :drop {
    result.entry_list() == menu.entry_list().filter(entry => entry.key != effect.option)
  }

  var next = copy menu
  match effect.change {
    :add(price) | :reprice(price) => next[effect.option] = price
    :drop => next.retain((option, _) => option != effect.option)
  }

  next
}

proof fn is_settled_if_nothing_is_worthwhile(report: Report, market: Market, limit: Int) {
  require is_all_listed(market.options, report.menu) and has_its_effects(report, market)
  require every effect in report.effects { not is_worthwhile(effect, report.menu.size < limit) }
  claim is_settled(market, limit, report.menu)

  offered = SpecMap.of(report.menu)
  prove every name: Text {
    if report.menu.get(name) is some(price) {
      total_of(market.customers, offered.with_entry(name, price))
        == total_of(market.customers, offered)
    }
  } by {
    if report.menu.get(name) is some(price) {
      same_total(market.customers, offered.with_entry(name, price), offered)
    }
  }
}
