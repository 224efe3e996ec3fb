// Improves a menu by one change at a time. Every menu that the package recommends ends here, so
// what's promised about it doesn't depend on how it was found.
import ./house { House }
import ./market { Market }
import ./pace { Pace }
import ./picks { Menu }
import ./promises { is_sound_under }
import ./report { Report, has_its_effects, is_credited, report_on }
import ./rounds { chase, sweep }
import ./rules {
  has_listed_prices, is_in_order, is_no_better, is_settled_under, same_total, total_of,
}
import ./tally { one_change_moves_counts }
import ./working_menu { WorkingMenu, is_improvement }

// A menu that settling can start from.
pub spec fn is_start(menu: Menu, market: Market, house: House) -> Bool {
  house.allows(SpecMap.of(menu), market) and is_in_order(menu, market.options)
}

// Makes single changes until none is allowed and worth making. It ends because each one raises the
// total, or else keeps the total and brings the menu closer to today's.
pub fn settle(market: Market, house: House, start: Menu) -> Report {
  proved require is_start(start, market, house)
  claim never panics
  claim terminates
  claim is_sound_under(result, market, house.limit, house.rules)
  claim result.total >= total_of(market.customers, SpecMap.of(start))

  var working = WorkingMenu(market, house, start), pace = Pace()
  var report = report_on(market, working.trial)
  loop {
    // Each round starts with a true report on the working menu.
    invariant working.is_valid() and identical(working.trial.menu, report.menu)
    invariant is_credited(report, market) and has_its_effects(report, market)
    decreases (Int.max_value() - report.total, working.tally.changes)

    best = working.best_of(report.effects) else {
      proof is_settled_if_nothing_is_worthwhile(report, market, house)
      return report
    }

    moved = working.make(best)
    match pace.start_round(best.gain, report.total) {
      :sweep => sweep(edit working, report, pace.bar)
      :chase => chase(edit working, report, pace.bar, moved)
    }

    working.put_in_order()
    report = report_on(market, working.trial)
  }
}

// Settles each menu, since the one that earns the most beforehand may not do so afterward. Returns
// the one that then earns the most, or the earliest of those that tie.
pub fn settle_best(market: Market, house: House, first: Menu, others: [Menu]) -> Report {
  spec starts = [first] + others

  proved require every start in starts { is_start(start, market, house) }

  claim never panics
  claim terminates
  claim is_sound_under(result, market, house.limit, house.rules)
  claim is_highest_settled(result.total, starts, market, house)

  var best = settle(market, house, first)
  for done, start in others {
    invariant is_highest_settled(best.total, starts[..done + 1], market, house)

    report = settle(market, house, start)
    if report.total > best.total { best = report }
  }

  best
}

// One of these menus settles at this total, and none settles higher.
pub spec fn is_highest_settled(total: Int, starts: [Menu], market: Market, house: House) -> Bool {
  require every start in starts { is_start(start, market, house) }

  (every start in starts {
    settle(market, house, start) returns _ and settle(market, house, start).total <= total
  }) and any start in starts { settle(market, house, start).total == total }
}

proof fn is_settled_if_nothing_is_worthwhile(report: Report, market: Market, house: House) {
  require has_listed_prices(SpecMap.of(report.menu), market) and has_its_effects(report, market)
  require every effect in report.effects { not is_improvement(effect, report.menu, market, house) }
  claim is_settled_under(SpecMap.of(report.menu), market, house.limit, house.rules)

  offered = SpecMap.of(report.menu)
  prove every option in market.options {
    is_no_better(
      offered.without(option.name),
      offered,
      option.name,
      market,
      house.limit,
      house.rules,
    )
  } by {
    one_change_moves_counts(market, house, report.menu, option.name, :drop)
  }

  prove every option in market.options {
    every price in option.prices {
      is_no_better(
        offered.with_entry(option.name, price),
        offered,
        option.name,
        market,
        house.limit,
        house.rules,
      )
    }
  } by {
    one_change_moves_counts(market, house, report.menu, option.name, :add(price))
    if report.menu.get(option.name) == price {
      same_total(market.customers, offered.with_entry(option.name, price), offered)
    }
  }
}
