// Improves a menu by one change at a time. Every menu that the package recommends ends here, so
// what's promised about it doesn't depend on how it was found.
import ./effects { Effect, effect_of, is_true_effect }
import ./house { House }
import ./market { Market, Price, max_total, positions_by_name }
import ./overflow { stakes_fit }
import ./pace { Pace }
import ./picks { Menu }
import ./promises { is_sound_under }
import ./report { Report, has_its_effects, is_credited, report_on }
import ./rules {
  changes_to, is_all_listed, is_in_order, is_no_better, is_settled_under, same_total, total_of,
}
import ./tally { Tally, extra_changes, one_change_moves_counts, same_counts }
import ./trial { Trial, changed }

// A chase looks this many places above a type's pick. It gives up on an option after `max_misses`
// looks in vain, which keeps the cost of all such looks to that of as many reports.
const chase_reach = 8
const max_misses = 16

// A menu that settling can start from.
pub spec fn is_start(menu: Menu, market: Market, house: House) -> Bool {
  house.allows(SpecMap.of(menu), market) and is_in_order(menu, market.options)
}

// Makes single changes until none is allowed and worth making. It ends because each one raises the
// total, or else keeps the total and brings the menu closer to today's.
pub fn settle(market: Market, house: House, start: Menu) -> Report {
  proved require is_start(start, market, house)
  claim never panics
  claim terminates
  claim is_sound_under(result, market, house.limit, house.rules)
  claim result.total >= total_of(market.customers, SpecMap.of(start))

  var trial = Trial(market, start), tally = Tally(market, house, start)
  var report = report_on(market, trial), pace = Pace()
  loop {
    // Each round starts with a true report on the trial's menu.
    invariant is_ready(trial, tally, market, house) and identical(trial.menu, report.menu)
    invariant is_credited(report, market) and has_its_effects(report, market)
    invariant is_in_order(report.menu, market.options)
    decreases (Int.max_value() - report.total, tally.changes)

    best = best_change(report.effects, report.menu, tally, proof_only(market), house) else {
      proof is_settled_if_nothing_is_worthwhile(report, market, house)
      return report
    }

    match pace.start_round(best.gain, report.total) {
      :sweep => improve(edit trial, edit tally, market, house, report, best, pace.bar)
      :chase => chase(edit trial, edit tally, market, house, report, best, pace.bar)
    }

    spec unordered = trial.menu
    trial.put_in_order(market)
    proof same_total(market.customers, SpecMap.of(trial.menu), SpecMap.of(unordered))
    proof same_counts(market, house, SpecMap.of(trial.menu), SpecMap.of(unordered))
    report = report_on(market, trial)
  }
}

// Settles each menu, since the one that earns the most beforehand may not do so afterward. Returns
// the one that then earns the most, or the earliest of those that tie.
pub fn settle_best(market: Market, house: House, first: Menu, others: [Menu]) -> Report {
  spec starts = [first] + others

  proved require every start in starts { is_start(start, market, house) }

  claim never panics
  claim terminates
  claim is_sound_under(result, market, house.limit, house.rules)
  claim is_highest_settled(result.total, starts, market, house)

  var best = settle(market, house, first)
  for done, start in others {
    invariant is_highest_settled(best.total, starts[..done + 1], market, house)

    report = settle(market, house, start)
    if report.total > best.total { best = report }
  }

  best
}

// One of these menus settles at this total, and none settles higher.
pub spec fn is_highest_settled(total: Int, starts: [Menu], market: Market, house: House) -> Bool {
  require every start in starts { is_start(start, market, house) }

  (every start in starts {
    settle(market, house, start) returns _ and settle(market, house, start).total <= total
  }) and any start in starts { settle(market, house, start).total == total }
}

// The trial's menu is allowed, and nothing that's remembered about it is out of date.
spec fn is_ready(trial: Trial, tally: Tally, market: Market, house: House) -> Bool {
  trial.is_valid(market)
    and house.allows(SpecMap.of(trial.menu), market)
    and tally.counts(SpecMap.of(trial.menu), market, house)
}

spec fn is_better(menu: SpecMap<Text, Price>, other: Menu, market: Market, house: House) -> Bool {
  gain = total_of(market.customers, menu) - total_of(market.customers, SpecMap.of(other))
  gain > 0
    or (gain == 0
      and changes_to(menu, market, house.rules)
        < changes_to(SpecMap.of(other), market, house.rules))
}

spec fn is_improvement(effect: Effect, menu: Menu, market: Market, house: House) -> Bool {
  next = changed(menu, effect.option, effect.change)
  house.allows(next, market) and is_better(next, menu, market, house)
}

// Makes the best change, and then each other one that still gains `bar`. A new report for
// every change would take minutes on a menu of a thousand options.
fn improve(
  edit trial: Trial,
  edit tally: Tally,
  market: Market,
  house: House,
  report: Report,
  best: Effect,
  bar: Int,
) {
  proved require is_ready(trial, tally, market, house) and identical(trial.menu, report.menu)
  proved require has_its_effects(report, market)
  proved require report.effects.has(best) and is_improvement(best, report.menu, market, house)
  claim is_ready(trial, tally, market, house)
  claim is_better(SpecMap.of(trial.menu), report.menu, market, house)

  make_change(edit trial, edit tally, market, house, best)
  for effect in report.effects {
    invariant is_ready(trial, tally, market, house)
    invariant is_better(SpecMap.of(trial.menu), report.menu, market, house)

    if effect.gain < bar { continue }
    if trial.menu.get(effect.option) != report.menu.get(effect.option) { continue }

    now = Effect { ..effect, gain: trial.gain_of(market, effect.option, effect.change) }
    if now.gain >= bar and is_worthwhile(now, trial.menu, tally, proof_only(market), house) {
      make_change(edit trial, edit tally, market, house, now)
    }
  }
}

// Like `improve`, but after each change it looks at the options near the picks of the types that
// moved. So a chain of changes, each set off by the one before, doesn't need a report for each
// link.
fn chase(
  edit trial: Trial,
  edit tally: Tally,
  market: Market,
  house: House,
  report: Report,
  best: Effect,
  bar: Int,
) {
  proved require is_ready(trial, tally, market, house) and identical(trial.menu, report.menu)
  proved require has_its_effects(report, market)
  proved require report.effects.has(best) and is_improvement(best, report.menu, market, house)
  claim never panics
  claim is_ready(trial, tally, market, house)
  claim is_better(SpecMap.of(trial.menu), report.menu, market, house)

  positions = positions_by_name(market.options)
  var misses = List.filled(market.options.size, 0)
  promising = report.effects.filter(effect => effect.gain >= bar).map(effect => effect.option)
  var leads = looked_up(promising, positions, proof_only(market))
  leads.dedup()
  leads.reverse()
  var moved = make_change(edit trial, edit tally, market, house, best)
  loop {
    invariant is_ready(trial, tally, market, house) and misses.size == market.options.size
    invariant every lead in leads { 0 <= lead < market.options.size }
    decreases (
      max_total - total_of(market.customers, SpecMap.of(trial.menu)),
      tally.changes,
      moved.size,
      leads.size,
    )

    if not moved.is_empty() {
      near = trial.near_picks_of(market, replace(edit moved, []), chase_reach)
      leads.append(looked_up(near.keys(), positions, proof_only(market)))
    }

    at = leads.pop() else return
    if misses[at] >= max_misses { continue }

    option = market.options[at]
    effects = option.prices.map(price => effect_of(market, trial, option.name, price))
    if best_change(effects, trial.menu, tally, proof_only(market), house) is some(next)
        and next.gain >= bar {
      moved = make_change(edit trial, edit tally, market, house, next)
    } else {
      misses[at] += 1
    }
  }
}

fn looked_up(names: [Text], positions: Map<Text, Int>, market: ProofOnly<Market>) -> List<Int> {
  proved require every name in names { positions.has(name) }
  proved require every _, at in positions { 0 <= at < market.options.size }
  claim never panics
  claim every at in result { 0 <= at < market.options.size }

  names.map(name => positions[name])
}

// Returns the positions of the types that it moves.
fn make_change(
  edit trial: Trial,
  edit tally: Tally,
  market: Market,
  house: House,
  effect: Effect,
) -> ignorable List<Int> {
  spec before = old trial.menu
  spec after = changed(before, effect.option, effect.change)

  proved require is_ready(trial, tally, market, house)
    and is_true_effect(effect, market, trial.menu)
  proved require is_improvement(effect, trial.menu, market, house)
  claim is_ready(trial, tally, market, house)
  claim is_better(SpecMap.of(trial.menu), before, market, house)
  claim every at in result { 0 <= at < market.customers.size }
  claim total_of(market.customers, SpecMap.of(trial.menu)) <= max_total

  tally.record(proof_only(market), house, trial.menu, effect.option, effect.change)
  moved = trial.apply(market, effect.option, effect.change)
  proof same_total(market.customers, SpecMap.of(trial.menu), after)
  proof same_counts(market, house, SpecMap.of(trial.menu), after)
  proof stakes_fit(market, SpecMap.of(trial.menu))
  moved
}

fn best_change(
  effects: [Effect],
  menu: Menu,
  tally: Tally,
  market: ProofOnly<Market>,
  house: House,
) -> Effect? {
  proved require house.allows(SpecMap.of(menu), market)
    and tally.counts(SpecMap.of(menu), market, house)
  proved require every effect in effects { is_true_effect(effect, market, menu) }
  claim if result is some(best) {
    effects.has(best) and is_improvement(best, menu, market, house)
  }

  claim if result is none {
    every effect in effects { not is_improvement(effect, menu, market, house) }
  }

  var best: Effect? = none
  for effect in effects {
    if best is some(leader) and effect.gain <= leader.gain { continue }
    if is_worthwhile(effect, menu, tally, market, house) { best = effect }
  }

  best
}

// A change that gains nothing is worth making only if it undoes a change from today's menu.
fn is_worthwhile(
  effect: Effect,
  menu: Menu,
  tally: Tally,
  market: ProofOnly<Market>,
  house: House,
) -> Bool {
  proved require house.allows(SpecMap.of(menu), market)
    and tally.counts(SpecMap.of(menu), market, house)
  proved require is_true_effect(effect, market, menu)
  claim never panics
  claim result == is_improvement(effect, menu, market, house)

  proof one_change_moves_counts(market, house, menu, effect.option, effect.change)
  is_wanted = effect.gain > 0
    or (effect.gain == 0 and extra_changes(house, menu, effect.option, effect.change) < 0)
  is_wanted and tally.permits(market, house, menu, effect.option, effect.change)
}

proof fn is_settled_if_nothing_is_worthwhile(report: Report, market: Market, house: House) {
  require is_all_listed(market.options, report.menu) and has_its_effects(report, market)
  require every effect in report.effects { not is_improvement(effect, report.menu, market, house) }
  claim is_settled_under(SpecMap.of(report.menu), market, house.limit, house.rules)

  offered = SpecMap.of(report.menu)
  prove every option in market.options {
    is_no_better(
      offered.without(option.name),
      offered,
      option.name,
      market,
      house.limit,
      house.rules,
    )
  } by {
    one_change_moves_counts(market, house, report.menu, option.name, :drop)
  }

  prove every option in market.options {
    every price in option.prices {
      is_no_better(
        offered.with_entry(option.name, price),
        offered,
        option.name,
        market,
        house.limit,
        house.rules,
      )
    }
  } by {
    one_change_moves_counts(market, house, report.menu, option.name, :add(price))
    if report.menu.get(option.name) == price {
      same_total(market.customers, offered.with_entry(option.name, price), offered)
    }
  }
}
