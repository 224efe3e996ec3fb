// Even with no branches to visit, a menu under house rules is within 1% of what's got by hand: by
// taking, each time, the change or swap that gains the most for each change that it uses.
import assortment { Change, HouseRules, Market, Menu, Report, best_menu_keeping_within, evaluate }
import /bench/made_up { Shape, made_up_market, made_up_rules }

fn report_on(market: Market, menu: Menu) -> Report {
  evaluate(market, menu.map((name, price) => (name[..], price.amount))) catch e { panic("{e}") }
}

fn changes_in(menu: Menu, rules: HouseRules) -> Int {
  kept = rules.today.count(((name, amount)) => menu.get(name)?.amount == amount)
  menu.size + rules.today.count(((name, _)) => not menu.has(name)) - kept
}

fn is_allowed(menu: Menu, limit: Size, rules: HouseRules) -> Bool {
  menu.size <= limit
    and changes_in(menu, rules) <= (rules.max_changes else Int.max_value())
    and rules.categories.all(
      each => each.least <= each.options.count(name => menu.has(name)) <= each.most
    )
}

fn changed(take menu: Menu, option: Text, change: Change) -> Menu {
  match change {
    :add(price) | :reprice(price) => menu[option] = price
    :drop => menu.swap_remove(option)
  }

  menu
}

// The allowed menu, one change or swap away, that gains the most for each change that it uses.
fn next_by_hand(market: Market, limit: Size, rules: HouseRules, now: Report) -> Menu? {
  var best: Menu? = none, best_rate = 0.0
  halves = now.menu.keys().map(name => report_on(market, changed(copy now.menu, name, :drop)))
  for at, from in [now] + halves {
    for effect in from.effects {
      gain = F64(from.total + effect.gain - now.total)
      if gain <= best_rate or (at > 0 and effect.change is not :add(_)) { continue }

      menu = changed(from.menu, effect.option, effect.change)
      rate = gain / F64(max(changes_in(menu, rules) - changes_in(now.menu, rules), 1))
      if rate > best_rate and is_allowed(menu, limit, rules) { (best, best_rate) = (menu, rate) }
    }
  }

  best
}

fn total_by_hand(market: Market, limit: Size, rules: HouseRules) -> Int {
  var now = evaluate(market, rules.today.map(((name, amount)) => (name[..], amount))) catch e {
    panic("{e}")
  }

  while next_by_hand(market, limit, rules, now) is some(menu) { now = report_on(market, menu) }
  now.total
}

fn keeps_up(shape: Shape, limit: Size, max_changes: Size) -> Bool {
  market = made_up_market(shape)
  rules = made_up_rules(market, max_changes)
  by_hand = total_by_hand(market, limit, rules)
  (:best(report) | :unfinished(report, _)) = best_menu_keeping_within(
    market,
    limit,
    rules,
    0,
  ) catch e {
    panic("{e}")
  }

  if report.total >= by_hand - by_hand / 100 { return true }
  Log.line("with {shape} and {max_changes} changes, it earns {report.total}, and {by_hand} by hand")
  false
}

fn main() -> u8 {
  passed = [
    keeps_up(Shape { options: 100, prices: 3, types: 1000, ranked: 5 }, 20, 10),
    keeps_up(Shape { options: 100, prices: 3, types: 1000, ranked: 5 }, 25, 15),
    keeps_up(Shape { options: 60, prices: 4, types: 300, ranked: 30 }, 12, 7),
    keeps_up(Shape { options: 300, prices: 2, types: 1000, ranked: 5 }, 60, 90),
  ]

  if passed.has(false) { 1 } else { 0 }
}
