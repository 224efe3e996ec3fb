// Even with no branches to visit, a menu under house rules is within 1% of what's got by hand: by
// taking, each time, the change or swap that gains the most for each change that it uses.
import assortment { Change, HouseRules, Market, Menu, Report, best_menu_keeping_within, evaluate }
import random
import /bench/made_up { Shape, made_up_market, made_up_rules }
import ./helpers/answers { offers_of, report_of }
import ./helpers/drawn { drawn_market, drawn_rules }

fn report_on(market: Market, menu: Menu) -> Report {
  evaluate(market, offers_of(menu)) catch e { panic("{e}") }
}

fn changes_in(menu: Menu, rules: HouseRules) -> Int {
  kept = rules.today.count(((name, amount)) => menu.get(name)?.amount == amount)
  menu.size + rules.today.count(((name, _)) => not menu.has(name)) - kept
}

fn is_allowed(menu: Menu, limit: Size, rules: HouseRules) -> Bool {
  menu.size <= limit
    and rules.required.all(each => menu.has(each.option))
    and changes_in(menu, rules) <= (rules.max_changes else Int.max_value())
    and rules.categories.all(
      each => each.least <= each.options.count(name => menu.has(name)) <= each.most
    )
}

fn changed(take menu: Menu, option: Text, change: Change) -> Menu {
  match change {
    :add(price) | :reprice(price) => menu[option] = price
    :drop => menu.swap_remove(option)
  }

  menu
}

// The allowed menus, one change or swap away, that gain the most for each change that they use.
fn next_by_hand(market: Market, limit: Size, rules: HouseRules, now: Report) -> List<Menu> {
  var best = List<Menu>(), best_rate = 0.0
  halves = now.menu.keys().map(name => report_on(market, changed(copy now.menu, name, :drop)))
  for at, from in [now] + halves {
    for effect in from.effects {
      gain = F64(from.total + effect.gain - now.total)
      if gain <= 0.0 or gain < best_rate or (at > 0 and effect.change is not :add(_)) { continue }

      menu = changed(from.menu, effect.option, effect.change)
      rate = gain / F64(max(changes_in(menu, rules) - changes_in(now.menu, rules), 1))
      if rate < best_rate or not is_allowed(menu, limit, rules) { continue }
      if rate > best_rate { (best, best_rate) = ([], rate) }
      best.push(menu)
    }
  }

  best
}

// The least that's got by hand, whichever way its ties are broken. It's none if today's menu isn't
// allowed.
fn total_by_hand(market: Market, limit: Size, rules: HouseRules) -> Int? {
  today = evaluate(market, rules.today.map(((name, amount)) => (name[..], amount))) catch e {
    panic("{e}")
  }

  if not is_allowed(today.menu, limit, rules) { return none }
  var reached: List<Menu> = [today.menu], totals = List<Int>()
  while not reached.is_empty() {
    for now in replace(edit reached, []).map(menu => report_on(market, menu)) {
      next = next_by_hand(market, limit, rules, now)
      if next.is_empty() { totals.push(now.total) }
      for menu in next { reached.push_unique(menu) }
    }
  }

  totals.min()
}

fn keeps_up(name: Text, market: Market, limit: Size, rules: HouseRules) -> Bool {
  by_hand = total_by_hand(market, limit, rules) else return true
  report = report_of(best_menu_keeping_within(market, limit, rules, 0) catch e { panic("{e}") })
  if report.total >= by_hand - by_hand.abs() / 100 { return true }
  Log.line("{name} earns {report.total}, and {by_hand} by hand")
  false
}

fn keeps_up_on_large(shape: Shape, limit: Size, max_changes: Size) -> Bool {
  market = made_up_market(shape)
  keeps_up("{shape} with {max_changes} changes", market, limit, made_up_rules(market, max_changes))
}

// In a small market, a swap that's missed seldom has another that's nearly as good.
fn keeps_up_on_small(seed: u64) -> Bool {
  var rng = random.new(seed)
  market = drawn_market(edit rng, Size(rng.between(4, 8)))
  rules = drawn_rules(edit rng, market)
  keeps_up("the market from seed {seed}", market, Size(rules.today.size + rng.below(2)), rules)
}

fn main() -> u8 {
  misses = List.filled_by(20_000, seed => keeps_up_on_small(u64(seed))).count(passed => not passed)
  passed = [
    misses == 0,
    keeps_up_on_large(Shape { options: 100, prices: 3, types: 1000, ranked: 5 }, 20, 10),
    keeps_up_on_large(Shape { options: 100, prices: 3, types: 1000, ranked: 5 }, 25, 15),
    keeps_up_on_large(Shape { options: 60, prices: 4, types: 300, ranked: 30 }, 12, 7),
    keeps_up_on_large(Shape { options: 300, prices: 2, types: 1000, ranked: 5 }, 60, 90),
  ]

  if passed.has(false) { 1 } else { 0 }
}
