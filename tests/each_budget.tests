// What every search with a budget promises, checked against the plain model.
import assortment { HouseRules, Market, Menu, Outcome, evaluate }
import /test/helpers/answers { ceiling_of, report_of }
import ./model { expect_settled, plain_is_allowed, plain_total }

// What a search was asked. `best` is the highest total of any allowed menu, and `own` is the menu
// that was handed in, if one was.
pub data Question {
  market: Market,
  limit: Size,
  rules: HouseRules = HouseRules {},
  own: Menu? = none,
  best: Int,
}

// Searches with each budget from 0 to `most`, expects all that's promised of the answers, and
// returns them.
pub fn expect_budgets<E>(
  question: Question,
  most: Size,
  search: fn(Size) -> Outcome fails E,
) -> ignorable List<Outcome> fails E {
  Question { market, limit, rules, best, .. } = question
  var last_total = least_total(question), last_ceiling = Int.max_value(), was_best = false
  var outcomes = List<Outcome>()
  for budget in 0..=most {
    outcome = search(budget)
    (report, ceiling, is_best) = (report_of(outcome), ceiling_of(outcome), outcome is :best(_))
    expect_settled(report.menu, market, limit, rules)
    expect report.menu.keys()
      == market.options.map(each => each.name).filter(name => report.menu.has(name))
    expect report.total == plain_total(market, report.menu)
    expect last_total <= report.total <= best <= ceiling <= last_ceiling
    expect is_best == (report.total == ceiling) and (is_best or not was_best)
    (last_total, last_ceiling, was_best) = (report.total, ceiling, is_best)
    outcomes.push(outcome)
  }

  outcomes
}

// An answer has to match today's menu and the one that was handed in, where they're allowed.
fn least_total(question: Question) -> Int {
  Question { market, limit, rules, own, .. } = question
  today = evaluate(market, rules.today.map(((name, amount)) => (name[..], amount))) catch e {
    panic("{e}")
  }

  var menus: List<Menu> = [today.menu]
  if own is some(menu) { menus.push(menu) }
  allowed = menus.filter(menu => plain_is_allowed(menu, limit, rules))
  allowed.map(menu => plain_total(market, menu)).max() else Int.min_value()
}
