// Sets a caller's own menu against the one that a search with a budget finds.
import ./house { House }
import ./market { Market, Option }
import ./picks { Menu }
import ./promises { is_no_worse, is_true_outcome, report_in }
import ./rules { changes_to, has_listed_prices, offered_from, same_total, total_of }
import ./search as searches { can_begin }
import ./settle { is_start, settle }
import ./solve { Outcome, Task, longer_solve_is_no_worse }
import ./tally { is_allowed_by, same_counts }
import ./trial { Trial }

// The search isn't told of the menu, since a better start would send it down other branches, which
// might end at a lower total or a higher ceiling.
pub fn solve_from(own: Menu, market: Market, task: Task, max_branches: Size) -> Outcome {
  proved require has_listed_prices(SpecMap.of(own), market)
    and can_begin(task.start, market, task.house)
  claim never panics
  claim is_true_outcome(result, market, task.house.limit, task.house.rules)
  claim is_no_worse(result, task.solve_within(market, max_branches))
  claim if task.house.allows(SpecMap.of(own), market) {
    report_in(result).total >= total_of(market.customers, SpecMap.of(own))
  }

  claim searches.Search.visit.calls.size <= max_branches
  claim if result is :unfinished(_, _) { searches.Search.visit.calls.size == max_branches }

  outcome = task.solve_within(market, max_branches)
  :unfinished(found, ceiling) = outcome else return outcome
  rival = settle(market, task.house, start_from(own, market, task))
  if rival.total <= found.total { return outcome }
  if rival.total < ceiling { :unfinished(rival, ceiling) } else { :best(rival) }
}

// The menu itself, in the market's order, if it's allowed. Otherwise it's what a search with no
// branches can make of its offers. That doesn't depend on the budget, so more never does worse.
fn start_from(own: Menu, market: Market, task: Task) -> Menu {
  proved require has_listed_prices(SpecMap.of(own), market)
    and can_begin(task.start, market, task.house)
  claim never panics
  claim is_start(result, market, task.house)
  claim if task.house.allows(SpecMap.of(own), market) {
    total_of(market.customers, SpecMap.of(result)) == total_of(market.customers, SpecMap.of(own))
  }

  if not is_allowed_by(task.house, market, own) {
    narrow = narrowed(market, own, task)
    (:best(report) | :unfinished(report, _)) = task.solve_within(narrow, 0)
    proof start_in_part_is_start(report.menu, narrow, market, task.house)
    return report.menu
  }

  var trial = Trial(market, own)
  trial.put_in_order(market)
  proof same_total(market.customers, SpecMap.of(trial.menu), SpecMap.of(own))
  proof same_counts(market, task.house, SpecMap.of(trial.menu), SpecMap.of(own))
  trial.menu
}

// The market with only the menu's prices, and those that it takes to state the rules and keep them.
fn narrowed(market: Market, own: Menu, task: Task) -> Market {
  proved require can_begin(task.start, market, task.house)
  claim never panics
  claim is_part_of(result, market) and can_begin(task.start, result, task.house)

  options = market.options.map(option => Option {
    name: option.name,
    prices: option.prices.filter(price => {
      own.get(option.name) == price
        or task.start.get(option.name) == price
        or task.house.today.get(option.name) == price.amount
    }),
  })

  Market(options, market.customers) catch _ { never }
}

// It has the same options, each with some of its prices.
spec fn is_part_of(part: Market, whole: Market) -> Bool {
  part.options.size == whole.options.size and every at, option in part.options {
    option.name == whole.options[at].name
      and every price in option.prices { whole.options[at].prices.has(price) }
  }
}

proof fn start_in_part_is_start(menu: Menu, part: Market, whole: Market, house: House) {
  require is_part_of(part, whole) and is_start(menu, part, house)
  claim is_start(menu, whole, house)

  offered = SpecMap.of(menu)
  prove changes_to(offered, part, house.rules) == changes_to(offered, whole, house.rules)
  prove every category in house.rules.categories {
    offered_from(category, offered, part) == offered_from(category, offered, whole)
  }
}

pub proof fn longer_solve_from_is_no_worse(
  own: Menu,
  market: Market,
  task: Task,
  fewer: Size,
  more: Size,
) {
  require has_listed_prices(SpecMap.of(own), market) and can_begin(task.start, market, task.house)
  require fewer <= more
  claim is_no_worse(solve_from(own, market, task, more), solve_from(own, market, task, fewer))

  longer_solve_is_no_worse(task, market, fewer, more)
}
