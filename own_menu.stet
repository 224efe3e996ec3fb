// Turns a caller's own menu into a rival to the search's menus, which has to be allowed too.
import ./house { House }
import ./market { Market, Option }
import ./picks { Menu }
import ./rules { is_all_listed, same_total, total_of }
import ./search { can_begin }
import ./settle { is_start }
import ./solve { Task }
import ./tally { is_allowed_by, same_counts }
import ./trial { Trial }

// The menu itself, in the market's order, if it's allowed. Otherwise it's what a search with no
// branches can make of its offers. That doesn't depend on the budget, so more never does worse.
pub fn rival_from(own: Menu, market: Market, task: Task) -> Menu {
  proved require is_all_listed(market.options, own) and can_begin(task.start, market, task.house)
  claim never panics
  claim is_start(result, market, task.house)
  claim if task.house.allows(SpecMap.of(own), market) {
    total_of(market.customers, SpecMap.of(result)) == total_of(market.customers, SpecMap.of(own))
  }

  if not is_allowed_by(task.house, market, own) {
    (:best(report) | :unfinished(report, _)) = task.solve_within(narrowed(market, own, task), 0)
    return report.menu
  }

  var trial = Trial(market, own)
  trial.put_in_order(market)
  proof same_total(market.customers, SpecMap.of(trial.menu), SpecMap.of(own))
  proof same_counts(market, task.house, SpecMap.of(trial.menu), SpecMap.of(own))
  trial.menu
}

// The market with only the menu's prices, and those that it takes to state the rules and keep them.
fn narrowed(market: Market, own: Menu, task: Task) -> Market {
  options = market.options.map(option => Option {
    name: option.name,
    prices: option.prices.filter(price => {
      own.get(option.name) == price
        or task.start.get(option.name) == price
        or task.house.today.get(option.name) == price.amount
    }),
  })

  Market(options, market.customers) catch _ { never }
}
