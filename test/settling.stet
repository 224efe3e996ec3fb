// However a market's rankings line up, a budget of 0 costs no more than a few hundred reports.
import assortment { CustomerType, Market, Option, best_menu_within_from, evaluate }
import random
import ./ladders { ranking, rungs }
import ./timing { is_in_time, time_of }

// The most that's been seen is about 80.
const reports_allowed = 250

fn settles_in_time(name: Text, market: Market, limit: Size, own: [Option]) -> Bool {
  offers = own.map(option => (option.name[..], option.prices[0].amount))
  report = time_of(() => (evaluate(market, offers) catch e { panic("{e}") }).total.abs())
  is_in_time(name, report * reports_allowed, () => {
    outcome = best_menu_within_from(market, limit, 0, offers) catch e { panic("{e}") }
    (:best(found) | :unfinished(found, _)) = outcome
    found.total
  })
}

fn market_of(options: [Option], customers: [CustomerType]) -> Market {
  Market(options, customers) catch e { panic("{e}") }
}

type Order = rising | falling | drawn

fn in_order(edit rng: random.Rng, order: Order, take options: List<Option>) -> List<Option> {
  match order {
    :rising => {}
    :falling => options.reverse()
    :drawn => rng.shuffle(edit options)
  }

  options
}

// Each option has a type of its own, and a few more types rank them all. The options that lose
// money are dropped from the menu that's handed in, and the others are added to the empty one.
fn copes_with_long_rankings(edit rng: random.Rng, order: Order) -> Bool {
  var options = rungs(50_000)
  for edit option in options {
    if rng.chance(0.4) { option.prices[0].margin *= -1 }
  }

  fans = options.map(option => ranking([option], rng.between(1, 3)))
  long = List.filled(4, ranking(in_order(edit rng, order, options)))
  losers = options.filter(option => option.prices[0].margin < 0)
  settles_in_time("{order} rankings", market_of(options, fans + long), options.size, losers)
}

fn main() -> u8 {
  var rng = random.new(1)
  for order in Order.all {
    if not copes_with_long_rankings(edit rng, order) { return 1 }
  }

  0
}
