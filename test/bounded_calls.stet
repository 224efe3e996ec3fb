// Only branching may take long. Whatever a market's shape, a report costs a few passes over it, and
// a search with a tiny budget costs a few hundred. Each limit is several times what's needed.
import assortment { Market, best_menu_within, evaluate }
import random
import /bench/made_up { Shape, made_up_market }
import ./helpers/answers { report_of }
import ./helpers/timing { is_in_time, time_of }

const passes_per_report = 100
const passes_to_settle = 3000
const passes_per_branch = 3000

// Each market has about this many pairs of a preference and a price.
const pairs = 200_000

// Looks at each price of each preference once.
fn plain_pass(market: Market) -> Int {
  prices = Map.of(market.options, option => (option.name, option.prices))
  market.customers.sum(customer => customer.ranking.sum(preference => {
    prices[preference.option].count(price => preference.accepts(price))
  }))
}

// Reports on a menu of the last `size` options.
fn total_of_last(market: Market, size: Size) -> Int {
  offers = market.options.last_items(size).map(option => (option.name[..], option.prices[0].amount))
  report = evaluate(market, offers) catch e { panic("{e}") }
  report.total
}

fn total_within(market: Market, limit: Size, max_branches: Size) -> Int {
  report_of(best_menu_within(market, limit, max_branches)).total
}

fn drawn_shape(edit rng: random.Rng) -> Shape {
  options = Size(4 * 10.pow(rng.between(1, 4)))
  prices = Size(rng.between(1, 4))
  ranked = Size(min(options, 2 * 10.pow(rng.below(5))))
  Shape { options, prices, types: Size(pairs / (prices * ranked)), ranked }
}

fn main() -> u8 {
  var rng = random.new(1)
  for _ in 0..20 {
    shape = drawn_shape(edit rng)
    limit = Size(shape.options / 10.pow(rng.below(2)))
    branches = Size(rng.below(2))
    market = made_up_market(shape)
    pass = time_of(() => plain_pass(market))

    for size in [0, limit] {
      report = "a report on {size} options of {shape}"
      if not is_in_time(report, pass * passes_per_report, () => total_of_last(market, size)) {
        return 1
      }
    }

    search = "a search of {shape}, with a limit of {limit} and {branches} branches,"
    allowed = pass * (passes_to_settle + branches * passes_per_branch)
    if not is_in_time(search, allowed, () => total_within(market, limit, branches)) { return 1 }
  }

  0
}
