// A long search's menu is kept by a short one, and handing in any menu adds little time.
import assortment {
  HouseRules, Market, Menu, best_menu_keeping_within, best_menu_keeping_within_from,
  best_menu_within, best_menu_within_from, evaluate,
}
import random
import /bench/made_up { Shape, made_up_market, made_up_rules }
import ./helpers/answers { offers_of, report_of }
import ./helpers/timing { is_in_time, time_of }

fn total_from(market: Market, limit: Size, max_branches: Size, own: Menu) -> Int {
  outcome = best_menu_within_from(market, limit, max_branches, offers_of(own)) catch e {
    panic("{e}")
  }

  report_of(outcome).total
}

fn keeps_the_long_searchs_menu() -> Bool {
  market = made_up_market(Shape { options: 100, prices: 3, types: 1000, ranked: 5 })
  short = report_of(best_menu_within(market, 20, 0))
  long = report_of(best_menu_within(market, 20, 1000))
  total = total_from(market, 20, 0, long.menu)
  if short.total != 35_592_481 or long.total != 35_776_855 or total < long.total {
    Log.line("budgets of 0 and 1,000 earn {short.total} and {long.total}, and then 0 earns {total}")
    return false
  }

  is_in_time("a search from the long one's menu", 1s, () => total_from(market, 20, 0, long.menu))
}

// Each count moves by up to 10%.
fn keeps_it_when_counts_move() -> Bool {
  market = made_up_market(Shape { options: 40, prices: 3, types: 500, ranked: 8 })
  kept = report_of(best_menu_within(market, 10, 1000)).menu
  var rng = random.new(1)
  for _ in 0..20 {
    var customers = copy market.customers
    for edit customer in customers {
      customer.count += customer.count * rng.between(-10, 10) / 100
    }

    moved = Market(market.options, customers)
    least =
      max(evaluate(moved, offers_of(kept)).total, report_of(best_menu_within(moved, 10, 10)).total)
    total = total_from(moved, 10, 10, kept)
    if total < least {
      Log.line("after the counts moved, the answer earns {total}, and should earn {least}")
      return false
    }
  }

  true
}

// A budget of 0 shows the extra time the most. On these markets it's up to about twice as long.
fn takes_about_as_long(market: Market, limit: Size, rules: HouseRules) -> Bool {
  good = report_of(best_menu_keeping_within(market, limit, rules, 0)).menu
  everything = Map.of(market.options, option => (option.name, option.prices[0]))
  without = time_of(() => {
    report_of(best_menu_keeping_within(market, limit, rules, 0) catch e { panic("{e}") }).total
  })

  [good, Menu(), everything].all(own => {
    is_in_time("handing in {own.size} options, with a limit of {limit},", without * 4, () => {
      outcome = best_menu_keeping_within_from(market, limit, rules, 0, offers_of(own)) catch e {
        panic("{e}")
      }

      report_of(outcome).total
    })
  })
}

fn main() -> u8 {
  large = made_up_market(Shape { options: 1000, prices: 3, types: 10_000, ranked: 5 })
  passed = [
    keeps_the_long_searchs_menu(),
    keeps_it_when_counts_move(),
    takes_about_as_long(large, 50, HouseRules {}),
    takes_about_as_long(large, 1000, HouseRules {}),
    takes_about_as_long(large, 200, made_up_rules(large, 100)),
  ]

  if passed.has(false) { 1 } else { 0 }
}
