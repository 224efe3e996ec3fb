import assortment { Market, Outcome, best_menu_within_from }
import ./cafe { cafe, total_in }

fn choose(market: Market, limit: Size, budget: Size, offers: [(Str, Int)]) -> Outcome {
  claim never panics
  claim if succeeds and result is :best(report) { report.picks.size == market.customers.size }

  best_menu_within_from(market, limit, budget, offers)
}

fn main() {
  Console.print("{total_in(choose(cafe(), 1, 0, [("latte", 500)]))}")
}
