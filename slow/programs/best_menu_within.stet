import assortment { Market, Outcome, best_menu_within }
import ./cafe { cafe, total_in }

fn choose(market: Market, limit: Size, budget: Size) -> Outcome {
  claim if result is :unfinished(report, ceiling) { report.total < ceiling }

  best_menu_within(market, limit, budget)
}

fn main() { Console.print("{total_in(choose(cafe(), 1, 0))}") }
