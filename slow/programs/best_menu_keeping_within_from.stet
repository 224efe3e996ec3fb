import assortment { HouseRules, Market, Outcome, best_menu_keeping_within_from }
import ./cafe { cafe, total_in }

fn choose(
  market: Market,
  limit: Size,
  rules: HouseRules,
  budget: Size,
  offers: [(Str, Int)],
) -> Outcome {
  claim never panics
  claim if succeeds and result is :unfinished(report, _) { report.menu.size <= limit }

  best_menu_keeping_within_from(market, limit, rules, budget, offers)
}

fn main() {
  Console.print("{total_in(choose(cafe(), 1, HouseRules {}, 0, [("latte", 500)]))}")
}
