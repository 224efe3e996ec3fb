import assortment { HouseRules, Market, Outcome, best_menu_keeping_within }
import ./cafe { cafe, total_in }

fn choose(market: Market, limit: Size, rules: HouseRules, budget: Size) -> Outcome {
  claim never panics
  claim if fails :too_few_changes(fewest) { rules.max_changes is some(most) and most < fewest }

  best_menu_keeping_within(market, limit, rules, budget)
}

fn main() {
  Console.print("{total_in(choose(cafe(), 1, HouseRules {}, 0))}")
}
