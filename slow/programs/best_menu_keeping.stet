import assortment { HouseRules, Market, Report, best_menu_keeping }
import ./cafe { cafe }

fn choose(market: Market, limit: Size, rules: HouseRules) -> Report {
  claim never panics
  claim if succeeds {
    every each in rules.required { result.menu.has(each.option) }
  }

  best_menu_keeping(market, limit, rules)
}

fn main() { Console.print("{choose(cafe(), 1, HouseRules {}).total}") }
