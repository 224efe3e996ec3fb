import assortment {
  HouseRules, best_menu, best_menu_keeping, best_menu_keeping_within, best_menu_keeping_within_from,
  best_menu_within, best_menu_within_from, evaluate,
}
import ./cafe { cafe, total_in }

fn main() {
  (market, rules) = (cafe(), HouseRules {})
  totals = [
    best_menu(market, 1).total,
    best_menu_keeping(market, 1, rules).total,
    total_in(best_menu_within(market, 1, 0)),
    total_in(best_menu_keeping_within(market, 1, rules, 0)),
    total_in(best_menu_within_from(market, 1, 0, [("latte", 500)])),
    total_in(best_menu_keeping_within_from(market, 1, rules, 0, [("latte", 500)])),
    evaluate(market, [("latte", 500)]).total,
  ]

  for total in totals { Console.print("{total}") }
}
