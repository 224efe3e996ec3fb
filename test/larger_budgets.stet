// On three markets that are too hard to finish, totals never fall as the budget grows. They also
// have to reach a floor, or a search that always gave a poor menu would pass.
import assortment { best_menu_within }
import /bench/made_up { Shape, made_up_market }
import ./helpers/answers { report_of }

fn rises_to(floor: Int, shape: Shape, limit: Size, budgets: [Size]) -> Bool {
  market = made_up_market(shape)
  totals = budgets.map(budget => report_of(best_menu_within(market, limit, budget)).total)
  if totals.is_sorted() and totals.any(total => total >= floor) { return true }
  Log.line("with {shape}, budgets of {budgets} earn {totals}, which should rise to {floor}")
  false
}

fn main() -> u8 {
  medium = Shape { options: 100, prices: 3, types: 1000, ranked: 5 }
  all_ranked = Shape { options: 300, prices: 3, types: 1000, ranked: 300 }
  large = Shape { options: 1000, prices: 3, types: 10_000, ranked: 5 }
  passed = [
    rises_to(35_570_908, medium, 20, [100, 300, 1000]),
    rises_to(80_267_488, all_ranked, 20, [0, 10]),
    rises_to(129_063_658, large, 50, [3, 10, 100]),
  ]

  if passed.has(false) { 1 } else { 0 }
}
