// A search with no branches to visit has to return promptly, even if every type ranks every option.
import assortment { best_menu_within }
import /bench/made_up { Shape, made_up_market }
import ./helpers/answers { report_of }
import ./helpers/timing { is_in_time }

fn main() -> u8 {
  market = made_up_market(Shape { options: 300, prices: 3, types: 1000, ranked: 300 })

  // Less than a second is usual.
  passed = is_in_time("a budget of 0", 8s, () => {
    report_of(best_menu_within(market, 20, 0)).total
  }, tries: 1)

  if passed { 0 } else { 1 }
}
