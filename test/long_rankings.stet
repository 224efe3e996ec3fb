// A search with no branches to visit has to return promptly, even if every type ranks every option.
import assortment { best_menu_within }
import /bench/made_up { Shape, made_up_market }

fn main() -> u8 {
  market = made_up_market(Shape { options: 300, prices: 3, types: 1000, ranked: 300 })
  start = Clock.monotonic()
  _ = best_menu_within(market, 20, 0)
  taken = Clock.monotonic() - start
  if taken < 8s { return 0 }

  Log.line("it took {taken}, and less than a second is usual")
  1
}
