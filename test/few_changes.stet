// A few changes to today's menu on the benchmark's market of 100 options are found quickly, and an
// unfinished menu with more is good.
import assortment { best_menu_keeping, best_menu_keeping_within }
import /bench/made_up { Shape, made_up_market, made_up_rules }

fn earns_in_time(name: Text, least: Int, most: Int, allowed: Duration, work: fn() -> Int) -> Bool {
  start = Clock.monotonic()
  total = work()
  taken = Clock.monotonic() - start
  if least <= total <= most and taken < allowed { return true }
  Log.line("{name} earned {total} in {taken}, and should earn {least} in under {allowed}")
  false
}

fn main() -> u8 {
  market = made_up_market(Shape { options: 100, prices: 3, types: 1000, ranked: 5 })
  for changes, best in [17_127_390, 17_551_451, 19_428_536, 19_820_217] {
    rules = made_up_rules(market, changes)
    passed = earns_in_time("the best {changes} changes", best, best, 60s, () => {
      (best_menu_keeping(market, 20, rules) catch e { panic("{e}") }).total
    })

    if not passed { return 1 }
  }

  passed = earns_in_time("10 changes", 25_850_000, Int.max_value(), 30s, () => {
    match best_menu_keeping_within(market, 20, made_up_rules(market, 10), 1000) catch e {
      panic("{e}")
    } {
      :best(report) | :unfinished(report, _) => report.total
    }
  })

  if passed { 0 } else { 1 }
}
