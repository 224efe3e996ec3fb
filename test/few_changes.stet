// The best few changes to today's menu are found quickly on the benchmark's large markets, and an
// unfinished menu with more changes is good.
import assortment { best_menu_keeping, best_menu_keeping_within }
import /bench/made_up { Shape, made_up_market, made_up_rules }
import ./helpers/answers { report_of }
import ./helpers/timing { is_in_time }

// Each case is the most changes, and the best total with that many.
fn finds_best(shape: Shape, cases: [(Size, Int)]) -> Bool {
  market = made_up_market(shape)
  cases.all(((changes, best)) => {
    rules = made_up_rules(market, changes)
    name = "the best {changes} changes of {shape}"
    is_in_time(name, 60s, () => {
      report = best_menu_keeping(market, shape.options / 5, rules) catch e { panic("{e}") }
      if report.total != best { panic("{name} earn {best}, and not {report.total}") }
      report.total
    }, tries: 1)
  })
}

fn does_well_with_ten_changes(shape: Shape) -> Bool {
  market = made_up_market(shape)
  rules = made_up_rules(market, 10)
  is_in_time("10 changes", 30s, () => {
    report = report_of(best_menu_keeping_within(market, 20, rules, 1000) catch e { panic("{e}") })
    if report.total < 25_850_000 { panic("10 changes earn only {report.total}") }
    report.total
  }, tries: 1)
}

fn main() -> u8 {
  medium = Shape { options: 100, prices: 3, types: 1000, ranked: 5 }
  passed = [
    finds_best(medium, [(0, 17_127_390), (1, 17_551_451), (2, 19_428_536), (3, 19_820_217)]),
    does_well_with_ten_changes(medium),
    finds_best(Shape { options: 1000, prices: 3, types: 10_000, ranked: 5 }, [(2, 198_726_294)]),
    finds_best(Shape { options: 10_000, prices: 3, types: 30_000, ranked: 5 }, [(1, 554_914_476)]),
  ]

  if passed.has(false) { 1 } else { 0 }
}
