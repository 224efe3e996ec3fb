// A budget of 0 takes a few seconds on 200,000 options, though one type ranks them all.
import assortment { Market, best_menu_within }
import ./helpers/answers { report_of }
import ./helpers/markets { names_of, ranks, rungs }
import ./helpers/timing { is_in_time }

fn main() -> u8 {
  options = rungs(200_000)
  names = names_of(options)
  market = Market(options, names.map(name => ranks(1, [name])) + [ranks(1, names)])
  passed = is_in_time("a budget of 0", 15s, () => {
    report = report_of(best_menu_within(market, 200_000, 0))
    if report.total != 20_000_100_001 or report.menu.size != 199_999 or report.menu.has("o1") {
      panic("{report.menu.size} options earn {report.total}")
    }

    report.total
  })

  if passed { 0 } else { 1 }
}
