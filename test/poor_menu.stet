// A budget of 0 takes a few seconds, though the menu that it's given has to be dropped one rung at
// a time.
import assortment { HouseRules, Market, Outcome, best_menu_keeping_within, best_menu_within_from }
import ./helpers/answers { report_of }
import ./helpers/markets { names_of, ranks, rungs }
import ./helpers/timing { is_in_time }

fn total_of_top_rung(outcome: Outcome) -> Int {
  report = report_of(outcome)
  if report.menu.keys() != ["o2000"] or report.total != 2_000_000 {
    panic("{report.menu.size} options earn {report.total}")
  }

  report.total
}

fn main() -> u8 {
  options = rungs(2000)
  market = Market(options, List.filled(1000, ranks(1, names_of(options))) + [ranks(1, ["o1"])])
  own = options.map(option => (option.name[..], option.prices[0].amount))
  rules = HouseRules { today: options.map(option => (option.name, option.prices[0].amount)) }
  passed = [
    is_in_time("handing in every option", 10s, () => {
      total_of_top_rung(best_menu_within_from(market, 2000, 0, own) catch e { panic("{e}") })
    }),
    is_in_time("having every option today", 10s, () => {
      total_of_top_rung(best_menu_keeping_within(market, 2000, rules, 0) catch e { panic("{e}") })
    }),
  ]

  if passed.has(false) { 1 } else { 0 }
}
