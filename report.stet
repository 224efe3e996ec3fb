// All that the package says about one menu.
import ./market { Market }
import ./picks { Menu, Pick, is_pick_of, picks_of }
import ./rules { total_of }

// The picks are in the order of the market's customer types.
pub data Report { menu: Menu, total: Int, picks: List<Pick> }

// Each customer type has its right pick, and the total is their exact sum.
pub spec fn is_credited(report: Report, market: Market) -> Bool {
  report.picks.size == market.customers.size
    and (every at, pick in report.picks { is_pick_of(pick, market.customers[at], report.menu) })
    and report.total == report.picks.sum(pick => pick.earned)
    and report.total == total_of(market.customers, SpecMap.of(report.menu))
}

pub fn report_on(market: Market, menu: Menu) -> Report {
  claim identical(result.menu, menu)
  claim is_credited(result, market)

  picks = picks_of(market.customers, menu)
  Report { menu, total: picks.sum(pick => pick.earned), picks }
}
