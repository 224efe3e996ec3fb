// All that the package says about one menu.
import ./effects { Effect, covers, effects_of, is_one_per_price, is_true_effect }
import ./market { Market }
import ./overflow { stakes_fit }
import ./picks { Menu, Pick, is_pick_of, picks_of, total_earned }
import ./rules { total_of }
import ./trial { Trial }

// There's a pick for each customer type, and an effect for each listed price of each option, both
// in the market's order.
pub data Report { menu: Menu, total: Int, picks: List<Pick>, effects: List<Effect> }

// Each customer type has its right pick, and the total is their exact sum.
pub spec fn is_credited(report: Report, market: Market) -> Bool {
  report.picks.size == market.customers.size
    and (every at, pick in report.picks { is_pick_of(pick, market.customers[at], report.menu) })
    and report.total == report.picks.sum(pick => pick.earned)
    and report.total == total_of(market.customers, SpecMap.of(report.menu))
}

// Every effect is true, and none is left out, repeated or out of order.
pub spec fn has_its_effects(report: Report, market: Market) -> Bool {
  (every effect in report.effects { is_true_effect(effect, market, report.menu) })
    and (every option in market.options { covers(report.effects, option, report.menu) })
    and is_one_per_price(report.effects, market.options, report.menu)
}

pub fn report_on(market: Market, trial: Trial) -> Report {
  proved require trial.is_valid(market)
  claim never panics
  claim identical(result.menu, trial.menu)
  claim is_credited(result, market) and has_its_effects(result, market)

  menu = trial.menu
  proof stakes_fit(market, SpecMap.of(menu))
  picks = picks_of(market.customers, menu)
  Report { menu, total: total_earned(picks), picks, effects: effects_of(market, trial) }
}
