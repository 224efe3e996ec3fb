// What the package promises of its answers and refusals. The claims in assortment.stet and
// proved.stet say which call keeps which promise. None of this is compiled.
import ./house { HouseRules }
import ./market { Market }
import ./nearest { InvalidRules }
import ./picks { Menu }
import ./report { Report, has_its_effects, is_credited }
import ./rules {
  changes_to, fits, has_listed_prices, has_no_mistake, is_ceiling_under, is_impossible, is_in_order,
  is_settled, is_settled_under, is_allowed, needs_at_least,
}
import ./solve { Outcome }

// All that's promised about a recommended menu and its report, when there are no house rules.
pub spec fn is_sound(report: Report, market: Market, limit: Int) -> Bool {
  report.menu.size <= limit
    and has_listed_prices(SpecMap.of(report.menu), market)
    and is_in_order(report.menu, market.options)
    and is_credited(report, market)
    and has_its_effects(report, market)
    and is_settled(market, limit, report.menu)
}

// The same, under any house rules.
pub spec fn is_sound_under(report: Report, market: Market, limit: Int, rules: HouseRules) -> Bool {
  is_allowed(SpecMap.of(report.menu), market, limit, rules)
    and is_in_order(report.menu, market.options)
    and is_credited(report, market)
    and has_its_effects(report, market)
    and is_settled_under(SpecMap.of(report.menu), market, limit, rules)
}

// With no rules, every option on the menu is a change, and only the limit forbids one.
pub proof fn is_sound_without_rules(report: Report, market: Market, limit: Int) {
  require is_sound_under(report, market, limit, HouseRules {})
  claim is_sound(report, market, limit)
}

pub spec fn report_in(outcome: Outcome) -> Report {
  match outcome {
    :best(report) | :unfinished(report, _) => report
  }
}

// Its report is sound, and no allowed menu earns more than the outcome says is possible.
pub spec fn is_true_outcome(
  outcome: Outcome,
  market: Market,
  limit: Int,
  rules: HouseRules,
) -> Bool {
  is_sound_under(report_in(outcome), market, limit, rules) and match outcome {
    :best(report) => is_ceiling_under(report.total, market, limit, rules)
    :unfinished(report, ceiling) =>
      report.total < ceiling and is_ceiling_under(ceiling, market, limit, rules)
  }
}

// The total is no lower, the ceiling is no higher, and a menu that was called the best still is.
pub spec fn is_no_worse(longer: Outcome, shorter: Outcome) -> Bool {
  match (shorter, longer) {
    (:best(before), :best(after)) => before.total == after.total
    (:best(_), :unfinished(_, _)) => false
    (:unfinished(before, _), :best(after)) => before.total <= after.total
    (:unfinished(before, earlier_ceiling), :unfinished(after, ceiling)) =>
      before.total <= after.total and ceiling <= earlier_ceiling
  }
}

// Whatever a refusal says is true. Each of them means that no menu is allowed, or else the rules
// have a mistake.
pub spec fn is_true_refusal(
  refusal: InvalidRules,
  market: Market,
  limit: Int,
  rules: HouseRules,
) -> Bool {
  match refusal {
    :mistake(_) => not has_no_mistake(rules, market.options)
    :impossible => has_no_mistake(rules, market.options) and is_impossible(market, limit, rules)
    :too_few_changes(fewest) => has_no_mistake(rules, market.options)
      and rules.max_changes is some(most)
      and most < fewest
      and needs_at_least(fewest, market, limit, rules)
      and any menu: Menu {
        fits(SpecMap.of(menu), market, limit, rules)
          and changes_to(SpecMap.of(menu), market, rules) == fewest
      }
  }
}
