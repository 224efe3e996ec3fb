// Chooses which options to offer, and at which listed prices, when each customer takes their
// favorite available option and adding one can steal from another.

pub module

import ./effects
import ./house as houses
import ./listing { Listing }
import ./market as markets
import ./nearest
import ./own_menu { solve_from }
import ./picks
import ./promises {
  is_sound, is_sound_under, is_sound_without_rules, is_true_outcome, is_true_refusal, report_in,
}
import ./report as reports { has_its_effects, is_credited, report_on }
import ./rules {
  has_listed_prices, has_no_mistake, is_ceiling, is_ceiling_under, is_valid_menu, matches_today,
}
import ./search as searches
import ./solve { Task }
import ./trial { Trial }

pub type Price = markets.Price
pub type Option = markets.Option
pub type Preference = markets.Preference
pub type CustomerType = markets.CustomerType
pub type Market = markets.Market
pub type InvalidMarket = markets.InvalidMarket
pub type Requirement = houses.Requirement
pub type Category = houses.Category
pub type HouseRules = houses.HouseRules
pub type Mistake = houses.Mistake
pub type InvalidRules = nearest.InvalidRules
pub type Menu = picks.Menu
pub type Offer = picks.Offer
pub type Pick = picks.Pick
pub type Change = trial.Change
pub type Effect = effects.Effect
pub type Report = reports.Report
pub type Outcome = solve.Outcome

pub type InvalidMenu = not_listed(Text, Int) | offered_twice(Text)

InvalidMenu is Shown {
  fn text(self) -> Text {
    match self {
      :not_listed(option, amount) => "{option} isn't listed at the price {amount}"
      :offered_twice(option) => "{option} is on the menu twice"
    }
  }
}

// Returns the menu with the highest total among those with at most `limit` options. At worst, the
// time that it takes grows exponentially with the number of options.
pub fn best_menu(market: Market, limit: Size) -> Report uses nothing {
  claim never panics
  claim is_sound(result, market, limit)
  claim is_ceiling(result.total, market, limit)

  report = Task.of_limit(limit).solve(market)
  proof is_sound_without_rules(report, market, limit)
  report
}

// Like `best_menu`, but stops after visiting `max_branches`, for a market that would take too long.
// It returns `:best(report)`, or `:unfinished(report, ceiling)` if a better menu may exist.
// Allowing more branches never gives a lower total or a higher ceiling.
pub fn best_menu_within(market: Market, limit: Size, max_branches: Size) -> Outcome uses nothing {
  claim never panics
  claim match result {
    :best(report) => is_sound(report, market, limit)
    :unfinished(report, ceiling) => is_sound(report, market, limit) and report.total < ceiling
  }

  claim match result {
    :best(report) => is_ceiling(report.total, market, limit)
    :unfinished(_, ceiling) => is_ceiling(ceiling, market, limit)
  }

  // It keeps to its budget, and doesn't give up while any is left.
  claim searches.Search.visit.calls.size <= max_branches
  claim if result is :unfinished(_, _) { searches.Search.visit.calls.size == max_branches }

  outcome = Task.of_limit(limit).solve_within(market, max_branches)
  proof is_sound_without_rules(report_in(outcome), market, limit)
  outcome
}

// Like `best_menu`, but among the menus that keep some house rules as well as the limit. It fails
// if the rules have a mistake, or if no menu keeps them.
pub fn best_menu_keeping(market: Market, limit: Size, rules: HouseRules) -> Report
    fails InvalidRules uses nothing {
  claim never panics
  claim if fails refusal { is_true_refusal(refusal, market, limit, rules) }
  claim if succeeds { has_no_mistake(rules, market.options) }
  claim if succeeds { is_sound_under(result, market, limit, rules) }
  claim if succeeds { is_ceiling_under(result.total, market, limit, rules) }

  Task(market, limit, rules).solve(market)
}

// Like `best_menu_within`, but with house rules. Whatever `max_branches` is, it fails just when
// `best_menu_keeping` would, and its menu earns at least as much as today's if that's allowed.
pub fn best_menu_keeping_within(
  market: Market,
  limit: Size,
  rules: HouseRules,
  max_branches: Size,
) -> Outcome fails InvalidRules uses nothing {
  claim never panics
  claim if fails refusal { is_true_refusal(refusal, market, limit, rules) }
  claim if succeeds { has_no_mistake(rules, market.options) }
  claim if succeeds { is_true_outcome(result, market, limit, rules) }
  claim if succeeds { matches_today(report_in(result).total, market, limit, rules) }

  // It keeps to its budget, and doesn't give up while any is left.
  claim searches.Search.visit.calls.size <= max_branches
  claim if succeeds and result is :unfinished(_, _) {
    searches.Search.visit.calls.size == max_branches
  }

  Task(market, limit, rules).solve_within(market, max_branches)
}

// Like `best_menu_within`, but with a menu of your own, written as for `evaluate`. If that's within
// the limit, the answer earns at least as much. Whether or not it is, the total is no lower and the
// ceiling no higher than without it.
pub fn best_menu_within_from(
  market: Market,
  limit: Size,
  max_branches: Size,
  offers: [(Str, Int)],
) -> Outcome fails InvalidMenu uses nothing {
  claim never panics
  claim succeeds == is_valid_menu(market.options, offers)
  claim if succeeds { is_sound(report_in(result), market, limit) }
  claim if succeeds {
    match result {
      :best(report) => is_ceiling(report.total, market, limit)
      :unfinished(report, ceiling) => report.total < ceiling and is_ceiling(ceiling, market, limit)
    }
  }

  // It keeps to its budget, and doesn't give up while any is left.
  claim searches.Search.visit.calls.size <= max_branches
  claim if succeeds and result is :unfinished(_, _) {
    searches.Search.visit.calls.size == max_branches
  }

  outcome = solve_from(menu_of(market, offers), market, Task.of_limit(limit), max_branches)
  proof is_sound_without_rules(report_in(outcome), market, limit)
  outcome
}

// Like `best_menu_within_from`, but with house rules. The answer earns at least as much as your
// menu if that's allowed. If the rules and your menu are both at fault, it's the rules that are
// refused.
pub fn best_menu_keeping_within_from(
  market: Market,
  limit: Size,
  rules: HouseRules,
  max_branches: Size,
  offers: [(Str, Int)],
) -> Outcome fails InvalidRules | InvalidMenu uses nothing {
  claim never panics
  claim if succeeds {
    has_no_mistake(rules, market.options) and is_valid_menu(market.options, offers)
  }

  claim if succeeds { is_true_outcome(result, market, limit, rules) }
  claim if succeeds { matches_today(report_in(result).total, market, limit, rules) }

  // It keeps to its budget, and doesn't give up while any is left.
  claim searches.Search.visit.calls.size <= max_branches
  claim if succeeds and result is :unfinished(_, _) {
    searches.Search.visit.calls.size == max_branches
  }

  task = Task(market, limit, rules)
  solve_from(menu_of(market, offers), market, task, max_branches)
}

// Reports on a menu of your own, such as today's. Each offer is an option's name and its price.
pub fn evaluate(market: Market, offers: [(Str, Int)]) -> Report fails InvalidMenu {
  claim never panics
  claim succeeds == is_valid_menu(market.options, offers)
  claim if succeeds {
    is_credited(result, market) and has_its_effects(result, market)
  }

  claim if succeeds { has_listed_prices(SpecMap.of(result.menu), market) }
  claim if succeeds {
    result.menu.size == offers.size
      and every offer in offers { result.menu.get(offer.0)?.amount == offer.1 }
  }

  report_on(market, Trial(market, menu_of(market, offers)))
}

internal fn menu_of(market: Market, offers: [(Str, Int)]) -> Menu fails InvalidMenu {
  claim succeeds == is_valid_menu(market.options, offers)
  claim if succeeds { has_listed_prices(SpecMap.of(result), market) }
  claim if succeeds {
    result.size == offers.size and every offer in offers { result.get(offer.0)?.amount == offer.1 }
  }

  listing = Listing(market)
  var menu = Menu()
  for at, (name, amount) in offers {
    invariant every other: Text {
      menu.has(other) == offers[..at].any(offer => offer.0 == other)
    }

    price = listing.price_of(name, amount) else fail :not_listed(name, amount)
    if menu.put(name, price) is not none { fail :offered_twice(name) }
  }

  menu
}
