// Worked cases of handing in a menu, and a comparison with trying every menu.
import assortment {
  HouseRules, InvalidMenu, InvalidRules, Market, Menu, Outcome, Report, Requirement,
  best_menu_keeping_within, best_menu_keeping_within_from, best_menu_within, best_menu_within_from,
  evaluate,
}
import random
import /test/helpers/answers { ceiling_of, offers_of, report_of }
import /test/helpers/markets { option, ranks }
import ./model { all_menus, plain_best_allowed_total, plain_is_allowed, plain_total }
import ./each_budget { Question, expect_budgets }
import ./samples { crowded_market, random_market, random_rules }

// With a limit of 3 and no branches, the search takes a and d. The best menu is b, c and d.
fn letters() -> Market {
  margins = [("a", 3), ("b", 5), ("c", 7), ("d", 8), ("e", 5)]
  options = margins.map(((name, margin)) => option(name, [(10, margin)]))
  customers = [ranks(1, ["d"]), ranks(2, ["a"]), ranks(4, ["a", "c"]), ranks(6, ["a", "b"])]
  Market(options, customers) catch e { panic("{e}") }
}

// The options are written as in "d b c".
fn at_ten(options: Str) -> List<(Str, Int)> { options.words().map(name => (name, 10)) }

fn requiring(option: Str) -> HouseRules { HouseRules { required: [Requirement { option }] } }

// The menu and its total, as in "b c d: 66".
fn summary(outcome: Outcome) -> Text {
  report = report_of(outcome)
  "{report.menu.keys().join(" ")}: {report.total}"
}

// Hands in a menu with each budget from 0 to `most`, and also expects that doing so does no harm.
fn checked_outcomes(
  market: Market,
  limit: Size,
  rules: HouseRules,
  offers: [(Str, Int)],
  most: Size,
) -> List<Outcome> {
  best = plain_best_allowed_total(market, limit, rules) else panic("some menu is allowed")
  question = Question { market, limit, rules, own: evaluate(market, offers).menu, best }
  expect_budgets(question, most, budget => {
    outcome = best_menu_keeping_within_from(market, limit, rules, budget, offers)
    without = best_menu_keeping_within(market, limit, rules, budget)
    expect ceiling_of(outcome) <= ceiling_of(without)
    expect report_of(outcome).total > report_of(without).total or outcome == without
    expect best_menu_keeping_within_from(market, limit, rules, budget, offers.reversed()) == outcome
    if rules == HouseRules {} {
      expect best_menu_within_from(market, limit, budget, offers) == outcome
    }

    outcome
  })
}

// The different answers that budgets from 0 to 20 give.
fn answers(own: Str, rules: HouseRules = HouseRules {}) -> List<Text> {
  Set.of(checked_outcomes(letters(), 3, rules, at_ten(own), 20).map(summary)).keys()
}

test "with no menu handed in, a budget of 0 misses the best" {
  outcome = best_menu_within(letters(), 3, 0)
  expect summary(outcome) == "a d: 44" and outcome is :unfinished(_, 72)
  expect report_of(best_menu_keeping_within(letters(), 3, requiring("e"), 0)).total == 44
}

test "a good menu is kept, whatever its order" { expect answers("d b c") == ["b c d: 66"] }

test "a menu is improved, and not just compared" {
  expect evaluate(letters(), at_ten("b c")).total == 58
  expect answers("b c") == ["b c d: 66"]
}

test "a poor menu or an empty one does no harm" {
  expect evaluate(letters(), at_ten("a")).total == 36
  expect answers(each("", "a")) == ["a d: 44", "b c d: 66"]
}

test "a menu that keeps the house rules is kept" {
  expect answers("b c e", requiring("e")) == ["b c e: 58"]
}

test "changes are counted from today's menu, and not from the one that's handed in" {
  expect evaluate(letters(), at_ten("b")).total == 30
  expect answers("b", HouseRules { today: [("b", 10), ("c", 10)], max_changes: 1 }) == ["b c d: 66"]
}

fn expect_menu_refused(offers: [(Str, Int)], refusal: InvalidMenu) {
  for budget in 0..=20 {
    expect best_menu_within_from(letters(), 3, budget, offers) fails told and told == refusal
    for rules in [HouseRules {}, requiring("e")] {
      expect best_menu_keeping_within_from(letters(), 3, rules, budget, offers) fails InvalidMenu(
        told
      ) and told == refusal
    }
  }
}

test "a menu with a mistake is refused, naming the option" {
  expect_menu_refused([("f", 10)], :not_listed("f", 10))
  expect_menu_refused([("a", 11)], :not_listed("a", 11))
  expect_menu_refused([("b", 10), ("b", 10)], :offered_twice("b"))
  expect_menu_refused(at_ten("a b c d f"), :not_listed("f", 10))
}

fn expect_rules_refused(limit: Size, rules: HouseRules, refusal: InvalidRules) {
  for budget in 0..=20 {
    for own in ["f", "b"] {
      expect best_menu_keeping_within_from(
        letters(),
        limit,
        rules,
        budget,
        at_ten(own),
      ) fails InvalidRules(told) and told == refusal
    }
  }
}

test "house rules that are at fault are refused first" {
  expect_rules_refused(3, requiring("g"), :mistake(:unknown_option("g")))
  expect_rules_refused(0, requiring("e"), :impossible)
  expect_rules_refused(3, HouseRules { ..requiring("e"), max_changes: 0 }, :too_few_changes(1))
}

test "the limit and the rules are kept, even if the menu earns more by breaking them" {
  for outcome in checked_outcomes(letters(), 1, HouseRules {}, at_ten("b c d"), 20) {
    expect summary(outcome) == "a: 36"
  }

  expect answers("b c d", requiring("a")) == ["a d: 44"]
  expect answers("b c d", HouseRules { today: [("d", 10)], max_changes: 0 }) == ["d: 8"]
}

test "a menu that's over the limit for nothing still gets as much as it earns" {
  expect evaluate(letters(), at_ten("b c d e")).total == 66
  expect answers("b c d e") == ["b c d: 66"]
}

test "a menu that breaks a house rule is still put to use" {
  expect answers(each("b c", "b c d"), requiring("e")) == ["b c e: 58"]
}

test "an empty menu is accepted where the rules force a loss" {
  market = Market([option("gift", [(0, -7), (1, -6)])], [ranks(3, ["gift"])])
  for outcome in checked_outcomes(market, 1, requiring("gift"), [], 2) {
    expect summary(outcome) == "gift: -18"
  }
}

test "a menu may have a price that loses money" {
  market =
    Market([option("gift", [(10, -7)]), option("gem", [(10, 2)])], [ranks(3, ["gift", "gem"])])
  for outcome in checked_outcomes(market, Size(each(1, 2)), HouseRules {}, at_ten("gift gem"), 2) {
    expect summary(outcome) == "gem: 6"
  }
}

// Hands in one of the best allowed menus, any allowed one, and any menu at all.
fn expect_promises_kept(edit rng: random.Rng, market: Market, limit: Size) {
  rules = if rng.chance(0.4) { HouseRules {} } else { random_rules(edit rng, market) }
  menus = all_menus(market)
  allowed = menus.filter(menu => plain_is_allowed(menu, limit, rules))
  best = allowed.max_by(menu => plain_total(market, menu)) else return
  for own in [best] + rng.sample(allowed, 1) + rng.sample(menus, 1) {
    var offers = offers_of(own)
    rng.shuffle(edit offers)
    _ = checked_outcomes(market, limit, rules, offers, 2)
  }
}

test "any menu of an untidy market can be handed in" (seed: u64) {
  var rng = random.new(seed)
  unit = if rng.chance(0.2) { 600_000_000_000_000 } else { 1 }
  market = random_market(edit rng, Size(rng.between(1, 6)), unit, jitter: 3)
  expect_promises_kept(edit rng, market, Size(rng.below(7)))
}

test "any menu of a crowded market can be handed in" (seed: u64) {
  set_time_limit(120s)
  var rng = random.new(seed)
  market = crowded_market(edit rng)
  expect_promises_kept(edit rng, market, Size(rng.between(2, 6)))
}
