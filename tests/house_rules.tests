// Worked cases of house rules, and a comparison with trying every menu.
import assortment {
  HouseRules, InvalidRules, Market, Price, Report, Requirement, best_menu, best_menu_keeping,
  best_menu_keeping_within, best_menu_within, evaluate,
}
import random
import /test/helpers/answers { offers_of, report_of }
import /test/helpers/markets { option, ranks }
import ./model { expect_settled, plain_best_allowed_total, plain_fewest_changes, plain_total }
import ./each_budget { Question, expect_budgets }
import ./samples {
  cafe, category, crowded_market, full_cafe, random_market, random_rules, side_by_side,
}

// The best menu and its total, as in "latte 500, tea 250: 28200".
fn best(rules: HouseRules, limit: Size = 3, market: Market = full_cafe()) -> Text {
  report = best_menu_keeping(market, limit, rules)
  question = Question { market, limit, rules, best: report.total }
  expect_budgets(question, 20, budget => best_menu_keeping_within(market, limit, rules, budget))
  "{report.menu.map((name, price) => "{name} {price.amount}").join(", ")}: {report.total}"
}

fn expect_refusal(
  refusal: InvalidRules,
  rules: HouseRules,
  limit: Size = 3,
  market: Market = full_cafe(),
) {
  expect best_menu_keeping(market, limit, rules) fails told and told == refusal
  for budget in 0..=20 {
    expect best_menu_keeping_within(market, limit, rules, budget) fails told and told == refusal
  }
}

fn required(option: Str, amount: Int? = none) -> Requirement { Requirement { option, amount } }

test "a required option is offered though it steals, and the report says what that costs" {
  expect best(HouseRules {}) == "latte 500, tea 250: 28200"
  expect best(HouseRules { required: [required("drip")] }) == "latte 400, drip 200: 20500"

  rules = HouseRules { required: [required("drip"), required("latte", 500)] }
  expect best(rules) == "latte 500, drip 200: 12500"

  effects = best_menu_keeping(full_cafe(), 3, rules).effects
  expect effects.size == 7
  expect effects[0].change == :reprice(Price { amount: 400, margin: 250 })
    and effects[0].gain == 8000
  expect effects[2].option == "drip" and effects[2].change == :drop and effects[2].gain == 12_000
}

test "a category gets from its least to its most" {
  expect best(HouseRules { categories: [category("water soda", 1, 2)] })
    == "latte 500, tea 250, soda 150: 28200"
  expect best(HouseRules { categories: [category("water soda", 2, 2)] })
    == "latte 500, water 50, soda 150: 24400"
  expect best(HouseRules { categories: [category("latte drip tea", 0, 1)] }) == "latte 500: 24500"
}

fn best_with_changes(max_changes: Size?) -> Text {
  today: List<(Text, Int)> = [
    ("latte", 400),
    ("drip", 200),
    ("tea", 300),
    ("water", 50),
    ("soda", 150),
  ]
  best(HouseRules { today, max_changes }, 5)
}

test "each change that's allowed is put to its best use, and none is made for nothing" {
  expect best_with_changes(0) == "latte 400, drip 200, tea 300, water 50, soda 150: 20200"
  expect best_with_changes(1) == "latte 400, drip 200, water 50, soda 150: 20400"
  expect best_with_changes(2) == "latte 500, tea 300, water 50, soda 150: 23200"
  expect best_with_changes(3) == "latte 500, tea 250, water 50, soda 150: 28100"
  expect best_with_changes(4) == "latte 500, tea 250, soda 150: 28200"
  expect best_with_changes(5) == "latte 500, tea 250, soda 150: 28200"
  expect best_with_changes(none) == "latte 500, tea 250, soda 150: 28200"
}

test "if today's menu breaks the rules, I'm told how many changes would do" {
  rules = HouseRules {
    required: [required("latte", 500)],
    categories: [category("water soda", 1, 2)],
    today: [("latte", 400), ("drip", 200), ("tea", 300)],
  }

  expect_refusal(:too_few_changes(3), HouseRules { ..rules, max_changes: 2 })
  expect best(HouseRules { ..rules, max_changes: 3 }) == "latte 500, tea 300, soda 150: 23300"
  expect best(HouseRules { ..rules, max_changes: 4 }) == "latte 500, tea 250, soda 150: 28200"
}

test "with no menu for today, the most changes is a second limit" {
  expect best(HouseRules { max_changes: 0 }, 3, cafe()) == ": 0"
  expect best(HouseRules { max_changes: 1 }, 3, cafe()) == "latte 500: 24500"
  expect best(HouseRules { max_changes: 2 }, 3, cafe()) == "latte 500, tea 250: 28200"
}

test "a required option that isn't on today's menu uses a change" {
  rules = HouseRules { required: [required("drip")], max_changes: 0 }
  expect_refusal(:too_few_changes(1), rules, 3, cafe())
  expect best_menu_keeping(cafe(), 3, rules) fails told
    and "{told}" == "no menu keeps the limit and the house rules with fewer than 1 change"
  expect best(HouseRules { ..rules, max_changes: 1 }, 3, cafe()) == "drip 200: 9000"
}

test "rules that no number of changes could keep are impossible" {
  max_changes: Size? = if each(true, false) { 0 } else { none }
  crowded = HouseRules {
    required: [required("latte")],
    categories: [category("water soda", 2, 2)],
    max_changes,
  }

  expect_refusal(:impossible, crowded, 2)
  expect_refusal(:impossible, HouseRules {
    categories: [category("water soda", 3, 4)],
    max_changes,
  })

  banned = HouseRules {
    required: [required("drip")],
    categories: [category("drip", 0, 0)],
    max_changes,
  }

  expect_refusal(:impossible, banned)
}

test "a mistake is refused by name, even if the rules are impossible too" {
  limit = Size(each(0, 3))
  expect_refusal(
    :mistake(:unknown_option("mocha")),
    HouseRules { required: [required("mocha")] },
    limit,
  )
  expect_refusal(
    :mistake(:not_listed("latte", 450)),
    HouseRules { required: [required("latte", 450)] },
    limit,
  )

  overlapping = [category("tea drip", 1, 2), category("tea soda", 1, 2)]
  expect_refusal(:mistake(:categorized_twice("tea")), HouseRules { categories: overlapping }, limit)
  expect_refusal(
    :mistake(:least_above_most("tea drip")),
    HouseRules { categories: [category("tea drip", 2, 1)] },
    limit,
  )
  expect_refusal(
    :mistake(:offered_twice("latte")),
    HouseRules { today: [("latte", 400), ("latte", 500)] },
    limit,
  )
}

test "an option with no prices has none to name, and a category with no options can't have one" {
  market = Market([option("air", [])], [])
  for rules in [HouseRules { required: [required("air", 5)] }, HouseRules { today: [("air", 5)] }] {
    expect_refusal(:mistake(:not_listed("air", 5)), rules, 1, market)
    expect best_menu_keeping(market, 1, rules) fails told
      and "{told}" == "air isn't listed at the price 5"
  }

  expect_refusal(:impossible, HouseRules { categories: [category("", 1, 1)] }, 1, market)
}

test "a small loss is offered if it draws customers from a larger one that's required" {
  market = Market([option("a", [(10, -20)]), option("b", [(10, -5)])], [ranks(5, ["b", "a"])])
  rules = HouseRules { required: [required("a")] }
  expect best(rules, 1, market) == "a 10: -100"
  expect best(rules, 2, market) == "a 10, b 10: -25"
}

test "a total may be as low as a market allows, and rules may have any numbers" {
  most = (1 << 62) - 1
  market =
    Market([option("gift", [(0, -most)]), option("gem", [(1, most)])], [ranks(1, ["gem", "gift"])])
  rules = HouseRules { categories: [category("gift", 1, 1 << 56)], max_changes: 1 << 56 }
  expect best(rules, 1, market) == "gift 0: {-most}"
  expect best(rules, 1 << 56, market) == "gift 0, gem 1: {most}"
  expect_refusal(
    :impossible,
    HouseRules { categories: [category("gift", 1 << 56, 1 << 56)] },
    1 << 56,
    market,
  )
}

fn expect_same_as_trying_every_menu(market: Market, limit: Size, rules: HouseRules) {
  best_total = plain_best_allowed_total(market, limit, rules) else {
    refusal: InvalidRules = match plain_fewest_changes(market, limit, rules) {
      some(fewest) => :too_few_changes(Size(fewest))
      none => :impossible
    }

    expect_refusal(refusal, rules, limit, market)
    return
  }

  report = best_menu_keeping(market, limit, rules)
  expect plain_total(market, report.menu) == best_total
  expect evaluate(market, offers_of(report.menu)) == report
  expect_settled(report.menu, market, limit, rules)
  question = Question { market, limit, rules, best: best_total }
  expect_budgets(question, 4, budget => best_menu_keeping_within(market, limit, rules, budget))
}

test "no allowed menu of an untidy market beats the best one" (seed: u64) {
  var rng = random.new(seed)
  unit = if rng.chance(0.2) { 600_000_000_000_000 } else { 1 }
  market = random_market(edit rng, Size(rng.between(1, 6)), unit, jitter: 3)
  expect_same_as_trying_every_menu(market, Size(rng.below(7)), random_rules(edit rng, market))
}

test "no allowed menu of a crowded market beats the best one" (seed: u64) {
  set_time_limit(120s)
  var rng = random.new(seed)
  market = crowded_market(edit rng)
  expect_same_as_trying_every_menu(market, Size(rng.between(2, 6)), random_rules(edit rng, market))
}

test "empty rules give the same answers as none" (seed: u64) {
  var rng = random.new(seed)
  market = if rng.chance(0.5) { crowded_market(edit rng) } else { random_market(edit rng, 7) }
  (limit, budget) = (Size(rng.below(6)), Size(rng.below(4)))
  expect best_menu_keeping(market, limit, HouseRules {}) == best_menu(market, limit)
  expect best_menu_keeping_within(market, limit, HouseRules {}, budget)
    == best_menu_within(market, limit, budget)
}

// Dropping a costs nothing and adding d gains the most, but d spoils what's left once a is gone.
fn spoiled_swap(prefix: Str) -> Market {
  (a, b, c, d) = ("{prefix}a", "{prefix}b", "{prefix}c", "{prefix}d")
  options = [(a, 10), (b, 1), (c, 10), (d, 4)].map(((name, margin)) => option(name, [(10, margin)]))
  Market(options, [ranks(10, [a, d, c]), ranks(1, [c]), ranks(1, [b]), ranks(14, [d])]) catch e {
    panic("{e}")
  }
}

fn all_but_d(market: Market) -> List<(Text, Int)> {
  market.options.filter(each => not each.name.ends_with("d")).map(each => (each.name, 10))
}

fn with_no_branches(market: Market, limit: Size, rules: HouseRules) -> Report {
  report_of(best_menu_keeping_within(market, limit, rules, 0))
}

test "a budget of 0 finds a swap that doesn't use the cheapest drop" {
  market = spoiled_swap("")
  rules = HouseRules { today: all_but_d(market), max_changes: 2 }
  exactly_three = HouseRules { ..rules, categories: [category("a b c d", 3, 3)] }
  for report in [with_no_branches(market, 3, rules), with_no_branches(market, 4, exactly_three)] {
    expect report.menu.keys() == ["a", "c", "d"] and report.total == 166
  }
}

test "a budget of 0 finds that swap in each of 100 copies" {
  market = side_by_side(List.filled_by(100, at => spoiled_swap("{at}.")))
  rules = HouseRules { today: all_but_d(market), max_changes: 200 }
  expect with_no_branches(market, 300, rules).total == 16_600
}
