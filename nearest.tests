import random
import ./house { HouseRules, Requirement }
import ./test/helpers/markets { option }
import ./tests/model { plain_changes, plain_fewest_changes, plain_is_allowed }
import ./tests/samples { category, full_cafe, random_market, random_rules }

fn nearest(market: Market, limit: Size, rules: HouseRules) -> Menu {
  nearest_menu(market, House(market, limit, rules))
}

test "it makes the fewest changes, and refuses just when no menu is allowed" (seed: u64) {
  var rng = random.new(seed)
  market = random_market(edit rng, 6)
  (limit, rules) = (Size(rng.below(7)), random_rules(edit rng, market))
  fewest = plain_fewest_changes(market, limit, rules) else {
    expect nearest(market, limit, rules) fails :impossible
    return
  }

  if rules.max_changes is some(most) and most < fewest {
    expect nearest(market, limit, rules) fails :too_few_changes(told) and told == fewest
    return
  }

  menu = nearest(market, limit, rules)
  expect plain_is_allowed(menu, limit, rules) and plain_changes(menu, rules) == fewest
}

test "one drop can serve both a category's most and the limit" {
  today: List<(Text, Int)> = [("latte", 400), ("water", 50), ("soda", 150)]
  rules = HouseRules { today, categories: [category("water soda", 0, 1)], max_changes: 0 }
  expect nearest(full_cafe(), 2, rules) fails :too_few_changes(1)
  expect nearest(full_cafe(), 1, rules) fails :too_few_changes(2)
}

test "an option with no prices can't meet a requirement or a least" {
  market = Market([option("air", [])], [])
  expect nearest(market, 1, HouseRules {
    required: [Requirement { option: "air" }],
  }) fails :impossible

  expect nearest(market, 1, HouseRules { categories: [category("air", 1, 1)] }) fails :impossible
}

test "each refusal says what to mend" {
  expect "{InvalidRules.mistake(:required_twice("tea"))}" == "tea is required twice"
  expect "{InvalidRules.impossible}" == "no menu keeps the limit and the house rules"
  expect "{InvalidRules.too_few_changes(3)}"
    == "no menu keeps the limit and the house rules with fewer than 3 changes"
}
