import ./tests/samples { category, full_cafe }

fn checked(rules: HouseRules) -> House { House(full_cafe(), 3, rules) }

test "rules may be empty, and so may a category" {
  expect checked(HouseRules {}) succeeds
  expect checked(HouseRules { categories: [category("", 0, 9)] }) succeeds
}

test "each rule may name only listed options and prices" {
  expect checked(HouseRules { required: [Requirement { option: "mocha" }] }) fails :unknown_option(
    "mocha"
  )
  expect checked(HouseRules {
    required: [Requirement { option: "latte", amount: 450 }],
  }) fails :not_listed("latte", 450)

  expect checked(HouseRules { categories: [category("tea mocha", 0, 1)] }) fails :unknown_option(
    "mocha"
  )
  expect checked(HouseRules { today: [("mocha", 400)] }) fails :unknown_option("mocha")
  expect checked(HouseRules { today: [("latte", 450)] }) fails :not_listed("latte", 450)
}

test "no rule may name an option twice" {
  latte = Requirement { option: "latte" }
  expect checked(HouseRules {
    required: [latte, Requirement { ..latte, amount: 500 }],
  }) fails :required_twice("latte")

  expect checked(HouseRules {
    today: [("latte", 400), ("latte", each(400, 500))],
  }) fails :offered_twice("latte")

  expect checked(HouseRules {
    categories: [category("tea drip", 0, 1), category("tea", 0, 1)],
  }) fails :categorized_twice("tea")

  expect checked(HouseRules { categories: [category("tea tea", 0, 1)] }) fails :categorized_twice(
    "tea"
  )
}

test "a category needs a name of its own, and a range that isn't backward" {
  twins = [category("tea", 0, 1), Category { ..category("drip", 0, 1), name: "tea" }]
  expect checked(HouseRules { categories: twins }) fails :repeated_category("tea")
  expect checked(HouseRules { categories: [category("tea", 2, 1)] }) fails :least_above_most("tea")
}

test "each mistake says what to mend" {
  expect "{Mistake.unknown_option("mocha")}" == "the house rules name mocha, which isn't an option"
  expect "{Mistake.not_listed("latte", 450)}" == "latte isn't listed at the price 450"
  expect "{Mistake.required_twice("latte")}" == "latte is required twice"
  expect "{Mistake.offered_twice("latte")}" == "latte is on today's menu twice"
  expect "{Mistake.categorized_twice("tea")}" == "tea is listed twice among the categories"
  expect "{Mistake.repeated_category("hot")}" == "two categories are named hot"
  expect "{Mistake.least_above_most("hot")}" == "the category hot has a least above its most"
}
