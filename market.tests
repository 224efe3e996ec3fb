fn tea(margin: Int = 150) -> Option {
  Option { name: "tea", prices: [Price { amount: 200, margin }] }
}

fn students(count: Int = 5, preference: Preference = Preference { option: "tea" }) -> CustomerType {
  CustomerType { name: "students", count, ranking: [preference] }
}

test "a market may be empty, and so may its parts" {
  expect Market([], []) succeeds
  expect Market([Option { name: "tea", prices: [] }], [students(0)]) succeeds
  expect Market([tea()], [CustomerType { name: "browsers", count: 3, ranking: [] }]) succeeds
}

test "an option's name and its prices can't be ambiguous" {
  expect Market([tea(), tea(90)], []) fails :repeated_option("tea")

  twice = Option { name: "tea", prices: tea().prices + tea(90).prices }
  expect Market([twice], []) fails :repeated_price("tea", 200)
}

test "a mistake in a customer type is refused by name" {
  expect Market([tea()], [students(-1)]) fails :negative_count("students")

  misspelled = Preference { option: "tee" }
  expect Market([tea()], [students(5, misspelled)]) fails :unknown_option("students", "tee")

  backward = Preference { option: "tea", min_price: 201, max_price: 200 }
  expect Market([tea()], [students(5, backward)]) fails :empty_price_range("students", "tea")
}

test "a market is refused just when its totals could pass 2^62 - 1" {
  sign = each(1, -1)
  third = 1_537_228_672_809_129_301
  expect Market([tea(3 * sign)], [students(third - 1), students(1)]) succeeds
  expect Market([tea(3 * sign)], [students(third), students(1)]) fails :too_large
  expect Market([tea(3 * sign)], [students(Int.max_value())]) fails :too_large
  expect Market([tea(each(Int.min_value(), Int.max_value()))], [students(1)]) fails :too_large
}

const too_large_words = "a margin, or the number of customers times a margin, is over 4611686018427387903 in size, ignoring signs"

fn refusal_of(options: [Option], customers: [CustomerType]) -> Text? {
  _ = Market(options, customers) catch e { return "{e}" }
  none
}

test "a margin that's too large by itself isn't blamed on the customers" {
  expect Market([tea(1 << 62)], []) fails :too_large
  expect refusal_of([tea(1 << 62)], []) == too_large_words
  expect Market([tea((1 << 62) - 1)], []) succeeds
}

test "a huge loss isn't refused as if it were a huge gain" {
  expect Market([tea(-(1 << 61))], [students(2)]) fails :too_large
  expect refusal_of([tea(-(1 << 61))], [students(2)]) == too_large_words
}

test "a price range includes both of its ends" {
  preference = Preference { option: "tea", min_price: 2, max_price: 4 }
  accepted = [1, 2, 3, 4, 5].filter(amount => preference.accepts(Price { amount, margin: 0 }))
  expect accepted == [2, 3, 4]
}

test "each refusal says what to mend" {
  expect "{InvalidMarket.repeated_option("tea")}" == "two options are named tea"
  expect "{InvalidMarket.repeated_price("tea", 200)}" == "tea lists the price 200 twice"
  expect "{InvalidMarket.negative_count("kids")}" == "kids has a negative count"
  expect "{InvalidMarket.unknown_option("kids", "tee")}" == "kids ranks tee, which isn't an option"
  expect "{InvalidMarket.empty_price_range("kids", "tea")}"
    == "kids ranks tea with a min_price above its max_price"
  expect "{InvalidMarket.too_large}" == too_large_words
}
