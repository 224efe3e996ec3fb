import random
import ./house { HouseRules }
import ./market { Price }
import ./nearest { nearest_menu }
import ./test/helpers/answers { amounts }
import ./test/helpers/markets { option, ranks }
import ./tests/model { expect_settled, plain_total }
import ./tests/samples { cafe, full_cafe, random_market, random_rules }
import ./trial { Trial }

test "options are added while they gain and there's room" {
  expect amounts(settle(cafe(), House.of_limit(0), Menu())) == []
  expect amounts(settle(cafe(), House.of_limit(1), Menu())) == [("latte", 500)]
  expect amounts(settle(cafe(), House.of_limit(each(2, 3)), Menu()))
    == [("latte", 500), ("tea", 250)]
}

test "a full menu can still be repriced" {
  start: Menu = Map.of_pairs([("latte", Price { amount: 400, margin: 250 })])
  expect amounts(settle(cafe(), House.of_limit(1), start)) == [("latte", 500)]
}

test "an option is dropped if it steals, or if it makes no difference" {
  price = Price { amount: 9, margin: each(1, 5) }
  options = [option("plain", [(9, price.margin)]), option("fancy", [(9, 5)])]
  market = Market(options, [ranks(4, ["plain", "fancy"]), ranks(1, ["fancy"])])
  start: Menu = Map.of_pairs([("plain", price), ("fancy", Price { amount: 9, margin: 5 })])
  expect amounts(settle(market, House.of_limit(2), start)) == [("fancy", 9)]
}

test "of several changes that look as good as each other, only those that still gain are made" {
  options = ["a", "twin", "b", "c"].map(name => option(name, [(1, 5), (2, 5)]))
  market = Market(options, [ranks(1, ["a", "twin"]), ranks(1, ["b"]), ranks(1, ["c"])])
  expect amounts(settle(market, House.of_limit(4), Menu())) == [("a", 1), ("b", 1), ("c", 1)]
  expect amounts(settle(market, House.of_limit(2), Menu())) == [("a", 1), ("b", 1)]
}

test "of several menus, the one that settles highest wins, or the earliest in a tie" {
  options = [option("cheap", [(1, 3)]), option("left", [(1, 4)]), option("twin", [(1, 4)])]
  market = Market(options, [ranks(1, ["cheap", "left", "twin"])])
  [cheap, left, twin] = options.map(each => Map.of_pairs([(each.name, each.prices[0])]))
    else panic("there are three options")

  expect amounts(settle_best(market, House.of_limit(1), twin, [])) == [("twin", 1)]
  expect amounts(settle_best(market, House.of_limit(1), twin, [left])) == [("twin", 1)]
  expect amounts(settle_best(market, House.of_limit(1), cheap, [])) == [("cheap", 1)]
  expect amounts(settle_best(market, House.of_limit(1), cheap, [cheap, Menu(), twin]))
    == [("left", 1)]
}

test "an option on today's menu stays if nobody picks it, and comes back if that costs nothing" {
  market = full_cafe()
  house = House(market, 5, HouseRules { today: [("soda", 150)] })
  start: Menu = each(Menu(), Map.of_pairs([("soda", Price { amount: 150, margin: 90 })]))
  expect amounts(settle(market, house, start)) == [("latte", 500), ("tea", 250), ("soda", 150)]
}

test "a settled menu keeps the rules, and no allowed change improves it" (seed: u64) {
  var rng = random.new(seed)
  market = random_market(edit rng, 6)
  (limit, rules) = (Size(rng.below(7)), random_rules(edit rng, market))
  house = House(market, limit, rules)
  var start = Trial(market, nearest_menu(market, house) catch _ { return })
  start.put_in_order(market)
  report = settle(market, house, start.menu)
  expect_settled(report.menu, market, limit, rules)
  expect report.total >= plain_total(market, start.menu)
}
