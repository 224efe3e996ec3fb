import ./market { Price }
import ./tests/samples { cafe, option, ranks }

fn amounts(report: Report) -> List<(Text, Int)> {
  report.menu.map((name, price) => (name, price.amount))
}

test "options are added while they gain and there's room" {
  expect amounts(settle(cafe(), 0, Menu())) == []
  expect amounts(settle(cafe(), 1, Menu())) == [("latte", 500)]
  expect amounts(settle(cafe(), each(2, 3), Menu())) == [("latte", 500), ("tea", 250)]
}

test "a full menu can still be repriced" {
  start: Menu = Map.of_pairs([("latte", Price { amount: 400, margin: 250 })])
  expect amounts(settle(cafe(), 1, start)) == [("latte", 500)]
}

test "an option is dropped if it steals, or if it makes no difference" {
  price = Price { amount: 9, margin: each(1, 5) }
  options = [option("plain", [(9, price.margin)]), option("fancy", [(9, 5)])]
  market = Market(options, [ranks(4, ["plain", "fancy"]), ranks(1, ["fancy"])])
  start: Menu = Map.of_pairs([("plain", price), ("fancy", Price { amount: 9, margin: 5 })])
  expect amounts(settle(market, 2, start)) == [("fancy", 9)]
}

test "of several changes that look as good as each other, only those that still gain are made" {
  options = ["a", "twin", "b", "c"].map(name => option(name, [(1, 5), (2, 5)]))
  market = Market(options, [ranks(1, ["a", "twin"]), ranks(1, ["b"]), ranks(1, ["c"])])
  expect amounts(settle(market, 4, Menu())) == [("a", 1), ("b", 1), ("c", 1)]
  expect amounts(settle(market, 2, Menu())) == [("a", 1), ("b", 1)]
}

test "of several menus, the one that settles highest wins, or the earliest in a tie" {
  options = [option("cheap", [(1, 3)]), option("left", [(1, 4)]), option("twin", [(1, 4)])]
  market = Market(options, [ranks(1, ["cheap", "left", "twin"])])
  [cheap, left, twin] = options.map(each => Map.of_pairs([(each.name, each.prices[0])]))
    else panic("there are three options")

  expect amounts(settle_best(market, 1, twin, [])) == [("twin", 1)]
  expect amounts(settle_best(market, 1, twin, [left])) == [("twin", 1)]
  expect amounts(settle_best(market, 1, cheap, [])) == [("cheap", 1)]
  expect amounts(settle_best(market, 1, cheap, [cheap, Menu(), twin])) == [("left", 1)]
}
