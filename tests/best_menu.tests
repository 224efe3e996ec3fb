import assortment { Market, Report, best_menu, evaluate }
import random
import ./model { plain_best_total, plain_pick, plain_total }
import ./samples { cafe, option, random_market, ranks }

fn amounts(report: Report) -> List<(Text, Int)> {
  report.menu.map((name, price) => (name, price.amount))
}

test "a cheap option is left off when it would steal, though there's room for it" {
  report = best_menu(cafe(), 3)
  expect amounts(report) == [("latte", 500), ("tea", 250)] and report.total == 28_200
}

test "the limit is kept, and may be any size" {
  expect amounts(best_menu(cafe(), 0)) == []
  expect amounts(best_menu(cafe(), 1)) == [("latte", 500)]
  expect amounts(best_menu(cafe(), 1 << 56)) == [("latte", 500), ("tea", 250)]
}

test "the best pair needn't have the best single option" {
  options = ["left", "middle", "right"].map(name => option(name, [(1, 1)]))
  market = Market(options, [
    ranks(4, ["middle", "left"]),
    ranks(4, ["middle", "right"]),
    ranks(3, ["left"]),
    ranks(3, ["right"]),
  ])

  expect amounts(best_menu(market, 1)) == [("middle", 1)]
  expect amounts(best_menu(market, 2)) == [("left", 1), ("right", 1)]
}

test "nothing is offered when nothing earns" {
  options = [option("loss", [(1, -1)]), option("free", [(0, 0)]), option("unwanted", [(9, 9)])]
  market = Market(options, [ranks(5, ["loss", "free"]), ranks(0, ["unwanted"])])
  expect amounts(best_menu(market, 3)) == []
  expect best_menu(Market([], []), 3) == Report { menu: Map(), total: 0, picks: [], effects: [] }
}

test "an option that nobody buys may have any margin" {
  market = Market([option("gem", [(1, (1 << 62) - 1)])], [ranks(each(0, 1), ["gem"])])
  expect best_menu(market, 1).menu.size == market.customers[0].count
}

fn expect_best(market: Market, limit: Size) {
  report = best_menu(market, limit)
  expect report.total == plain_best_total(market, limit)
  expect report.total == plain_total(market, report.menu)
  expect report.picks.map(pick => pick.offer?.option)
    == market.customers.map(customer => plain_pick(customer, report.menu))

  expect evaluate(market, report.menu.map((name, price) => (name[..], price.amount))) == report
}

test "no menu beats the best one" (seed: u64) {
  var rng = random.new(seed)
  size = Size(rng.between(1, 7))
  expect_best(random_market(edit rng, size), Size(rng.between(1, size)))
}

test "one cent decides between menus whose totals are nearly the largest allowed" (seed: u64) {
  var rng = random.new(seed)
  market = random_market(edit rng, 6, unit: 600_000_000_000_000, jitter: 3)
  expect_best(market, Size(rng.between(1, 6)))
}
