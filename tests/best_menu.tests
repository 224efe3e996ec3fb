import assortment {
  CustomerType, Effect, Market, Preference, Price, Report, best_menu, best_menu_within, evaluate,
}
import random
import /test/helpers/answers { amounts, ceiling_of, offers_of, report_of }
import /test/helpers/markets { option, ranks }
import ./model { plain_best_total, plain_pick, plain_shared_best_total, plain_total }
import ./samples { cafe, crowded_market, random_market, side_by_side }

test "a cheap option is left off when it would steal, though there's room for it" {
  report = best_menu(cafe(), 3)
  expect amounts(report) == [("latte", 500), ("tea", 250)] and report.total == 28_200
}

test "the menu is in the market's order, whichever option earns the most" (seed: u64) {
  var rng = random.new(seed)
  market = crowded_market(edit rng)
  limit = Size(rng.between(2, 5))
  cut_short = report_of(best_menu_within(market, limit, 0))
  for menu in [best_menu(market, limit).menu, cut_short.menu] {
    expect menu.keys() == market.options.map(each => each.name).filter(name => menu.has(name))
  }
}

test "the limit is kept, and may be any size" {
  expect amounts(best_menu(cafe(), 0)) == []
  expect amounts(best_menu(cafe(), 1)) == [("latte", 500)]
  expect amounts(best_menu(cafe(), 1 << 56)) == [("latte", 500), ("tea", 250)]
}

test "additions are listed though the menu is full" {
  report = best_menu(cafe(), 1)
  expect amounts(report) == [("latte", 500)] and report.total == 24_500
  expect report.effects == [
    Effect { option: "latte", change: :reprice(Price { amount: 400, margin: 250 }), gain: -7000 },
    Effect { option: "latte", change: :drop, gain: -24_500 },
    Effect { option: "drip", change: :add(Price { amount: 200, margin: 100 }), gain: -12_000 },
    Effect { option: "tea", change: :add(Price { amount: 250, margin: 180 }), gain: 3700 },
    Effect { option: "tea", change: :add(Price { amount: 300, margin: 230 }), gain: -1200 },
  ]
}

test "prices may be listed in any order, types may share a name, and a range may match no price" {
  any_tea = Preference { option: "tea" }
  cheap_tea = Preference { ..any_tea, max_price: 250 }
  unlisted_tea = Preference { ..any_tea, min_price: 260, max_price: 290 }
  market = Market(
    [option("tea", [(300, 230), (250, 180)])],
    [
      CustomerType { name: "readers", count: 2, ranking: [any_tea] },
      CustomerType { name: "readers", count: 3, ranking: [cheap_tea] },
      CustomerType { name: "sticklers", count: 9, ranking: [unlisted_tea] },
    ],
  )

  report = best_menu(market, 1)
  expect amounts(report) == [("tea", 250)] and report.total == 900
  expect report.picks.map(pick => pick.earned) == [360, 540, 0] and report.picks[2].offer is none
  expect report.effects == [
    Effect { option: "tea", change: :reprice(Price { amount: 300, margin: 230 }), gain: -440 },
    Effect { option: "tea", change: :drop, gain: -900 },
  ]
}

// The middle option earns the most alone, and no single change leads from it to the best pair.
fn tempting_middle() -> Market {
  options = ["left", "middle", "right"].map(name => option(name, [(1, 1)]))
  Market(options, [
    ranks(4, ["middle", "left"]),
    ranks(4, ["middle", "right"]),
    ranks(3, ["left"]),
    ranks(3, ["right"]),
  ])
}

test "the best pair needn't have the best single option" {
  market = tempting_middle()
  expect amounts(best_menu(market, 1)) == [("middle", 1)]
  expect amounts(best_menu(market, 2)) == [("left", 1), ("right", 1)]
}

test "nothing is offered when nothing earns" {
  options = [option("loss", [(1, -1)]), option("free", [(0, 0)]), option("unwanted", [(9, 9)])]
  market = Market(options, [ranks(5, ["loss", "free"]), ranks(0, ["unwanted"])])
  expect amounts(best_menu(market, 3)) == []
  expect best_menu(Market([], []), 3) == Report { menu: Map(), total: 0, picks: [], effects: [] }
}

test "an option that nobody buys may have any margin" {
  market = Market([option("gem", [(1, (1 << 62) - 1)])], [ranks(each(0, 1), ["gem"])])
  expect best_menu(market, 1).menu.size == market.customers[0].count
}

fn expect_best(market: Market, limit: Size) {
  report = best_menu(market, limit)
  expect report.total == plain_best_total(market, limit)
  expect report.total == plain_total(market, report.menu)
  expect report.picks.map(pick => pick.offer?.option)
    == market.customers.map(customer => plain_pick(customer, report.menu))

  expect evaluate(market, offers_of(report.menu)) == report
}

test "no menu beats the best one" (seed: u64) {
  var rng = random.new(seed)
  size = Size(rng.between(1, 7))
  expect_best(random_market(edit rng, size), Size(rng.between(1, size)))
}

test "one cent decides between menus whose totals are nearly the largest allowed" (seed: u64) {
  var rng = random.new(seed)
  market = random_market(edit rng, 6, unit: 600_000_000_000_000, jitter: 3)
  expect_best(market, Size(rng.between(1, 6)))
}

test "the best menu of 49 options is found, though a thousand branches don't reach it" {
  set_time_limit(120s)
  var rng = random.new(4)
  parts = List.filled_by(7, at => crowded_market(edit rng, "{at}."))
  market = side_by_side(parts)
  best = plain_shared_best_total(parts, 21)
  expect best_menu(market, 21).total == best
  expect best_menu_within(market, 21, 1000) is :unfinished(report, ceiling)
    and report.total < best <= ceiling
}

test "a search that's cut short says so, and how much more there might be" {
  market = tempting_middle()
  :unfinished(report, ceiling) = best_menu_within(market, 2, 0) else panic("it can't have finished")
  expect report.total == 11 and ceiling == 14
  expect best_menu_within(market, 2, 100) == :best(best_menu(market, 2))
}

test "a menu is called the best only if it is, and no single change improves any" (seed: u64) {
  var rng = random.new(seed)
  market = crowded_market(edit rng)
  limit = Size(rng.between(0, 4))
  best = plain_best_total(market, limit)
  outcome = best_menu_within(market, limit, Size(rng.below(4)))
  (report, ceiling) = (report_of(outcome), ceiling_of(outcome))
  expect report.menu.size <= limit and report.total <= best <= ceiling
  for effect in report.effects {
    var next = copy report.menu
    match effect.change {
      :add(price) | :reprice(price) => next[effect.option] = price
      :drop => next.swap_remove(effect.option)
    }

    expect plain_total(market, next) == report.total + effect.gain
    expect effect.gain <= 0 or next.size > limit
  }
}
