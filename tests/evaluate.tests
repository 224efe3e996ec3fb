import assortment { Effect, InvalidMenu, Market, Offer, Pick, Preference, Price, Report, evaluate }
import /test/helpers/markets { option, ranks }
import ./samples { cafe }

fn picked(report: Report) -> List<Text> { report.picks.map(pick => pick.offer?.option else "-") }

test "each type takes its highest-ranked offer, even when another would earn more" {
  report = evaluate(cafe(), [("latte", 500), ("drip", 200)])
  expect picked(report) == ["drip", "drip", "latte"]
  expect report.total == 60 * 100 + 30 * 100 + 10 * 350

  latte = Offer { option: "latte", price: Price { amount: 500, margin: 350 } }
  expect report.picks[2] == Pick { customer: "readers", count: 10, offer: latte, earned: 3500 }
}

test "a price can move an option up or down a ranking, or out of it" {
  expect picked(evaluate(cafe(), [("latte", 400), ("drip", 200)])) == ["latte", "drip", "latte"]
  expect picked(evaluate(cafe(), [("latte", 500), ("tea", 250)])) == ["latte", "tea", "tea"]
  expect picked(evaluate(cafe(), [("latte", 500), ("tea", 300)])) == ["latte", "-", "tea"]
}

test "some customers won't take an option that's too cheap" {
  var snobs = ranks(2, [])
  snobs.ranking.push(Preference { option: "wine", min_price: 30 })
  market = Market([option("wine", [(29, 9), (30, 10)])], [snobs])
  expect evaluate(market, [("wine", 29)]).total == 0
  expect evaluate(market, [("wine", 30)]).total == 20
}

test "nobody buys from an empty menu" {
  report = evaluate(cafe(), [])
  expect picked(report) == ["-", "-", "-"] and report.total == 0
}

test "a sale at a loss counts against the total" {
  market = Market([option("sample", [(0, -7)])], [ranks(3, ["sample"])])
  expect evaluate(market, [("sample", 0)]).total == -21
}

test "a menu may have only listed prices, and one for each option" {
  expect evaluate(cafe(), [("mocha", 400)]) fails :not_listed("mocha", 400)
  expect evaluate(cafe(), [("latte", 450)]) fails :not_listed("latte", 450)
  expect evaluate(cafe(), [("latte", 400), ("latte", 500)]) fails :offered_twice("latte")
  expect "{InvalidMenu.not_listed("latte", 450)}" == "latte isn't listed at the price 450"
  expect "{InvalidMenu.offered_twice("latte")}" == "latte is on the menu twice"
}

test "each listed price has an effect, which counts what it steals from the others" {
  report = evaluate(cafe(), [("latte", 500), ("tea", 250)])
  expect report.total == 60 * 350 + 30 * 180 + 10 * 180
  expect report.effects == [
    Effect { option: "latte", change: :reprice(Price { amount: 400, margin: 250 }), gain: -6000 },
    Effect { option: "latte", change: :drop, gain: -21_000 },
    Effect { option: "drip", change: :add(Price { amount: 200, margin: 100 }), gain: -17_400 },
    Effect { option: "tea", change: :drop, gain: -5400 + 1700 },
    Effect { option: "tea", change: :reprice(Price { amount: 300, margin: 230 }), gain: -4900 },
  ]
}

test "the menu keeps the order that it's given in, and the effects are in the market's" {
  report = evaluate(cafe(), [("tea", 250), ("latte", 500)])
  expect report.menu.keys() == ["tea", "latte"] and report.total == 28_200
  expect report.effects.map(effect => effect.gain) == [-6000, -21_000, -17_400, -3700, -4900]
}

test "an effect is exact from the lowest total to the highest" {
  most = (1 << 62) - 1
  options = [option("gift", [(0, -most)]), option("gem", [(1, most)])]
  market = Market(options, [ranks(1, ["gift", "gem"])])
  report = evaluate(market, [("gift", 0), ("gem", 1)])
  expect report.total == -most and report.effects[0].gain == 2 * most
}
