// A cafe chooses its drinks and their prices. There's room for all three, but the cheap drip coffee
// would draw the commuters away from lattes. Money is in cents.
import assortment { CustomerType, Effect, Market, Option, Preference, Price, Report }

fn drinks() -> List<Option> {
  [
    Option {
      name: "latte",
      prices: [Price { amount: 400, margin: 250 }, Price { amount: 500, margin: 350 }],
    },
    Option { name: "drip", prices: [Price { amount: 200, margin: 100 }] },
    Option {
      name: "tea",
      prices: [Price { amount: 250, margin: 180 }, Price { amount: 300, margin: 230 }],
    },
  ]
}

fn customers() -> List<CustomerType> {
  latte = Preference { option: "latte" }
  cheap_latte = Preference { option: "latte", max_price: 400 }
  drip = Preference { option: "drip" }
  tea = Preference { option: "tea" }
  cheap_tea = Preference { option: "tea", max_price: 250 }
  [
    CustomerType { name: "commuters", count: 60, ranking: [cheap_latte, drip, latte] },
    CustomerType { name: "students", count: 30, ranking: [drip, cheap_tea] },
    CustomerType { name: "readers", count: 10, ranking: [tea, latte] },
  ]
}

fn describe(effect: Effect) -> Text {
  match effect.change {
    :add(price) => "add {effect.option} at {price.amount}"
    :reprice(price) => "move {effect.option} to {price.amount}"
    :drop => "drop {effect.option}"
  }
}

fn print_report(report: Report) {
  for option, price in report.menu { Console.print("  {option} at {price.amount}") }

  Console.print("Who picks what:")
  for pick in report.picks {
    option = pick.offer?.option else "nothing"
    Console.print("  {pick.count} {pick.customer} take {option}, for {pick.earned}")
  }

  Console.print("What one change would gain:")
  for effect in report.effects { Console.print("  {describe(effect)}: {effect.gain}") }
}

fn main() {
  market = Market(drinks(), customers())
  today = assortment.evaluate(market, [("latte", 400), ("drip", 200), ("tea", 300)])
  best = assortment.best_menu(market, 3)
  Console.print("Today's menu earns {today.total}. The best one earns {best.total}:")
  print_report(best)
}
