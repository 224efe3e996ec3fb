// Markets that several tests share.
import assortment { CustomerType, Market, Option, Preference, Price }

// Each price is an amount and a margin.
pub fn option(name: Str, prices: [(Int, Int)]) -> Option {
  Option { name, prices: prices.map(((amount, margin)) => Price { amount, margin }) }
}

// A customer type that doesn't mind prices.
pub fn ranks(count: Int, names: [Str]) -> CustomerType {
  CustomerType { name: names.join(">"), count, ranking: names.map(option => Preference { option }) }
}

// Commuters would rather have drip than a dear latte, and students only buy what's cheap.
pub fn cafe() -> Market {
  options = [
    option("latte", [(400, 250), (500, 350)]),
    option("drip", [(200, 100)]),
    option("tea", [(250, 180), (300, 230)]),
  ]

  commuters = [
    Preference { option: "latte", max_price: 400 },
    Preference { option: "drip" },
    Preference { option: "latte" },
  ]

  students = [Preference { option: "drip" }, Preference { option: "tea", max_price: 250 }]
  Market(options, [
    CustomerType { name: "commuters", count: 60, ranking: commuters },
    CustomerType { name: "students", count: 30, ranking: students },
    CustomerType { ..ranks(10, ["tea", "latte"]), name: "readers" },
  ]) catch e {
    panic("{e}")
  }
}
