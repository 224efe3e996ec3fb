import assortment { CustomerType, Market, Option }
import ./cafe { cafe }

fn checked(options: [Option], customers: [CustomerType]) -> Market {
  claim never panics
  claim if succeeds { result.options == options and result.customers == customers }

  Market(options, customers)
}

fn main() {
  market = checked(cafe().options, cafe().customers)
  Console.print("{market.customers[0].count * market.options[0].prices[0].margin}")
}
