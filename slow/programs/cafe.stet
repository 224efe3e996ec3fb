// What the programs in this folder share. The best menu is latte at 500, which earns 21,000.
import assortment { CustomerType, Market, Option, Outcome, Preference, Price }

pub fn cafe() -> Market {
  latte = Option { name: "latte", prices: [Price { amount: 500, margin: 350 }] }
  ranking = [Preference { option: "latte" }]
  Market([latte], [CustomerType { name: "regulars", count: 60, ranking }])
}

pub fn total_in(outcome: Outcome) -> Int {
  match outcome {
    :best(report) | :unfinished(report, _) => report.total
  }
}
