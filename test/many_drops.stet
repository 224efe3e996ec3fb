// The search offers both of each pair of twins, and then half of its menu has to be dropped.
import assortment { CustomerType, Market, Option, Preference, Price, best_menu }

const pairs = 50_000

fn ranks(names: [Text]) -> CustomerType {
  CustomerType {
    name: names.join(">"),
    count: 1,
    ranking: names.map(option => Preference { option }),
  }
}

fn main() -> u8 {
  var options = List<Option>(), customers = List<CustomerType>()
  for pair in 0..pairs {
    twins: List<Text> = ["left {pair}", "right {pair}"]
    for name in twins {
      options.push(Option { name, prices: [Price { amount: 1, margin: 1 }] })
    }

    customers.append([ranks(twins), ranks(twins.reversed())])
  }

  market = Market(options, customers)
  start = Clock.monotonic()
  report = best_menu(market, 2 * pairs)
  taken = Clock.monotonic() - start
  if report.total == 2 * pairs and report.menu.size == pairs and taken < 8s { return 0 }

  Log.line("{report.menu.size} options earn {report.total}, in {taken}")
  1
}
