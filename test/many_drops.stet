// The search offers both of each pair of twins, and then half of its menu has to be dropped.
import assortment { CustomerType, Market, Option, best_menu }
import ./helpers/markets { option, ranks }

const pairs = 50_000

fn main() -> u8 {
  var options = List<Option>(), customers = List<CustomerType>()
  for pair in 0..pairs {
    (left, right) = ("left {pair}", "right {pair}")
    options.append([option(left, [(1, 1)]), option(right, [(1, 1)])])
    customers.append([ranks(1, [left, right]), ranks(1, [right, left])])
  }

  market = Market(options, customers)
  start = Clock.monotonic()
  report = best_menu(market, 2 * pairs)
  taken = Clock.monotonic() - start
  if report.total == 2 * pairs and report.menu.size == pairs and taken < 8s { return 0 }

  Log.line("{report.menu.size} options earn {report.total}, in {taken}")
  1
}
