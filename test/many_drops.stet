// The search offers both of each pair of twins, and then half of its menu has to be dropped.
import assortment { CustomerType, Market, Option, best_menu }
import ./helpers/markets { option, ranks }
import ./helpers/timing { is_in_time }

const pairs = 50_000

fn main() -> u8 {
  var options = List<Option>(), customers = List<CustomerType>()
  for pair in 0..pairs {
    (left, right) = ("left {pair}", "right {pair}")
    options.append([option(left, [(1, 1)]), option(right, [(1, 1)])])
    customers.append([ranks(1, [left, right]), ranks(1, [right, left])])
  }

  market = Market(options, customers)
  passed = is_in_time("the best menu", 8s, () => {
    report = best_menu(market, 2 * pairs)
    if report.total != 2 * pairs or report.menu.size != pairs {
      panic("{report.menu.size} options earn {report.total}")
    }

    report.total
  }, tries: 1)

  if passed { 0 } else { 1 }
}
