// With no branches to visit, house rules on a market of 90,000 options are kept in a short time,
// even though the changes that look best get in each other's way.
import assortment {
  Category, CustomerType, HouseRules, Market, Option, Requirement, best_menu_keeping_within,
}
import ./helpers/answers { report_of }
import ./helpers/markets { option, ranks }
import ./helpers/timing { is_in_time }

const stalls = 30_000

// Each stall has twins that steal from a dear option. Dropping either twin gains 1, and dropping
// both loses 3. So a stall earns 7 today, and 8 at best.
fn main() -> u8 {
  var options = List<Option>(), customers = List<CustomerType>()
  var rules = HouseRules { max_changes: 2 * stalls }
  for stall in 0..stalls {
    (left, right, dear) = ("left {stall}", "right {stall}", "dear {stall}")
    for (name, margin) in [(left, 1), (right, 1), (dear, 2)] {
      options.push(option(name, [(1, margin)]))
      rules.today.push((name, 1))
    }

    customers.append([ranks(1, [left, dear]), ranks(1, [right, dear]), ranks(5, [left, right])])
    rules.categories.push(Category {
      name: "twins {stall}",
      options: [left, right],
      least: 0,
      most: 2,
    })

    rules.required.push(Requirement { option: dear })
  }

  market = Market(options, customers)
  passed = is_in_time("a budget of 0", 60s, () => {
    outcome = best_menu_keeping_within(market, 3 * stalls, rules, 0) catch e { panic("{e}") }
    report = report_of(outcome)
    if report.total != 8 * stalls { panic("{report.menu.size} options earn {report.total}") }
    report.total
  }, tries: 1)

  if passed { 0 } else { 1 }
}
