// Options that nobody can pick mustn't use up a search's branches.
import assortment {
  Category, CustomerType, HouseRules, Market, Option, Preference, Report, best_menu_keeping,
  best_menu_keeping_within,
}
import /test/helpers/markets { option, ranks }
import ./samples { category }

fn spare_names(count: Size) -> List<Text> { List.filled_by(count, at => "p{at + 1}") }

// The spare options come first, and the drinks after them.
fn drinks(customers: [CustomerType], spare_count: Size = 12) -> Market {
  spares = spare_names(spare_count).map(name => option(name, [(10, 5), (11, 6), (12, 7)]))
  margins = [("water", 1), ("soda", 2), ("latte", 10)]
  options = spares + margins.map(((name, margin)) => option(name, [(10, margin)]))
  Market(options, customers) catch e { panic("{e}") }
}

fn thirsty() -> CustomerType { ranks(1, ["water", "soda", "latte"]) }

// A cold drink is needed, and a budget of 100 has to finish.
fn best_of(market: Market, other_categories: [Category] = []) -> Report {
  rules = HouseRules { categories: [category("water soda", 1, 2)] + other_categories }
  expect best_menu_keeping_within(market, market.options.size, rules, 100) is :best(_)
  best_menu_keeping(market, market.options.size, rules)
}

test "options that nobody ranks don't stall the search, though they're listed first" {
  report = best_of(drinks([thirsty()], Size(each(12, 200))))
  expect report.menu.keys() == ["soda"] and report.total == 2
}

test "nor do options that are ranked, but can never be picked" {
  spares = spare_names(12).map(option => Preference { option })
  too_dear = spares.map(preference => Preference { ..preference, max_price: 9 })
  customers: List<CustomerType> = each(
    [thirsty(), CustomerType { name: "nobody", count: 0, ranking: spares }],
    [thirsty(), CustomerType { name: "misers", count: 5, ranking: too_dear }],
    [CustomerType { ..thirsty(), ranking: thirsty().ranking + spares }],
  )

  report = best_of(drinks(customers))
  expect report.menu.keys() == ["soda"] and report.total == 2
}

test "nor do options that nobody ranks, but a category needs" {
  spares = Category { name: "spares", options: spare_names(12), least: 2, most: 12 }
  report = best_of(drinks([thirsty()]), [spares])
  expect report.menu.size == 3 and report.menu.has("soda") and report.total == 2
  expect spares.options.count(name => report.menu.has(name)) == 2
}
