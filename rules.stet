// The words that the package's claims are written in. None of this is compiled, and none of it
// calls the code that it judges. Its arithmetic is exact.
import ./market { CustomerType, Option, Preference, Price }

pub spec fn is_available(preference: Preference, menu: SpecMap<Text, Price>) -> Bool {
  menu.get(preference.option) is some(price)
    and preference.min_price <= price.amount <= preference.max_price
}

// What one customer brings in: the margin of the first available option in their ranking, if any.
pub spec fn margin_of(ranking: [Preference], menu: SpecMap<Text, Price>) -> Int {
  place = ranking.find_where(preference => is_available(preference, menu)) else return 0
  menu.get(ranking[place].option)?.margin else 0
}

pub spec fn total_of(customers: [CustomerType], menu: SpecMap<Text, Price>) -> Int {
  customers.sum(customer => customer.count * margin_of(customer.ranking, menu))
}

pub spec fn is_listed(options: [Option], name: Text, price: Price) -> Bool {
  any option in options { option.name == name and option.prices.has(price) }
}

pub spec fn is_all_listed(options: [Option], menu: Map<Text, Price>) -> Bool {
  every name: Text {
    if menu.get(name) is some(price) { is_listed(options, name, price) }
  }
}
