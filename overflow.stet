// Why no sum of money overflows: nobody brings in more than the market's largest allowed margin.
import ./market { CustomerType, Market, Price, max_total }
import ./rules { has_listed_prices, head_count, margin_of, total_of }

// The largest margin that these customers could all pay, with a total that still fits.
pub spec fn margin_cap(customers: [CustomerType]) -> Int {
  opaque

  claim 0 <= result <= max_total and head_count(customers) * result <= max_total

  max_total / max(head_count(customers), 1)
}

// What one type earns or loses, ignoring the sign.
pub spec fn stake_of(customer: CustomerType, menu: SpecMap<Text, Price>) -> Int {
  claim result >= 0

  earned = customer.count * margin_of(customer.ranking, menu)
  max(earned, -earned)
}

// If this fits, so does the sum of what any of the types bring in.
pub spec fn stakes_of(customers: [CustomerType], menu: SpecMap<Text, Price>) -> Int {
  customers.sum(customer => stake_of(customer, menu))
}

pub proof fn stakes_fit(market: Market, menu: SpecMap<Text, Price>) {
  require has_listed_prices(menu, market)
  claim stakes_of(market.customers, menu) <= max_total

  stakes_are_capped(market.customers, menu, margin_cap(market.customers))
}

proof fn stakes_are_capped(customers: [CustomerType], menu: SpecMap<Text, Price>, cap: Int) {
  require cap >= 0, every customer in customers { customer.count >= 0 }
  require every name: Text {
    if menu.get(name) is some(price) { -cap <= price.margin <= cap }
  }

  claim stakes_of(customers, menu) <= head_count(customers) * cap

  if customers.last() is some(last) {
    stakes_are_capped(customers[..customers.size - 1], menu, cap)
  }
}

pub proof fn total_fits(market: Market, menu: SpecMap<Text, Price>) {
  require has_listed_prices(menu, market)
  claim total_of(market.customers, menu) <= max_total

  stakes_fit(market, menu)

  // No type brings in more than its stake. Without this step, a user's project may miss the proof.
  total_is_within_stakes(market.customers, menu)
}

proof fn total_is_within_stakes(customers: [CustomerType], menu: SpecMap<Text, Price>) {
  claim total_of(customers, menu) <= stakes_of(customers, menu)

  if not customers.is_empty() {
    total_is_within_stakes(customers[..customers.size - 1], menu)
  }
}
