// What a caller describes: the options that could be offered, and the customers who would choose.
// Money is a whole number of any one unit, such as cents.
import ./rules { head_count, is_small_enough, is_valid_market }

// The margin is what one sale at this price earns. It may be zero or negative.
pub data Price { amount: Int, margin: Int }

pub data Option { name: Text, prices: List<Price> }

// One place in a ranking. It counts only while the option is offered at a price in this range, so
// an option may have a high place when it's cheap and a lower one when it's dear.
pub data Preference {
  option: Text,
  min_price: Int = Int.min_value(),
  max_price: Int = Int.max_value(),
}

// The ranking starts with the favorite. These customers buy nothing that it leaves out.
pub data CustomerType { name: Text, count: Int, ranking: List<Preference> }

// Options and customers that have been checked against each other.
pub type Market { pub readonly options: List<Option>, pub readonly customers: List<CustomerType> }
  claim is_valid_market(@options, @customers)

pub type InvalidMarket =
  | repeated_option(Text)
  | repeated_price(Text, Int)
  | negative_count(Text)
  | unknown_option(Text, Text)
  | empty_price_range(Text, Text)
  | too_large

InvalidMarket is Shown {
  fn text(self) -> Text {
    match self {
      :repeated_option(option) => "two options are named {option}"
      :repeated_price(option, amount) => "{option} lists the price {amount} twice"
      :negative_count(customer) => "{customer} has a negative count"
      :unknown_option(customer, option) => "{customer} ranks {option}, which isn't an option"
      :empty_price_range(customer, option) =>
        "{customer} ranks {option} with a min_price above its max_price"
      :too_large => "a margin, or the number of customers times a margin, is over {max_total} in size, ignoring signs"
    }
  }
}

// The difference between two totals has to fit in an Int too.
pub const max_total = (1 << 62) - 1

pub fn Market.new(options: [Option], customers: [CustomerType]) -> Market fails InvalidMarket {
  claim never panics
  claim succeeds == is_valid_market(options, customers)
  claim if succeeds { result.options == options and result.customers == customers }

  var names = Set<Text>()
  for at, option in options {
    invariant every name: Text {
      names.has(name) == options[..at].any(each => each.name == name)
    }

    if not names.add(option.name) { fail :repeated_option(option.name) }
    check_prices(option)
  }

  for customer in customers { check_customer(customer, names) }
  check_size(options, customers)
  Market { options, customers }
}

pub fn Preference.accepts(self, price: Price) -> Bool { @min_price <= price.amount <= @max_price }

fn check_prices(option: Option) fails InvalidMarket {
  claim succeeds == option.prices.all_distinct(price => price.amount)

  var amounts = Set<Int>()
  for at, price in option.prices {
    invariant every amount: Int {
      amounts.has(amount) == option.prices[..at].any(each => each.amount == amount)
    }

    if not amounts.add(price.amount) { fail :repeated_price(option.name, price.amount) }
  }
}

// A misspelled name or a backward range would otherwise lose these customers without a word.
fn check_customer(customer: CustomerType, names: Set<Text>) fails InvalidMarket {
  if customer.count < 0 { fail :negative_count(customer.name) }
  for preference in customer.ranking {
    if not names.has(preference.option) { fail :unknown_option(customer.name, preference.option) }
    if preference.min_price > preference.max_price {
      fail :empty_price_range(customer.name, preference.option)
    }
  }
}

// Refuses a market unless every total would fit even if everyone paid the largest margin.
fn check_size(options: [Option], customers: [CustomerType]) fails InvalidMarket {
  proved require every customer in customers { customer.count >= 0 }
  claim succeeds == every option in options {
    every price in option.prices { is_small_enough(price.margin, head_count(customers)) }
  }

  largest_margin = largest_margin_in(options)
  var room = max_total
  for at, customer in customers {
    invariant 0 <= room == max_total - head_count(customers[..at]) * largest_margin

    most = customer.count.checked_mul(largest_margin) else fail :too_large
    if most > room { fail :too_large }
    room -= most
  }
}

// Ignores signs.
fn largest_margin_in(options: [Option]) -> Int fails InvalidMarket {
  claim succeeds == every option in options {
    every price in option.prices { -max_total <= price.margin <= max_total }
  }

  claim if succeeds {
    0 <= result <= max_total and every option in options {
      every price in option.prices { -result <= price.margin <= result }
    }
  }

  claim if succeeds {
    result == 0 or any option in options {
      any price in option.prices { max(price.margin, -price.margin) == result }
    }
  }

  var largest_margin = 0
  for option in options {
    for price in option.prices {
      if not (-max_total <= price.margin <= max_total) { fail :too_large }
      largest_margin = max(largest_margin, price.margin.abs())
    }
  }

  largest_margin
}
