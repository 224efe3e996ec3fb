// Finds a market's options and prices by name.
import ./market { Market, Option, Price }
import ./rules { has_amount, has_option, is_listed }

pub type Listing { pub readonly options: [Option], positions: Map<Text, Int> }
  claim @options.all_distinct(option => option.name)
  claim every option in @options { @positions.has(option.name) }
  claim every name, at in @positions { 0 <= at < @options.size and @options[at].name == name }

pub fn Listing.new(market: Market) -> Listing {
  claim never panics
  claim result.options == market.options

  var positions = Map<Text, Int>()
  for at, option in market.options { positions[option.name] = at }
  Listing { options: market.options, positions }
}

pub fn Listing.has(self, name: Str) -> Bool {
  claim never panics
  claim result == has_option(@options, name)

  @positions.has(name)
}

// The option's listed price that has this amount, if there's such an option and such a price.
pub fn Listing.price_of(self, name: Str, amount: Int) -> Price? {
  claim never panics
  claim (result is not none) == has_amount(@options, name, amount)
  claim if result is some(price) { price.amount == amount and is_listed(@options, name, price) }

  at = try @positions.get(name)
  @options[at].prices.first_where(price => price.amount == amount)
}

pub fn Listing.positions_of(self, names: [Text]) -> List<Int> {
  proved require every name in names { has_option(@options, name) }
  claim never panics
  claim every at in result { 0 <= at < @options.size }

  names.map(name => @positions[name])
}
