// Short ways for the tests and the scripts to write a market.
import assortment { CustomerType, Option, Preference, Price }

// Each price is an amount and a margin.
pub fn option(name: Str, prices: [(Int, Int)]) -> Option {
  Option { name, prices: prices.map(((amount, margin)) => Price { amount, margin }) }
}

// A customer type that doesn't mind prices. It's named after just its first few options, since some
// rankings have thousands.
pub fn ranks(count: Int, names: [Str]) -> CustomerType {
  ranking = names.map(option => Preference { option })
  CustomerType { name: names.first_items(3).join(">"), count, ranking }
}

pub fn names_of(options: [Option]) -> List<Str> { options.map(option => option.name[..]) }

// The rungs of a ladder, on which a type takes the lowest that's offered. Option oN has one price,
// with an amount and a margin of N.
pub fn rungs(count: Size) -> List<Option> {
  List.filled_by(count, at => option("o{at + 1}", [(at + 1, at + 1)]))
}
