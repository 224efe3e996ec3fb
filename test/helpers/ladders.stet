// Markets whose options are the rungs of a ladder, on which a type takes the lowest that's offered.
import assortment { CustomerType, Option, Preference, Price }

// Option oN has one price, with an amount and a margin of N.
pub fn rungs(count: Size) -> List<Option> {
  List.filled_by(count, at => {
    Option { name: "o{at + 1}", prices: [Price { amount: at + 1, margin: at + 1 }] }
  })
}

pub fn ranking(options: [Option], count: Int = 1) -> CustomerType {
  ranks = options.map(option => Preference { option: option.name })
  CustomerType { name: "from {options[0].name}", count, ranking: ranks }
}
