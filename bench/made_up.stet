// Made-up markets to time the package on. Rankings are drawn at random, which is a hard case, since
// few options are plainly better than others.
import assortment { CustomerType, Market, Option, Preference, Price }
import random

// Each option has `prices` prices, and each type ranks `ranked` options.
pub data Shape { options: Size, prices: Size, types: Size, ranked: Size }

pub fn made_up_market(shape: Shape) -> Market {
  var rng = random.new(1)
  options = List.filled_by(shape.options, at => made_up_option(edit rng, "option {at}", shape))
  customers = List.filled_by(shape.types, at => {
    ranking = rng.sample(options, shape.ranked).map(option => {
      Preference { option: option.name, max_price: option.prices[rng.below(shape.prices)].amount }
    })

    CustomerType { name: "type {at}", count: rng.between(1, 100), ranking }
  })

  Market(options, customers)
}

fn made_up_option(edit rng: random.Rng, name: Str, shape: Shape) -> Option {
  cost = rng.between(100, 1000)
  lowest = rng.between(100, 1000)
  prices = List.filled_by(shape.prices, step => {
    margin = lowest + lowest * step / 3
    Price { amount: cost + margin, margin }
  })

  Option { name, prices }
}
