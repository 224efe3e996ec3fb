// Made-up markets to time the package on. Rankings are drawn at random, which is a hard case, since
// few options are plainly better than others.
import assortment { Category, CustomerType, HouseRules, Market, Option, Preference, Price }
import random

// Each option has `prices` prices, and each type ranks `ranked` options.
pub data Shape { options: Size, prices: Size, types: Size, ranked: Size }

pub fn made_up_market(shape: Shape) -> Market {
  var rng = random.new(1)
  options = List.filled_by(shape.options, at => made_up_option(edit rng, "option {at}", shape))
  customers = List.filled_by(shape.types, at => {
    ranking = rng.sample(options, shape.ranked).map(option => {
      Preference { option: option.name, max_price: option.prices[rng.below(shape.prices)].amount }
    })

    CustomerType { name: "type {at}", count: rng.between(1, 100), ranking }
  })

  Market(options, customers)
}

// Each ten options are a category, from 1 to 3, and today's menu has the first two of each at their
// lowest prices.
pub fn made_up_rules(market: Market, max_changes: Size?) -> HouseRules {
  var rules = HouseRules { max_changes }
  for options in market.options.chunks(10) {
    names = options.map(option => option.name)
    rules.categories.push(Category { name: "from {names[0]}", options: names, least: 1, most: 3 })
    for option in options.first_items(2) {
      rules.today.push((option.name, option.prices[0].amount))
    }
  }

  rules
}

fn made_up_option(edit rng: random.Rng, name: Str, shape: Shape) -> Option {
  cost = rng.between(100, 1000)
  lowest = rng.between(100, 1000)
  prices = List.filled_by(shape.prices, step => {
    margin = lowest + lowest * step / 3
    Price { amount: cost + margin, margin }
  })

  Option { name, prices }
}
