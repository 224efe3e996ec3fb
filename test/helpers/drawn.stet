// Small markets and house rules for the scripts to draw by the thousand.
import assortment {
  Category, CustomerType, HouseRules, Market, Option, Preference, Price, Requirement,
}
import random

// Each option has from 1 to 3 prices, whose amounts count up from 0. A few lose money.
pub fn drawn_option(edit rng: random.Rng, name: Str) -> Option {
  prices = List.filled_by(Size(rng.between(1, 3)), amount => {
    Price { amount, margin: rng.between(-3, 30) }
  })

  Option { name, prices }
}

pub fn drawn_market(edit rng: random.Rng, size: Size) -> Market {
  options = List.filled_by(size, at => drawn_option(edit rng, "option {at}"))
  customers = List.filled_by(Size(rng.between(1, 2 * size)), at => {
    ranking = rng.sample(options, Size(rng.between(1, min(size, 4))))
      .map(option => { Preference { option: option.name, max_price: rng.below(6) } })

    CustomerType { name: "type {at}", count: rng.between(1, 20), ranking }
  })

  Market(options, customers) catch e { panic("{e}") }
}

// Today's menu isn't empty, and often keeps the other rules. A requirement is at any price.
pub fn drawn_rules(edit rng: random.Rng, market: Market) -> HouseRules {
  var rules = HouseRules {}
  for at in 0..rng.below(3) {
    least = Size(rng.below(3))
    rules.categories.push(Category { name: "{at}", options: [], least, most: least + rng.below(4) })
  }

  for option in market.options {
    if edit rules.categories.get(rng.below(rules.categories.size + 1)) is some(home) {
      home.options.push(option.name)
    }

    if rules.today.is_empty() or rng.chance(0.5) {
      rules.today.push((option.name, rng.below(option.prices.size)))
      if rng.chance(0.1) { rules.required.push(Requirement { option: option.name }) }
    }
  }

  if rng.chance(0.7) { rules.max_changes = Size(rng.between(1, 6)) }
  rules
}
