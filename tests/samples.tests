// Markets that several tests share.
import assortment {
  Category, CustomerType, HouseRules, Market, Option, Preference, Price, Requirement,
}
import random
import /test/helpers/markets { option, ranks }

// Commuters would rather have drip than a dear latte, and students only buy what's cheap.
pub fn cafe() -> Market {
  options = [
    option("latte", [(400, 250), (500, 350)]),
    option("drip", [(200, 100)]),
    option("tea", [(250, 180), (300, 230)]),
  ]

  commuters = [
    Preference { option: "latte", max_price: 400 },
    Preference { option: "drip" },
    Preference { option: "latte" },
  ]

  students = [Preference { option: "drip" }, Preference { option: "tea", max_price: 250 }]
  Market(options, [
    CustomerType { name: "commuters", count: 60, ranking: commuters },
    CustomerType { name: "students", count: 30, ranking: students },
    CustomerType { ..ranks(10, ["tea", "latte"]), name: "readers" },
  ]) catch e {
    panic("{e}")
  }
}

// The cafe, with water that loses money and soda that nobody wants.
pub fn full_cafe() -> Market {
  options = cafe().options + [option("water", [(50, -20)]), option("soda", [(150, 90)])]
  customers = cafe().customers + [CustomerType { ..ranks(5, ["water"]), name: "walkers" }]
  Market(options, customers) catch e { panic("{e}") }
}

// A category that's named after its options, which are written as in "water soda".
pub fn category(options: Str, least: Size, most: Size) -> Category {
  Category { name: options, options: options.words().map(name => "{name}"), least, most }
}

// A small, untidy market. It has losses, empty counts, options with no price, and rankings that
// name an option twice. Each margin is a multiple of `unit`, plus less than `jitter`.
pub fn random_market(edit rng: random.Rng, size: Size, unit: Int = 1, jitter: Int = 1) -> Market {
  spread = rng.between(2, 40)
  var options = List<Option>()
  for at in 0..size {
    var prices = List<Price>()
    for amount in 0..rng.below(4) {
      margin = rng.between(-spread / 4, spread) * unit + rng.below(jitter)
      prices.push(Price { amount, margin })
    }

    options.push(Option { name: "{at}", prices })
  }

  var customers = List<CustomerType>()
  for at in 0..rng.below(4 * size + 1) {
    var ranking = List<Preference>()
    for _ in 0..rng.below(size + 1) {
      min_price = if rng.chance(0.2) { rng.below(3) } else { 0 }
      max_price = if rng.chance(0.5) { rng.between(min_price, 2) } else { 2 }
      ranking.push(Preference { option: "{rng.below(size)}", min_price, max_price })
    }

    customers.push(CustomerType { name: "{at}", count: rng.below(8), ranking })
  }

  Market(options, customers) catch e { panic("{e}") }
}

// A market with few enough menus to try them all, where the options compete so closely that the
// search has to branch. Each option's name starts with the prefix.
pub fn crowded_market(edit rng: random.Rng, prefix: Str = "") -> Market {
  options = List.filled_by(7, at => {
    margin = rng.between(5, 10)
    option("{prefix}{at}", [(0, margin), (1, margin + rng.between(2, 8))])
  })

  customers = List.filled_by(30, at => {
    ranking =
      rng.sample(options, 4).map(each => Preference { option: each.name, max_price: rng.below(2) })
    CustomerType { name: "{at}", count: rng.between(1, 3), ranking }
  })

  Market(options, customers) catch e { panic("{e}") }
}

// One market that has all the options and customers of several.
pub fn side_by_side(parts: [Market]) -> Market {
  options = parts.flat_map(part => part.options)
  Market(options, parts.flat_map(part => part.customers)) catch e { panic("{e}") }
}

// Any mix of house rules without a mistake. They may be empty or impossible, and today's menu often
// breaks them.
pub fn random_rules(edit rng: random.Rng, market: Market) -> HouseRules {
  var rules = HouseRules {}
  for at in 0..rng.below(4) {
    least = Size(rng.below(2) * rng.below(3))
    rules.categories.push(Category { name: "{at}", options: [], least, most: least + rng.below(3) })
  }

  (required_share, todays_share) = (0.15 * F64(rng.below(3)), 0.4 * F64(rng.below(3)))
  for option in market.options {
    if edit rules.categories.get(rng.below(rules.categories.size + 1)) is some(home) {
      home.options.push(option.name)
    }

    if rng.chance(required_share) {
      amount = if rng.chance(0.5) { rng.choice(option.prices)?.amount } else { none }
      rules.required.push(Requirement { option: option.name, amount })
    }

    if rng.chance(todays_share) and rng.choice(option.prices) is some(price) {
      rules.today.push((option.name, price.amount))
    }
  }

  rng.shuffle(edit rules.today)
  if rng.chance(0.6) { rules.max_changes = Size(rng.below(6)) }
  rules
}
