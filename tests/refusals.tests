// Whatever a refusal says has to be true of the data that was refused.
import assortment { CustomerType, Market, Option, Preference, Price }
import random

// Each complaint that would be true, found by checking just what its words say.
fn true_complaints(options: [Option], customers: [CustomerType]) -> List<Text> {
  var complaints = List<Text>()
  heads = customers.sum(customer => i128(customer.count))
  for option in options {
    if options.count(other => other.name == option.name) > 1 {
      complaints.push("two options are named {option.name}")
    }

    for price in option.prices {
      if option.prices.count(other => other.amount == price.amount) > 1 {
        complaints.push("{option.name} lists the price {price.amount} twice")
      }

      if [i128(price.margin), heads * price.margin].any(each => each.abs() > 4611686018427387903) {
        complaints.push(
          "a margin, or the number of customers times a margin, is over 4611686018427387903 in size, ignoring signs"
        )
      }
    }
  }

  for customer in customers {
    if customer.count < 0 { complaints.push("{customer.name} has a negative count") }
    for wish in customer.ranking {
      if not options.any(option => option.name == wish.option) {
        complaints.push("{customer.name} ranks {wish.option}, which isn't an option")
      }

      if wish.min_price > wish.max_price {
        complaints.push("{customer.name} ranks {wish.option} with a min_price above its max_price")
      }
    }
  }

  complaints
}

// Half of these are small. The others are gains and losses that 0 to 4 customers take to the limit.
fn drawn_margin(edit rng: random.Rng) -> Int {
  size = if rng.chance(0.5) { 1 } else { (1 << 62) / rng.between(1, 4) }
  (size + rng.between(-1, 1)) * if rng.chance(0.5) { 1 } else { -1 }
}

test "a market is refused just when it has a fault, and is told of one that it has" (seed: u64) {
  var rng = random.new(seed)
  options = List.filled_by(Size(rng.below(3)), _ => Option {
    name: "{rng.below(3)}",
    prices: List.filled_by(Size(rng.below(3)), _ => Price {
      amount: rng.below(4),
      margin: drawn_margin(edit rng),
    }),
  })

  customers = List.filled_by(Size(rng.below(3)), at => CustomerType {
    name: "type {at}",
    count: rng.between(-1, 4),
    ranking: List.filled_by(Size(rng.below(2)), _ => Preference {
      option: "{rng.below(3)}",
      min_price: rng.below(2),
      max_price: rng.below(3),
    }),
  })

  complaints = true_complaints(options, customers)
  _ = Market(options, customers) catch e {
    expect complaints.has("{e}")
    return
  }

  expect complaints.is_empty()
}
