// Solves a market of 3,000 options and 3,000 types, whose answer is known. It has a thousand
// stalls, each with a cheap option that steals from a dear one, and a third option that stands
// apart.
import assortment { CustomerType, Market, Option, best_menu }
import ./helpers/markets { option, ranks }

const stalls = 1000

// It also lists a lower price, with half the margin.
fn with_discount(name: Text, margin: Int) -> Option { option(name, [(1, margin / 2), (2, margin)]) }

fn main() -> u8 {
  var options = List<Option>(), customers = List<CustomerType>()
  for stall in 0..stalls {
    (cheap, dear, side) = ("cheap {stall}", "dear {stall}", "side {stall}")
    options.append([
      with_discount(cheap, 100),
      with_discount(dear, 350),
      with_discount(side, 1000 + stall),
    ])
    customers.append([ranks(60, [cheap, dear]), ranks(30, [cheap]), ranks(1, [side])])
  }

  // Every dear option earns 21,000 and every cheap one would spoil that, so the rest of the room
  // goes to the side options with the highest margins.
  market = Market(options, customers)
  for sides in [0, 500, 1000] {
    expected = stalls * 21_000 + sides * 2000 - sides * (sides + 1) / 2
    limit = Size(if sides == stalls { 3 * stalls } else { stalls + sides })
    total = best_menu(market, limit).total
    if total != expected {
      Log.line("with a limit of {limit}, the total is {total} and not {expected}")
      return 1
    }
  }

  0
}
