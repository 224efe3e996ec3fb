// Times the search on a made-up market. Rankings are drawn at random, which is a hard case, since
// few options are plainly better than others.
import assortment { CustomerType, Market, Option, Preference, Price, best_menu_within }
import random

data Shape { options: Size, prices: Size, types: Size, ranked: Size }

fn made_up_market(shape: Shape) -> Market {
  var rng = random.new(1)
  options = List.filled_by(shape.options, at => made_up_option(edit rng, "option {at}", shape))
  customers = List.filled_by(shape.types, at => {
    ranking = rng.sample(options, shape.ranked).map(option => {
      Preference { option: option.name, max_price: option.prices[rng.below(shape.prices)].amount }
    })

    CustomerType { name: "type {at}", count: rng.between(1, 100), ranking }
  })

  Market(options, customers)
}

fn made_up_option(edit rng: random.Rng, name: Str, shape: Shape) -> Option {
  cost = rng.between(100, 1000)
  lowest = rng.between(100, 1000)
  prices = List.filled_by(shape.prices, step => {
    margin = lowest + lowest * step / 3
    Price { amount: cost + margin, margin }
  })

  Option { name, prices }
}

fn main() -> u8 {
  numbers = Env.args().map(arg => Size.of(arg.to_int() else 0) else 0)
  if numbers.size != 6 or numbers.has(0) {
    Log.line("usage: bench OPTIONS PRICES TYPES RANKED LIMIT BRANCHES, each of them 1 or more")
    return 2
  }

  shape = Shape { options: numbers[0], prices: numbers[1], types: numbers[2], ranked: numbers[3] }
  market = made_up_market(shape)
  start = Clock.monotonic()
  answer = match best_menu_within(market, numbers[4], numbers[5]) {
    :best(report) => "{report.menu.size} options earn {report.total}, which is the best"
    :unfinished(report, ceiling) =>
      "{report.menu.size} options earn {report.total} of at most {ceiling}"
  }

  Console.print("{answer}, in {Clock.monotonic() - start}")
  0
}
