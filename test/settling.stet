// However a market's rankings line up, a budget of 0 costs no more than a few hundred reports.
import assortment { CustomerType, Market, Option, best_menu_within_from, evaluate }
import random
import ./helpers/answers { report_of }
import ./helpers/markets { names_of, option, ranks, rungs }
import ./helpers/timing { is_in_time, time_of }

// The slowest of these markets needs about 40.
const reports_allowed = 250

fn settles_in_time(name: Text, market: Market, limit: Size, own: [Option]) -> Bool {
  offers = own.map(option => (option.name[..], option.prices[0].amount))
  report = time_of(() => (evaluate(market, offers) catch e { panic("{e}") }).total.abs())
  is_in_time(name, report * reports_allowed, () => {
    report_of(best_menu_within_from(market, limit, 0, offers) catch e { panic("{e}") }).total
  })
}

fn market_of(options: [Option], customers: [CustomerType]) -> Market {
  Market(options, customers) catch e { panic("{e}") }
}

type Order = rising | falling | drawn

fn in_order(edit rng: random.Rng, order: Order, take options: List<Option>) -> List<Option> {
  match order {
    :rising => {}
    :falling => options.reverse()
    :drawn => rng.shuffle(edit options)
  }

  options
}

// Each option has a type of its own, and a few more types rank them all. The options that lose
// money are dropped from the menu that's handed in, and the others are added to the empty one.
fn copes_with_long_rankings(edit rng: random.Rng, order: Order) -> Bool {
  var options = rungs(50_000)
  for edit option in options {
    if rng.chance(0.4) { option.prices[0].margin *= -1 }
  }

  fans = options.map(each => ranks(rng.between(1, 3), [each.name]))
  long = List.filled(4, ranks(1, names_of(in_order(edit rng, order, options))))
  losers = options.filter(option => option.prices[0].margin < 0)
  settles_in_time("{order} rankings", market_of(options, fans + long), options.size, losers)
}

// In each of these markets, one change is worth making only once the one before it has been made.
data Chain { options: List<Option>, customers: List<CustomerType>, limit: Size, own: List<Option> }

// Dropping the lowest rung moves types up to the next, until they won't go any higher.
fn ladder(edit rng: random.Rng) -> Chain {
  options = rungs(1500)
  var customers = List.filled_by(100, _ => ranks(1, names_of(options[..rng.between(1, 1500)])))
  customers.append(List.filled(100, ranks(1000, names_of(options))))
  Chain { options, customers, limit: options.size, own: options }
}

// Each drop leaves the next link in the way of a dear option.
fn falling_dominoes() -> Chain {
  dear = option("dear", [(1, 10)])
  links = List.filled_by(5000, at => option("link {at}", [(1, min(at + 1, 2))]))
  var customers =
    List.filled_by(links.size - 1, at => ranks(1, [links[at].name, links[at + 1].name, "dear"]))
  customers.append(links[1..].map(link => ranks(1, [link.name])) + [ranks(1, ["dear"])])
  options = links + [dear]
  Chain { options, customers, limit: options.size, own: options }
}

// Each addition takes a type from the dear option, so that the next link can't be blamed for it.
fn rising_dominoes() -> Chain {
  dear = option("dear", [(1, 10)])
  links = List.filled_by(5000, at => option("link {at}", [(1, 2)]))
  var customers =
    List.filled_by(links.size - 1, at => ranks(1, [links[at + 1].name, links[at].name, "dear"]))
  customers.append(links.map(link => ranks(5, [link.name])))
  options = links + [dear]
  Chain { options, customers, limit: options.size, own: [dear] }
}

// There's one spare slot. Each new option makes an old one useless, which frees a slot for the
// next.
fn replacements(edit rng: random.Rng) -> Chain {
  olds = List.filled_by(5000, at => option("old {at}", [(1, 5)]))
  news = List.filled_by(5000, at => option("new {at}", [(1, rng.between(6, 100))]))
  var customers = List.filled_by(5000, at => ranks(1, [news[at].name, olds[at].name]))

  // These keep the ceiling out of reach, or the menu that's handed in wouldn't be looked at.
  extras = [option("left", [(1, 1)]), option("right", [(1, 1)])]
  customers.append(extras.map(extra => ranks(1, [extra.name])))
  Chain { options: olds + news + extras, customers, limit: olds.size + 1, own: olds }
}

fn main() -> u8 {
  var rng = random.new(1)
  for order in Order.all {
    if not copes_with_long_rankings(edit rng, order) { return 1 }

    chains = [ladder(edit rng), falling_dominoes(), rising_dominoes(), replacements(edit rng)]
    for at, chain in chains {
      market = market_of(in_order(edit rng, order, chain.options), chain.customers)
      if not settles_in_time("chain {at}, in {order} order,", market, chain.limit, chain.own) {
        return 1
      }
    }
  }

  0
}
