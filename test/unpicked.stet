// Options that nobody can pick don't turn a quick search into a slow one, wherever they're listed
// and whatever the rules say of them.
import assortment { CustomerType, HouseRules, Market, Option, Preference, best_menu_keeping_within }
import random
import /bench/made_up { Shape, made_up_market, made_up_rules }
import ./helpers/answers { report_of }
import ./helpers/drawn { drawn_market, drawn_option, drawn_rules }
import ./helpers/timing { is_in_time, time_of }

// Trying each mix of the spare options would take billions of branches.
const spare_count = 30
const max_branches = 200

fn drawn_spares(edit rng: random.Rng, count: Size) -> List<Option> {
  List.filled_by(count, at => drawn_option(edit rng, "spare {at}"))
}

// Some of the spare options may fill a category, or be on today's menu.
fn name_in_rules(edit rng: random.Rng, edit rules: HouseRules, spares: [Option]) {
  (filler_share, todays_share) = (0.4 * F64(rng.below(3)), 0.4 * F64(rng.below(3)))
  for spare in spares {
    if rng.chance(filler_share) and not rules.categories.is_empty() {
      rules.categories[rng.below(rules.categories.size)].options.push(spare.name)
    }

    if rng.chance(todays_share) { rules.today.push((spare.name, 0)) }
  }
}

// Types that rank the spare options, but have no customers, or won't pay any of their prices, or
// prefer every option of a category that has to have one.
fn drawn_rankers(edit rng: random.Rng, rules: HouseRules, spares: [Option]) -> List<CustomerType> {
  needed = rules.categories.filter(category => category.least > 0)
  List.filled_by(Size(rng.below(8)), at => {
    ranking = rng.sample(spares, 20).map(spare => Preference { option: spare.name })
    ranker = CustomerType { name: "ranker {at}", count: rng.between(1, 20), ranking }
    if rng.chance(0.8) and rng.choice(needed) is some(category) {
      preferred = category.options.map(option => Preference { option })
      CustomerType { ..ranker, ranking: preferred + ranking }
    } else if rng.chance(0.5) {
      CustomerType { ..ranker, count: 0 }
    } else {
      CustomerType { ..ranker, ranking: ranking.map(each => Preference { ..each, max_price: -1 }) }
    }
  })
}

fn finishes_in_few_branches(seed: u64) -> Bool {
  var rng = random.new(seed)
  small = drawn_market(edit rng, Size(rng.between(3, 7)))
  spares = drawn_spares(edit rng, spare_count)
  var rules = drawn_rules(edit rng, small), customers = copy small.customers
  if rng.chance(0.5) {
    name_in_rules(edit rng, edit rules, spares)
  } else {
    customers.append(drawn_rankers(edit rng, rules, spares))
  }

  var options = small.options + spares
  rng.shuffle(edit options)
  market = Market(options, customers) catch e { panic("{e}") }
  limit = Size(if rng.chance(0.5) { options.size } else { rules.today.size + rng.below(3) })
  outcome = best_menu_keeping_within(market, limit, rules, max_branches) catch _ { return true }
  if outcome is :best(_) { return true }
  Log.line("the market from seed {seed} is unfinished after {max_branches} branches")
  false
}

fn best_total(market: Market, limit: Size, rules: HouseRules) -> Int {
  outcome = best_menu_keeping_within(market, limit, rules, 1 << 40) catch e { panic("{e}") }
  report_of(outcome).total
}

// A branch mustn't cost much more either.
fn takes_about_as_long(shape: Shape, limit: Size, has_rules: Bool) -> Bool {
  var rng = random.new(1)
  market = made_up_market(shape)
  rules = if has_rules { made_up_rules(market, none) } else { HouseRules {} }
  larger = Market(drawn_spares(edit rng, 2000) + market.options, market.customers) catch e {
    panic("{e}")
  }

  allowed = time_of(() => best_total(market, limit, rules)) * 3
  is_in_time("{shape} with unranked options", allowed, () => best_total(larger, limit, rules))
}

fn main() -> u8 {
  stalls = List.filled_by(20_000, seed => finishes_in_few_branches(u64(seed))).count(ok => not ok)
  many_prices = Shape { options: 2, prices: 300, types: 300, ranked: 2 }
  many_options = Shape { options: 20, prices: 3, types: 300, ranked: 5 }
  passed = [
    stalls == 0,
    takes_about_as_long(many_prices, 100, has_rules: false),
    takes_about_as_long(many_prices, 100, has_rules: true),
    takes_about_as_long(many_options, 8, has_rules: false),
    takes_about_as_long(many_options, 8, has_rules: true),
  ]

  if passed.has(false) { 1 } else { 0 }
}
