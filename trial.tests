import random
import ./tests/samples { random_market }

test "after any changes, it remembers just what a new trial would work out" (seed: u64) {
  var rng = random.new(seed)
  market = random_market(edit rng, 6)
  var trial = Trial(market, Menu())
  for _ in 0..30 {
    option = market.options[rng.below(6)]
    price = option.prices.get(rng.below(option.prices.size + 1))
    trial.apply(market, option.name, if price is some(listed) { :add(listed) } else { :drop })
    expect trial.standings == Trial(market, trial.menu).standings
  }
}
