import random
import ./tests/model { all_menus, plain_is_allowed }
import ./tests/samples { random_market, random_rules }

test "a menu is found to be allowed just when it keeps the limit and the rules" (seed: u64) {
  var rng = random.new(seed)
  market = random_market(edit rng, 5)
  (limit, rules) = (Size(rng.below(6)), random_rules(edit rng, market))
  house = House(market, limit, rules)
  for menu in all_menus(market) {
    expect is_allowed_by(house, market, menu) == plain_is_allowed(menu, limit, rules)
  }
}
