import random
import ./tests/model { all_menus, plain_is_allowed }
import ./tests/samples { random_market, random_rules }

test "a choice keeps the quotas just when its menu keeps the house rules" (seed: u64) {
  var rng = random.new(seed)
  market = random_market(edit rng, 5)
  rules = random_rules(edit rng, market)
  catalog = Catalog(market, has_losses: true)
  quotas = quotas_of(market, House(market, 5, rules), catalog)
  for menu in all_menus(market) {
    expect keeps_quotas(quotas, catalog.choice_of(menu, proof_only(market)))
      == plain_is_allowed(menu, 5, rules)
  }
}
