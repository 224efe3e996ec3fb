// The seller can't make an answer wrong, but a poor one would make the search slow.
import random
import ./bound { bound_of }
import ./house { House }
import ./market { Market }
import ./quotas { keeps_quotas, quotas_of }
import ./tests/model { all_menus }
import ./tests/samples { random_market, random_rules }

// A branch that has no customers, with its quotas and every choice that keeps them.
data Puzzle { catalog: Catalog, branch: Branch, quotas: List<Quota>, allowed: List<List<Size>> }

fn random_puzzle(edit rng: random.Rng) -> Puzzle {
  market = random_market(edit rng, 6)
  limit = Size(rng.between(1, 6))
  catalog = Catalog(market, has_losses: true)
  quotas = quotas_of(market, House(market, limit, random_rules(edit rng, market)), catalog)
  source: ProofOnly<Market> = proof_only(market)
  choices = all_menus(market).map(menu => catalog.choice_of(menu, source))
  allowed = choices.filter(choice => choice.size <= limit and keeps_quotas(quotas, choice))
  Puzzle {
    branch: Branch { ..Branch.root(market, catalog, limit), rankings: [] },
    catalog,
    quotas,
    allowed,
  }
}

test "the seller's offers keep the quotas, and its mix takes as much as any that do" (seed: u64) {
  var rng = random.new(seed)
  Puzzle { catalog, branch, quotas, allowed } = random_puzzle(edit rng)
  takings = catalog.offers.map(_ => 10.0 * rng.normal())
  most = allowed.map(offers => Selection { offers }.taken(takings)).max() else return
  selection = Seller.of_open(branch, catalog, quotas).select(takings, catalog, branch)
  expect keeps_quotas(quotas, selection.offers) and selection.taken(takings) >= most - 0.001
}

test "the strict fees show when the quotas can't be kept" (seed: u64) {
  var rng = random.new(seed)
  Puzzle { catalog, branch, quotas, allowed } = random_puzzle(edit rng)
  if quotas.is_empty() { return }
  bound =
    bound_of(branch, catalog, quotas, Seller.of_open(branch, catalog, quotas).strict_fees(catalog))
  expect (bound.total < 0) == allowed.is_empty()
}
