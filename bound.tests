import random
import ./house { House }
import ./market { Market }
import ./picks { Menu }
import ./quotas { keeps_quotas, quotas_of }
import ./ranked { RankedOffers }
import ./seller { Seller }
import ./test/helpers/markets { option, ranks }
import ./tests/model { plain_total }
import ./tests/samples { random_market, random_rules }
import ./tolls { tune_tolls }

// Includes and excludes a few offers at random. Returns the branch and the offers still open in it.
fn random_branch(edit rng: random.Rng, market: Market, catalog: Catalog) -> (Branch, List<Size>) {
  var branch = Branch.root(market, catalog, Size(rng.between(1, 5)))
  var open = List.filled_by(catalog.offers.size, offer => Size(offer))
  for _ in 0..rng.below(4) {
    offer = rng.choice(open) else break
    if branch.room > 1 and rng.chance(0.7) {
      branch = branch.including(offer, catalog)
      open.retain(other => catalog.option_of[other] != catalog.option_of[offer])
    } else {
      branch.exclude(proof_only(catalog), other => other == offer)
      open.retain(other => other != offer)
    }
  }

  (branch, open)
}

// Every set of open offers that fits in the branch.
fn completions(branch: Branch, catalog: Catalog, open: [Size]) -> List<List<Size>> {
  var sets: List<List<Size>> = [[]]
  for offer in open {
    fitting = sets.filter(set => {
      set.size < branch.room
        and set.all(other => catalog.option_of[other] != catalog.option_of[offer])
    })

    sets.append(fitting.map(set => set + [offer]))
  }

  sets
}

fn tune(edit branch: Branch, catalog: Catalog, slow_laps: Size) {
  (ranked, seller) = (RankedOffers(branch, catalog), Seller.of_open(branch, catalog, []))
  _ = tune_tolls(edit branch, ranked, catalog, seller, 0, slow_laps)
}

type Tolls = untouched | tuned | scattered | with_one(F64)

test "whatever the tolls, no menu of a branch beats its bounds" (seed: u64, tolls: Tolls) {
  var rng = random.new(seed)
  market = random_market(edit rng, 5)
  catalog = Catalog(market, has_losses: rng.chance(0.5))
  (start, open) = random_branch(edit rng, market, catalog)
  var branch = start
  if tolls is not :untouched { tune(edit branch, catalog, 2) }

  for edit ranking in branch.rankings {
    for edit place in ranking {
      if tolls is :scattered { place.toll += 20.0 * rng.normal() }
      if tolls is :with_one(toll) and rng.chance(0.1) { place.toll = toll }
    }
  }

  bound = bound_of(branch, catalog, [], [])
  for added in completions(branch, catalog, open) {
    offers = (branch.included + added).map(offer => catalog.offers[offer])
    menu: Menu = Map.of(offers, offer => (offer.option, offer.price))
    total = plain_total(market, menu)
    expect branch.total_with(added) == total
    expect total <= bound.total and added.all(offer => total <= bound.with_offer[offer])
  }
}

test "whatever the fees, no allowed menu of a branch beats its bounds" (seed: u64, odd_fee: F64) {
  var rng = random.new(seed)
  market = random_market(edit rng, 5)
  catalog = Catalog(market, has_losses: true)
  quotas = quotas_of(market, House(market, 5, random_rules(edit rng, market)), catalog)
  (branch, open) = random_branch(edit rng, market, catalog)
  fees = quotas.map(_ => if rng.chance(0.1) { odd_fee } else { 50.0 * rng.normal() })
  bound = bound_of(branch, catalog, quotas, fees)
  for added in completions(branch, catalog, open) {
    if not keeps_quotas(quotas, branch.included + added) { continue }
    total = branch.total_with(added)
    expect total <= bound.total and added.all(offer => total <= bound.with_offer[offer])
  }
}

test "a fee makes the bound see a quota" {
  market = Market([option("gift", [(0, -7)])], [ranks(1, ["gift"])])
  catalog = Catalog(market, has_losses: true)
  var root = Branch.root(market, catalog, 1)
  root.rankings[0][0].toll = -7.0
  required = Quota { kind: :requirement, terms: [Term { offer: 0, weight: 1 }], least: 1, most: 1 }
  expect bound_of(root, catalog, [required], [0.0]).total == 0
  expect bound_of(root, catalog, [required], [-7.0]).total == -7
}

test "a branch is the same after it's packed and unpacked" (seed: u64) {
  var rng = random.new(seed)
  market = random_market(edit rng, 6)
  catalog = Catalog(market, has_losses: rng.chance(0.5))
  (branch, _) = random_branch(edit rng, market, catalog)
  root = Branch.root(market, catalog, branch.room + branch.included.size)
  expect branch.pack().unpack(root, catalog) == branch
}

test "a branch's figures are exact from the lowest total to the highest" {
  options = [option("gem", [(1, max_total)]), option("gift", [(0, -max_total)])]
  market = Market(options, [ranks(1, ["gem", "gift"])])
  catalog = Catalog(market, has_losses: true)
  with_gift = Branch.root(market, catalog, 2).including(1, catalog)
  expect with_gift.total == -max_total and with_gift.total_with([0]) == max_total
  expect bound_of(with_gift, catalog, [], []).total == max_total
}

// The root's bound before its tolls are tuned, and after.
fn root_bounds(market: Market, limit: Size) -> (i128, i128) {
  catalog = Catalog(market)
  var root = Branch.root(market, catalog, limit)
  before = bound_of(root, catalog, [], []).total
  tune(edit root, catalog, 10)
  (before, bound_of(root, catalog, [], []).total)
}

test "tuned tolls make the bound see the limit" {
  options = [option("a", [(1, 50)]), option("b", [(1, 30)])]
  expect root_bounds(Market(options, [ranks(1, ["a"]), ranks(1, ["b"])]), 1) == (80, 50)
}

test "tuned tolls make the bound see stealing" {
  options = [option("cheap", [(1, 10)]), option("dear", [(1, 50)])]
  market = Market(options, [ranks(1, ["cheap", "dear"]), ranks(1, ["cheap"])])
  expect root_bounds(market, 2) == (60, 50)
}

test "tuned tolls make the bound see that an option has one price" {
  var thrifty = ranks(1, ["a"])
  thrifty.ranking[0].max_price = 1
  market = Market([option("a", [(1, 20), (2, 50)])], [thrifty, ranks(1, ["a"])])
  expect root_bounds(market, 2) == (70, 50)
}
