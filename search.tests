// These call the search itself, since settling its answer could hide a miss.
import random
import ./nearest { nearest_menu }
import ./test/helpers/markets { option, ranks }
import ./tests/model { plain_best_allowed_total, plain_best_total, plain_is_allowed, plain_total }
import ./tests/samples { crowded_market, random_market, random_rules }

fn searched_total(market: Market, limit: Size) -> Int {
  menu = search(market, House.of_limit(limit), Menu(), none).menu
  expect menu.size <= limit
  plain_total(market, menu)
}

test "the search finds the best total" (seed: u64) {
  var rng = random.new(seed)
  market = random_market(edit rng, 8)
  limit = Size(rng.between(1, 8))
  expect searched_total(market, limit) == plain_best_total(market, limit)
}

test "it tells apart totals that floats can't" (seed: u64) {
  var rng = random.new(seed)
  market = random_market(edit rng, 6, unit: 600_000_000_000_000, jitter: 3)
  limit = Size(rng.between(1, 6))
  expect searched_total(market, limit) == plain_best_total(market, limit)
}

test "it doesn't try each of many menus that tie" {
  margin = each(1, 999, 1_000_000_007)
  names = List.filled_by(60, at => "{at}")
  options = names.map(name => option(name, [(1, margin), (2, margin)]))
  apart = Market(options, names.map(name => ranks(3, [name])))
  expect searched_total(apart, 30) == 30 * 3 * margin

  ring = Market(options, List.filled_by(60, at => ranks(3, [names[at], names[(at + 1) % 60]])))
  expect searched_total(ring, 20) == 40 * 3 * margin
}

test "wherever it stops, the best total is between its menu's and its ceiling" (seed: u64) {
  var rng = random.new(seed)
  market = crowded_market(edit rng)
  limit = Size(rng.between(2, 5))
  best = plain_best_total(market, limit)
  var branches: Size = 0
  loop {
    found = search(market, House.of_limit(limit), Menu(), branches)
    total = plain_total(market, found.menu)
    expect total <= best <= found.ceiling
    if total == found.ceiling { break }
    branches += 1
  }
}

test "a search visits just as many branches as it's allowed" (seed: u64) {
  var rng = random.new(seed)
  market = crowded_market(edit rng)
  var stepped = Search(market, House.of_limit(4), Menu())
  for allowed in 0..6 {
    var state = Search(market, House.of_limit(4), Menu())
    state.run(allowed)
    expect state.found() == stepped.found() and state.waiting.size == stepped.waiting.size

    while stepped.waiting.pop() is some(next) {
      if next.ceiling <= stepped.best_total { continue }
      stepped.visit(next, if allowed == 0 { root_slow_laps } else { later_slow_laps })
      break
    }
  }
}

// Tuning usually stumbles on the best menu at once, which would hide a branch that's wrongly lost.
test "branching alone finds the best total, with no tuning to propose it" (seed: u64) {
  var rng = random.new(seed)
  market = random_market(edit rng, 6)
  limit = Size(rng.between(1, 6))
  var state = Search {
    ..Search(market, House.of_limit(limit), Menu()),
    kept_whole: Size(rng.below(4)),
    places_kept: F64(rng.below(200)),
  }

  best = plain_best_total(market, limit)
  while state.waiting.pop() is some(next) {
    state.visit(next, 0)
    expect state.found().ceiling >= best
  }

  expect state.best_total == best
}

test "no branch is abandoned that could beat the best so far by just one" (seed: u64) {
  var rng = random.new(seed)
  market = random_market(edit rng, Size(rng.between(1, 5)))
  limit = Size(rng.between(1, 5))
  best = plain_best_total(market, limit)
  var state = Search {
    ..Search(market, House.of_limit(limit), Menu()),
    best_total: max(best - 1, 0),
  }

  if rng.chance(0.5) {
    state.run(none)
  } else {
    while state.waiting.pop() is some(next) { state.visit(next, 0) }
  }

  expect state.best_total == best
}

test "under house rules, it finds the best allowed total, with or without tuning" (seed: u64) {
  var rng = random.new(seed)
  market = random_market(edit rng, 6, unit: each(1, 600_000_000_000_000), jitter: 3)
  (limit, rules) = (Size(rng.between(1, 6)), random_rules(edit rng, market))
  best = plain_best_allowed_total(market, limit, rules) else return
  house = House(market, limit, rules)
  var state = Search {
    ..Search(market, house, nearest_menu(market, house)),
    kept_whole: Size(rng.below(4)),
    places_kept: F64(rng.below(200)),
  }

  slow_laps = Size(rng.below(2))
  while state.waiting.pop() is some(next) {
    state.visit(next, slow_laps)
    found = state.found()
    expect found.ceiling >= best and plain_is_allowed(found.menu, limit, rules)
  }

  expect state.best_total == best and plain_total(market, state.found().menu) == best
}
