// How `best_menu_within`'s answer may change as its budget grows.
import assortment { Market, best_menu, best_menu_within }
import random
import /test/helpers/answers { report_of }
import /test/helpers/markets { option, ranks }
import ./model { plain_shared_best_total }
import ./each_budget { Question, expect_budgets }
import ./samples { crowded_market, side_by_side }

// Raises the budget from 0 to `most`, expecting no step back, and returns the last total.
fn total_after_raising_budget(parts: [Market], limit: Size, most: Size) -> Int {
  market = side_by_side(parts)
  question = Question { market, limit, best: plain_shared_best_total(parts, limit) }
  outcomes = expect_budgets(question, most, budget => best_menu_within(market, limit, budget))
  report_of(outcomes[most]).total
}

// One crowded market is nearly always solved by its first branch, so this takes several.
test "a larger budget never does worse" (seed: u64) {
  set_time_limit(120s)
  var rng = random.new(seed)
  parts = List.filled_by(4, at => crowded_market(edit rng, "{at}."))
  _ = total_after_raising_budget(parts, Size(rng.between(2, 16)), 6)
}

// Each option has the one price 10, and each type is a count and its ranking, as in "c b".
fn market_of(margins: [(Str, Int)], types: [(Int, Str)]) -> Market {
  options = margins.map(((name, margin)) => option(name, [(10, margin)]))
  Market(options, types.map(((count, ranking)) => ranks(count, ranking.words().list())))
}

test "one more branch doesn't lose the best of four options" {
  market = market_of(
    [("a", 8), ("b", 1), ("c", 2), ("d", 7)],
    [(4, "c b"), (2, "d a b"), (4, "d a c"), (1, "b c"), (2, "d b a"), (4, "a d"), (4, "d c a")],
  )

  expect best_menu(market, 2).menu.keys() == ["a"]
  expect total_after_raising_budget([market], 2, 10) == 128
}

test "a few more branches don't lose the best pair of seven options" {
  market = market_of(
    [("a", 3), ("b", 9), ("c", 5), ("d", 2), ("e", 4), ("f", 3), ("g", 2)],
    [(3, "d g a"), (5, "c f b"), (5, "g a c"), (3, "g"), (3, "f"), (1, "b"), (4, "b g"), (3, "f")],
  )

  expect best_menu(market, 3).menu.keys() == ["a", "b"]
  expect total_after_raising_budget([market], 3, 20) == 114
}
