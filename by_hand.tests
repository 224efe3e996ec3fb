// The search checks what's proposed, so a mistake here would show only as a poor menu.
import random
import ./house { Category, House, HouseRules }
import ./market { Market }
import ./nearest { nearest_menu }
import ./picks { Menu }
import ./quotas { quotas_of }
import ./test/helpers/markets { option, ranks }
import ./tests/model { plain_is_allowed, plain_total }
import ./tests/samples { category, random_market, random_rules }

fn by_hand(market: Market, limit: Size, rules: HouseRules) -> Menu {
  house = House(market, limit, rules)
  catalog = Catalog(market, has_losses: true)
  start = catalog.choice_of(nearest_menu(market, house), proof_only(market))
  root = Branch.root(market, catalog, limit)
  choice = improve_by_hand(root, catalog, house, quotas_of(market, house, catalog), start)
  catalog.menu_of(choice, proof_only(market))
}

test "what it proposes is allowed, and no worse than its start" (seed: u64) {
  var rng = random.new(seed)
  market = random_market(edit rng, 8)
  (limit, rules) = (Size(rng.below(8)), random_rules(edit rng, market))
  start = nearest_menu(market, House(market, limit, rules)) catch _ { return }
  menu = by_hand(market, limit, rules)
  expect plain_is_allowed(menu, limit, rules)
  expect plain_total(market, menu) >= plain_total(market, start)
}

test "it finds a swap whose halves each gain nothing" {
  options = [option("other", [(1, 1)]), option("cheap", [(1, 3)]), option("dear", [(1, 5)])]
  market = Market(options, [ranks(9, ["cheap", "dear"]), ranks(1, ["other"])])
  expect by_hand(market, 1, HouseRules { today: [("cheap", 1)] }).keys() == ["dear"]
}

test "two changes that each gain more for their cost beat a swap that gains more than either" {
  options = [option("a", [(1, 1), (2, 5)]), option("b", [(1, 1), (2, 5)]), option("c", [(1, 7)])]
  market = Market(options, [ranks(1, ["a"]), ranks(1, ["b"]), ranks(1, ["c"])])
  rules = HouseRules { today: [("a", 1), ("b", 1)], max_changes: 2 }
  expect plain_total(market, by_hand(market, 2, rules)) == 10
}

test "a change that the rules force is made where it costs the least" {
  options = [option("a", [(1, 5)]), option("b", [(1, 2)]), option("new", [(1, 9)])]
  market = Market(options, [ranks(1, ["a"]), ranks(1, ["b"]), ranks(1, ["new"])])
  rules = HouseRules { today: [("a", 1), ("b", 1)], max_changes: 1 }
  expect by_hand(market, 1, rules).keys() == ["a"]
}

test "moves that are made together keep the rules together" {
  names = List.filled_by(600, at => "{at}")
  options = List.filled_by(600, at => option(names[at], [(1, at + 1)]))
  market = Market(options, names.map(name => ranks(1, [name])))
  rules = HouseRules {
    categories: [Category { name: "dearest", options: copy names[500..], least: 0, most: 70 }],
    today: names[..200].map(name => (name, 1)),
    max_changes: 301,
  }

  menu = by_hand(market, 200, rules)
  expect menu.keys() == names[150..200] + names[420..500] + names[530..]
}
