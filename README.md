# assortment

This package chooses which options to offer, and at which prices, to earn the most. Each customer takes their favorite of what's on offer, so adding a cheap option can lose money by drawing people away from a better one.

You give it your options with their possible prices, your types of customer with their rankings, and a limit on how many options to show. It returns the best menu, who picks what, and the effect of adding, dropping or repricing each option.

## Getting the best menu
Add this folder to your project with `stet add DIR shop/assortment`, and then run this program.

```stet
import shop/assortment { CustomerType, Market, Option, Preference, Price }

fn main() {
  options = [
    Option { name: "latte", prices: [Price { amount: 500, margin: 350 }] },
    Option { name: "drip", prices: [Price { amount: 200, margin: 100 }] },
  ]

  latte = Preference { option: "latte" }
  drip = Preference { option: "drip" }
  market = Market(options, [
    CustomerType { name: "commuters", count: 60, ranking: [drip, latte] },
    CustomerType { name: "students", count: 30, ranking: [drip] },
  ])

  report = assortment.best_menu(market, 2)
  Console.print("{report.menu.keys().join(", ")} earns {report.total}")
  for effect in report.effects { Console.print("{effect.option}: {effect.gain}") }
}
```
There's room for both drinks, but drip would draw the commuters away from lattes. Dropping the latte would lose 21,000, and adding drip would lose 12,000:
```text
latte earns 21000
latte: -21000
drip: -12000
```
demo/main.stet is a fuller program, with several prices and customers who mind them.

**Money** is a whole number of any one unit, such as cents. A margin is what one sale earns, and a total is a sum of margins. To maximize revenue instead, give each price as its own margin.

**A ranking** starts with the favorite, and its customers buy nothing that it leaves out. A `Preference` with a `min_price` or a `max_price` counts only while its option's price is in that range, ends included. An option may appear more than once, so "a latte up to 400, or else drip, or else a latte at any price" is three preferences.

**`Market`** checks your data. It fails with an `InvalidMarket` for a repeated option or price, an unknown option, a backward price range, a negative count, or numbers too large to total.

**The limit** is a most, so the menu may be shorter, or even empty.

**A `Report`** has four fields:
- `menu` maps each offered option's name to its `Price`.
- `total` is what the menu earns.
- `picks` has each customer type's `offer`, if any, and what's `earned` from it.
- `effects` has an entry for each listed price. Its `change` is `:add(price)`, `:reprice(price)` or `:drop`, and its `gain` is what that would do to the total. Additions are listed even when the menu is full. A positive gain there is the least that one more slot would bring, since choosing the whole menu again may bring more.

## Which call to use
| You want | Without house rules | With [house rules](#house-rules) |
|-|-|-|
| The best menu, however long it takes | `best_menu(market, limit)` | `best_menu_keeping(market, limit, rules)` |
| A good menu within [a budget](#when-to-give-a-budget) | `best_menu_within(market, limit, max_branches)` | `best_menu_keeping_within(market, limit, rules, max_branches)` |
| The same, set against [a menu that you have](#handing-in-a-menu) | `best_menu_within_from(market, limit, max_branches, offers)` | `best_menu_keeping_within_from(market, limit, rules, max_branches, offers)` |

The first row returns a `Report`. The others return an `Outcome`, which is `:best(report)`, or `:unfinished(report, ceiling)` if a better menu may exist. No menu earns more than the ceiling.

For a report on a menu of your own, with no search, call `evaluate(market, [("latte", 500)])`. It fails with an `InvalidMenu`, which names the option, if an option is unknown, is repeated or has an unlisted price.

## When to give a budget
The *budget*, `max_branches`, is how many branches the search may visit. The problem is NP-hard, and **without a budget a search can take exponential time, and never gives up.** So give one for data that you don't control, and wherever you can't wait. Raising it never gets you a worse answer.

With 3 prices each, 30 options take about a second to solve, and 50 take about 20 seconds. With 1,000 options, a budget of 100 comes within 3% of its ceiling in about 2 seconds. [bench/README.md](bench/README.md) has more measurements.

Without a budget, any of these can take minutes or far longer:
- About 50 or more options compete.
- Three or more options have hundreds of prices each, or ten have dozens.
- As few as 25 options are so alike that a great many menus tie or nearly tie.
- **There's a `max_changes`, even on a market of 40 options that's quick without it.** An odd number is often slower than the next even one, and long rankings are much slower.

A budget limits the number of branches, and not the time:
- A branch takes longer the more prices the types would accept, and up to several times as long under house rules.
- Options that nobody ranks, or that any one house rule keeps every type from reaching, add little time, unless thousands of them are on today's menu with a `max_changes`. Then 2,000 can turn 0.2 seconds into 3.
- Under house rules, the search first improves the allowed menu that's nearest to today's, as you would by hand. That takes up to 440 passes over the market, which is about a minute for 100,000 options and as many types, and up to 10 seconds for 1,000 types that each rank 2,000.
- Even with a budget of 0, each menu that was ever the search's best is then improved until no single change helps. On the markets that are tested, a budget of 0 costs at most about 40 calls of `evaluate`. But a long chain of changes can take a pass over the market for each, if each one sets off another far up the same rankings.

## How much memory to allow
Count the prices that each type would accept, and add them up over all the types. **For a whole call, with its market, allow 3 GB for ten million of those,** plus 1 KB for each listed price and each type. For example, 50,000 types that each accept 20 prices of 10 options make ten million.

Allow more if the limit and the budget are both in the thousands. For each option that it has put on a menu, a search keeps a bit for each listed price, and up to 8 bytes for each option on that menu.

## House rules
This cafe has to keep drip coffee and offer a cold drink, and can make only a few changes to today's menu.

```stet
import shop/assortment {
  Category, CustomerType, HouseRules, Market, Option, Preference, Price, Requirement,
}

fn main() {
  options = [
    Option {
      name: "latte",
      prices: [Price { amount: 400, margin: 250 }, Price { amount: 500, margin: 350 }],
    },
    Option { name: "drip", prices: [Price { amount: 200, margin: 100 }] },
    Option { name: "water", prices: [Price { amount: 50, margin: -20 }] },
    Option { name: "soda", prices: [Price { amount: 150, margin: 90 }] },
  ]

  cheap_latte = Preference { option: "latte", max_price: 400 }
  market = Market(options, [
    CustomerType {
      name: "commuters",
      count: 60,
      ranking: [cheap_latte, Preference { option: "drip" }],
    },
    CustomerType { name: "walkers", count: 5, ranking: [Preference { option: "water" }] },
  ])

  for max_changes in 0..=2 {
    rules = HouseRules {
      required: [Requirement { option: "drip" }],
      categories: [Category { name: "cold", options: ["water", "soda"], least: 1, most: 2 }],
      today: [("latte", 500), ("drip", 200)],
      max_changes,
    }

    report = assortment.best_menu_keeping(market, 3, rules) catch :too_few_changes(fewest) {
      Console.print("{max_changes}: allow at least {fewest}")
      continue
    }

    offers = report.menu.map((name, price) => "{name} at {price.amount}")
    Console.print("{max_changes}: {offers.join(", ")} earns {report.total}")
  }
}
```
Today's menu has no cold drink, so the first change goes to that. The second wins the commuters back from drip:
```text
0: allow at least 1
1: latte at 500, drip at 200, soda at 150 earns 6000
2: latte at 400, drip at 200, soda at 150 earns 15000
```

Each part of `HouseRules` may be left out:
- `required` has the options that must be on the menu, even at a loss. A `Requirement` with an `amount` fixes the price, and one without leaves it to the search.
- `categories` gives the `least` and `most` to offer from each `Category`, ends included. An option is in one category at most.
- `today` is today's menu, which may break the other rules. If you leave it out, it's empty.
- `max_changes` is the most changes from today's menu. Adding, dropping or repricing an option is one change, so a swap is two.

A menu is **allowed** if it keeps the limit and all the rules, and "the best" and a ceiling speak only of allowed menus. Under house rules a total or a ceiling may be negative, and the best menu may have prices that lose money. The report has an effect even for a change that the rules forbid, so it shows what a rule costs.

Rules are refused with an `InvalidRules`, which has three cases:
- `:mistake(mistake)` names an option or a category that's at fault. The rules may name an unknown option or an unlisted price, or have an option twice in `required`, in `today` or among the categories. Or two categories have one name, or one has a least above its most.
- `:too_few_changes(fewest)` means that no menu is allowed, but one would be if `max_changes` were `fewest`.
- `:impossible` means that no menu is allowed, and no number of changes would help.

## Handing in a menu
A short search may recommend a worse menu than one that you already have. So hand yours in, as names and prices in any order, as in `best_menu_within_from(market, 3, 100, [("latte", 500), ("tea", 250)])`. For an earlier report's menu, pass `report.menu.map((name, price) => (name[..], price.amount))`.

- If your menu is allowed, the answer earns at least as much in the market that you give now, whatever the budget.
- **If your menu is over the limit or breaks a house rule, the answer may earn less than it does.** Such a menu isn't refused. A good allowed menu is made from its offers, and stands in for it.
- Your menu isn't today's menu, so differing from it is no change. It may be empty.
- It's refused with an `InvalidMenu`, just as `evaluate` would refuse it, but any refusal of the house rules comes first. To tell them apart, write `catch e { match e { InvalidMenu(menu) => …; InvalidRules(rules) => … } }`.
- Improving your menu adds little time if it's good. A poor or empty one makes a budget of 0 take about twice as long, or up to five times if every type ranks thousands of options.

## What's proved
These hold for every input, in each call that returns. The proofs take the standard library's own claims as given, and no call relies on checking its answer and then giving up.

**Every report is exact.**
- Each customer type is credited to its highest-ranked offered option, or to nothing, and the total is that exact sum.
- An option appears at only one price, which is one that you listed.
- Each listed price has just one effect, in the market's order, and its gain is exactly what its change would do to the total.

**Every recommended menu is allowed and can't be improved by one change,** whatever the budget.
- It keeps your limit and any house rules, and is listed in the market's order.
- No allowed addition, removal or change of one price would raise its total.
- Undoing any one change from today's menu, where that's allowed, would lower its total.
- It earns at least as much as today's menu if that's allowed, and as a menu that you hand in if that's allowed.
- Without house rules, each of its prices has a positive margin, and dropping any option would lower its total.

**The search keeps its word.**
- No allowed menu earns more than one that's called the best, or more than a ceiling.
- A search visits no more branches than its budget, and is unfinished only if it has used them all.
- With all else the same, neither raising the budget nor handing in a menu gives a lower total or a higher ceiling. An answer that was called the best still is.
- Empty house rules give exactly the same answers as none.

**Only faulty input is refused.**
- `Market` and `evaluate` refuse your data just when it has one of the faults that are listed above.
- House rules are refused as a mistake just when they have one, and otherwise just when no menu is allowed. `:impossible` and `:too_few_changes` mean what's said above, and the number is the fewest that would do. Neither the budget nor a menu that you hand in changes the refusal.
- If the rules aren't refused, a menu that you hand in is refused just when `evaluate` would refuse it.
- None of the eight calls overflows or panics, short of running out of memory.

The claims are in assortment.stet, market.stet and proved.stet. The promises that they name are in promises.stet, and rules.stet defines their basic terms.

A claim of your own can rest on the claims of the calls that you make, as those in slow/programs/ do. Your project proves the package's claims that it needs, so its first proof takes about a minute on four cores.

## What's only tested
- Nothing is proved about whether a search ends, how long any part of it takes or how much memory it needs. Scripts time the calls and measure their memory on markets of many shapes, and solve large ones whose answers are known.
- Nothing is proved about how close a ceiling or an unfinished menu is to the best total. Scripts hold some unfinished menus to a least total. Under house rules, a budget of 0 comes within 1% of a menu got by hand, for some way of breaking its ties, on four large markets and thousands of small ones.
- Tests show that options which nobody can pick don't stall a search, wherever they're listed.
- Tests show that the order of a menu that you hand in makes no difference, and that its stand-in is good if it isn't allowed.
- A script shows that a fresh project can be proved and released, with each of the eight calls and with each example above.
- Tests check which fault or mistake a refusal names, and its message.

The tests also compare the search with trying every menu of small random markets, using a separate, plain version of the rules.

## A guide to the source
A call checks its input, searches by branch and bound, *settles* what it found by making single changes until none helps, and reports on the result. Start reading at assortment.stet and solve.stet.

| Files | What they do |
|-|-|
| assortment | It has the public calls and types. |
| solve, own_menu | They run a search and then settle, and set a handed-in menu against the answer. |
| market, house, listing | They check the market and the house rules, and find options by name. |
| nearest, tally | They find the allowed menu that's nearest to today's, and count what the rules limit. |
| catalog, quotas | They restate the offers as numbers, and the rules as ranges, for the search. |
| search, branch, ranked, bound | They branch on each offer, and bound exactly what a branch could earn. |
| tolls, seller, pivot, by_hand, slack | They propose tolls and fees for the bound, an offer to branch on, and good menus. A slip here can make a search slow or an unfinished menu poor, but can't break a promise. |
| settle, pace, rounds, working_menu | They settle a menu, in rounds of changes. |
| report, picks, effects, trial, rankers | They work out who picks what, and what each change would gain. |
| promises, rules, proved, branch_terms, overflow, proofs/ | They hold the claims' words and the proofs, and none of them is compiled. |

A module's own tests are beside it, and tests/ has those of the public calls, with the plain model in tests/model.tests. Each file directly in test/ is a script that tries large or many markets, and test/helpers/ has what the tests and scripts share. Keep the plain models and the claims' words apart from the code that they check.

To check a change, run `stet prove --thorough` and then `stet test --thorough --scripts`. Those don't run the two scripts in slow/:
- **If you've changed any of the package's code, claims or proof steps, run `stet run slow/fresh_projects.stet`** from this folder, after any pruning. It takes about ten minutes to add the package to a dozen fresh projects, and prove and release them. Users don't get proofs/found, and their search for a proof may differ from yours, so one that only just passes here can fail for them. A file of several KB in proofs/found is a sign of such a proof. Mend it with a step or a lemma, and give the step a comment so that pruning keeps it.
- If you've changed what a search keeps, build and run slow/memory.stet, which measures the market of ten million prices.
