# assortment

Chooses which options to offer, and at which listed prices, when each customer takes their favorite available option and adding one can steal from another. It returns the menu, who picks what, and the effect of adding, dropping or repricing each option. You can also give it [house rules](#house-rules) to keep, and hand a short search [a menu that you already have](#handing-in-a-menu).

## Using it
Add this folder to your project with `stet add DIR shop/assortment`.

```stet
import shop/assortment { CustomerType, Market, Option, Preference, Price }

fn main() {
  options = [
    Option { name: "latte", prices: [Price { amount: 500, margin: 350 }] },
    Option { name: "drip", prices: [Price { amount: 200, margin: 100 }] },
  ]

  latte = Preference { option: "latte" }
  drip = Preference { option: "drip" }
  market = Market(options, [
    CustomerType { name: "commuters", count: 60, ranking: [drip, latte] },
    CustomerType { name: "students", count: 30, ranking: [drip] },
  ])

  report = assortment.best_menu(market, 2)
  Console.print("{report.menu.keys().join(", ")} earns {report.total}")
  for effect in report.effects { Console.print("{effect.option}: {effect.gain}") }
}
```
There's room for both drinks, but drip would draw the commuters away from lattes. Dropping the latte would lose 21,000, and adding drip would lose 12,000:
```text
latte earns 21000
latte: -21000
drip: -12000
```
demo/main.stet is a fuller program, with several prices and customers who mind them.

**Money** is a whole number of any one unit, such as cents. A margin is what one sale earns, and a total is a sum of margins.

**A ranking** starts with the favorite, and its customers buy nothing that it leaves out. A `Preference` with a `min_price` or a `max_price` counts only while its option's price is in that range, ends included. An option may appear more than once, so "a latte up to 400, or else drip, or else a latte at any price" is three preferences.

| Call | What it does |
|-|-|
| `Market(options, customers)` | Checks your data. It fails with an `InvalidMarket` for a repeated option or price, an unknown option, a backward price range, a negative count, or numbers too large to total. |
| `best_menu(market, limit)` | Returns a `Report` on the menu with the highest total among those with at most `limit` options. |
| `best_menu_within(market, limit, max_branches)` | The same, but it cuts the search short. It returns `:best(report)`, or `:unfinished(report, ceiling)` if a better menu may exist. None earns more than the ceiling. Raising `max_branches` never lowers the total or raises the ceiling. |
| `best_menu_keeping(market, limit, rules)` | Like `best_menu`, among the menus that also keep your `HouseRules`. It fails with an `InvalidRules` if they have a mistake or can't be kept. |
| `best_menu_keeping_within(market, limit, rules, max_branches)` | Like `best_menu_within`, with house rules and the same refusals. |
| `best_menu_within_from(market, limit, max_branches, offers)` | Like `best_menu_within`, but it's also handed a menu of your own. It fails with an `InvalidMenu` as `evaluate` does. |
| `best_menu_keeping_within_from(market, limit, rules, max_branches, offers)` | The same, with house rules. It fails with an `InvalidRules`, or else with an `InvalidMenu`. |
| `evaluate(market, [("latte", 500)])` | Returns a `Report` on a menu of your own. It fails with an `InvalidMenu` for an unlisted price or a repeated option. |

| A `Report` has | Which is |
|-|-|
| `menu` | A Map from each offered option's name to its `Price`. |
| `total` | What the menu earns. |
| `picks` | For each customer type, in order: its `offer`, or none, and what's `earned` from it. |
| `effects` | For each listed price of each option, in order: a `change`, which is `:add(price)`, `:reprice(price)` or `:drop`, and its `gain` to the total. Additions are listed even when the menu is full, so a positive gain there is the least that one more slot would bring. Choosing the whole menu again may bring more. |

## House rules
This cafe has to keep drip coffee and offer a cold drink, and can make only a few changes to today's menu.

```stet
import shop/assortment {
  Category, CustomerType, HouseRules, Market, Option, Preference, Price, Requirement,
}

fn main() {
  options = [
    Option {
      name: "latte",
      prices: [Price { amount: 400, margin: 250 }, Price { amount: 500, margin: 350 }],
    },
    Option { name: "drip", prices: [Price { amount: 200, margin: 100 }] },
    Option { name: "water", prices: [Price { amount: 50, margin: -20 }] },
    Option { name: "soda", prices: [Price { amount: 150, margin: 90 }] },
  ]

  cheap_latte = Preference { option: "latte", max_price: 400 }
  market = Market(options, [
    CustomerType {
      name: "commuters",
      count: 60,
      ranking: [cheap_latte, Preference { option: "drip" }],
    },
    CustomerType { name: "walkers", count: 5, ranking: [Preference { option: "water" }] },
  ])

  for max_changes in 0..=2 {
    rules = HouseRules {
      required: [Requirement { option: "drip" }],
      categories: [Category { name: "cold", options: ["water", "soda"], least: 1, most: 2 }],
      today: [("latte", 500), ("drip", 200)],
      max_changes,
    }

    report = assortment.best_menu_keeping(market, 3, rules) catch :too_few_changes(fewest) {
      Console.print("{max_changes}: allow at least {fewest}")
      continue
    }

    offers = report.menu.map((name, price) => "{name} at {price.amount}")
    Console.print("{max_changes}: {offers.join(", ")} earns {report.total}")
  }
}
```
Today's menu has no cold drink, so the first change goes to that. The second wins the commuters back from drip:
```text
0: allow at least 1
1: latte at 500, drip at 200, soda at 150 earns 6000
2: latte at 400, drip at 200, soda at 150 earns 15000
```

| `HouseRules` may have | Which is |
|-|-|
| `required` | Options that must be on the menu, even at a loss. A `Requirement` with an `amount` fixes the price, and one without leaves it to the search. |
| `categories` | For each `Category`, its `options` and the `least` and `most` of them to offer, ends included. An option is in one category at most. |
| `today` | Today's menu, as names and prices. It may break the other rules. If you leave it out, it's empty. |
| `max_changes` | The most changes from today's menu. Adding, dropping or repricing an option is one change, so a swap is two. |

A menu is **allowed** if it keeps the limit and all the rules, and "the best" and a ceiling then speak of allowed menus. A total or a ceiling may be negative, and the best menu may have prices that lose money. The report still has an effect for every listed price, even where the rules forbid that change, so it shows what a rule costs.

| An `InvalidRules` is | When |
|-|-|
| `:mistake(mistake)` | The rules name an unknown option or an unlisted price, or have an option twice in `required`, in `today` or among the categories. Or two categories have one name, or one has a least above its most. The `Mistake` says which, and names the option or category. |
| `:too_few_changes(fewest)` | No menu is allowed, but one would be if `max_changes` were `fewest`. |
| `:impossible` | No menu is allowed, and no number of changes would help. |

## Handing in a menu
A short search may recommend a worse menu than one that you already have. Hand yours in, as names and prices in any order. If it keeps your limit and any house rules, the answer earns at least as much in the market that you give now, whatever the budget.

```stet
import shop/assortment { CustomerType, Market, Option, Outcome, Preference, Price }

fn ranks(count: Int, names: [Str]) -> CustomerType {
  CustomerType { name: names.join(">"), count, ranking: names.map(option => Preference { option }) }
}

fn show(outcome: Outcome) {
  (:best(report) | :unfinished(report, _)) = outcome
  Console.print("{report.menu.keys().join(", ")} earns {report.total}")
}

fn main() {
  margins = [("drip", 3), ("latte", 5), ("mocha", 7), ("tea", 8)]
  options = margins.map(((name, margin)) => Option { name, prices: [Price { amount: 10, margin }] })
  market = Market(options, [
    ranks(1, ["tea"]),
    ranks(2, ["drip"]),
    ranks(4, ["drip", "mocha"]),
    ranks(6, ["drip", "latte"]),
  ])

  show(assortment.best_menu_within(market, 3, 0))
  show(assortment.best_menu_within_from(market, 3, 0, [("mocha", 10), ("latte", 10)]))
}
```
With no branches, the search falls for drip. Your menu earns 58, and is improved as well:
```text
drip, tea earns 44
latte, mocha, tea earns 66
```
To hand in an earlier report's menu, pass `report.menu.map((name, price) => (name[..], price.amount))`.

- Handing in a menu never gives a lower total or a higher ceiling than the same budget gives without it. It may be empty.
- It isn't today's menu, so differing from it is no change.
- An unknown option, an unlisted price or an option twice is refused with an `InvalidMenu`, which names the option. Under house rules, tell that from an `InvalidRules` with `catch e { match e { InvalidMenu(menu) => …; InvalidRules(rules) => … } }`. If both are at fault, you get the `InvalidRules`.
- **If your menu is over the limit or breaks a house rule, the answer may earn less than it does,** since the answer always keeps them. Such a menu isn't refused. A good allowed menu is made from its offers, and stands in for it.

## Speed
The search branches on including each option at each price, and bounds what every type could still bring in. The problem is NP-hard, so **`best_menu` can take exponential time.** Use `best_menu_within` on data that you don't control, and wherever you can't wait. Any of these can take minutes or far longer:
- About 50 or more competing options.
- Three or more options with hundreds of prices each, or ten with dozens.
- As few as 25 options, if they're so alike that a great many menus tie or nearly tie.
- **A `max_changes`, even on a market that's quick without it.** On 18 survey-like markets of 40 options and 200 types, with 20 options on today's menu, the full search took 4 s at most. With at most 15 changes, 6 of them took over 15 s.

Options that nobody ranks, or that any one house rule keeps every type from reaching, are branched on last, wherever they're listed. They only add a little time to each branch. That shows if thousands of them are on today's menu with a `max_changes`: 2,000 took a search from 0.2 s to 3 s.

A branch's time grows with the number of prices that all the types would accept, added together, and so does a call's memory. **For a whole call, with its market, allow 3 GB for ten million of those,** plus 1 KB for each listed price and each type. A market of 1,000 options, 39 prices and 50,000 types that each rank 10 has about ten million. Its peak is 1.5 GB with a budget of 1, and 2.6 GB with 20. A deep search also keeps a bit for each listed price, and up to 8 bytes for each option on the menu, for each option that it has put on. That adds up only if the limit and the budget are both in the thousands.

A search that's cut short then improves each menu that was ever its best, and returns the best of them. In the table's unfinished rows, that's at most about a third of the time.

These times are from bench/main.stet, on one core. Each type ranks its options at random, which is a hard case.

| Options | Prices each | Types | Options ranked | Limit | Branches allowed | Time | Result |
|-:|-:|-:|-:|-:|-:|-:|-|
| 20 | 3 | 300 | 5 | 8 | any number | 0.2 s | the best |
| 30 | 3 | 500 | 5 | 10 | any number | 0.8 s | the best |
| 50 | 3 | 1,000 | 5 | 10 | any number | 18 s | the best |
| 2 | 1,000 | 500 | 2 | 2 | any number | 5 s | the best |
| 4 | 100 | 500 | 4 | 4 | any number | 7 s | the best |
| 100 | 3 | 1,000 | 5 | 20 | 1,000 | 2 s | within 8% of its ceiling |
| 300 | 3 | 1,000 | 300 | 20 | 10 | 4 s | within 1% of its ceiling |
| 1,000 | 3 | 10,000 | 5 | 50 | 100 | 2 s | within 3% of its ceiling |

Under house rules, a branch takes up to several times as long. Before any branch, the search improves the allowed menu that's nearest to today's as you would by hand: it takes, each time, the change or swap that gains the most for each change that it uses. It then makes a hurried second attempt, and keeps the better menu. Together they take up to 440 passes over the market, which was about a minute for 100,000 options and as many types, and up to 10 s for 1,000 types that each rank 2,000.

In these markets each option has 3 prices, and each ten options are a category, from 1 to 3. Today's menu has two of each ten, which fills the limit. An odd number of changes is often slower than the next even one, and long rankings are much slower.

| Options | Types | Options ranked | Limit | Most changes | Branches allowed | Time | Result |
|-:|-:|-:|-:|-:|-:|-:|-|
| 100 | 1,000 | 5 | 20 | 3 | any number | 0.1 s | the best |
| 100 | 1,000 | 5 | 20 | 10 | 1,000 | 0.4 s | the best |
| 1,000 | 10,000 | 5 | 200 | 3 | any number | 4 s | the best |
| 1,000 | 10,000 | 5 | 200 | 5 | any number | 48 s | the best |
| 10,000 | 30,000 | 5 | 2,000 | 3 | any number | 10 s | the best |
| 300 | 1,000 | 300 | 60 | 2 | any number | 33 s | the best |
| 1,000 | 10,000 | 5 | 200 | 100 | 10 | 2 s | within 4% of its ceiling |

Handing in a menu adds the time that it takes to improve that menu, whatever the budget. That's little for a good one: with the first table's 100 options, a budget of 0 takes about 4 ms with or without the menu from a budget of 1,000. A poor or empty menu usually makes a budget of 0 take about twice as long, or up to five times if every type ranks thousands of options. On the markets that are tested, a budget of 0 takes at most as long as about 40 calls of `evaluate`, even where each change to the menu only becomes worth making after the one before. For example, 2,000 options that have to be dropped one at a time, with 1,000 types that rank them all, take about a second. That isn't a guarantee: a long chain of changes can still take a pass over the market for each, if each one sets off a change far up the same rankings.

## What's proved
Here a menu is *allowed* if it keeps your limit and any house rules, and the *budget* is `max_branches`.

For every report that's returned:
- Each customer type is credited to its highest-ranked offered option, or to nothing, and the total is that exact sum.
- An option appears at only one price, which is one that you listed.
- Each listed price has just one effect, in the market's order, and each effect's gain is exactly what its change would do to the total.

For every menu from `best_menu`, `best_menu_within` or `best_menu_within_from`, even an unfinished one:
- It's listed in the market's order.
- It keeps to your limit, and every price on it has a positive margin.
- No single addition within the limit, and no change of one price, would raise the total.
- Dropping any one option would lower it.

For the search:
- No menu of listed prices within the limit earns more than one that's called the best, or more than a ceiling.
- `best_menu_within` visits at most `max_branches`, and is unfinished only if it has visited that many.
- For the same market and limit, a larger `max_branches` never gives a lower total or a higher ceiling. If a smaller one's menu is called the best, so is the larger one's.

Under house rules, whatever the budget:
- The menu is allowed, and is listed in the market's order.
- No allowed addition, removal or change of one price would raise the total.
- Undoing any one change from today's menu, where that's allowed, would lower it.
- If today's menu is allowed, the answer earns at least as much.
- No allowed menu earns more than one that's called the best, or more than a ceiling.
- The search keeps to its budget, and is unfinished only if it has used all of it. For the same rules, a larger budget never does worse, in the ways listed above.
- A refusal is the same for every budget.
- Rules are refused as a mistake just when they have one, and are otherwise refused just when no menu is allowed. `:impossible` means that no number of changes would do, and the number in `:too_few_changes` is the fewest that would.
- With no menu handed in, empty rules give exactly the answers of `best_menu` and `best_menu_within`.

When you hand in a menu, with house rules or without, and whatever the budget:
- If your menu is allowed, the answer earns at least as much. If it isn't, the answer may earn less.
- Allowed or not, the total is no lower and the ceiling no higher than without it, and an answer that would have been called the best still is.
- The answer keeps every promise above that the same search makes with no menu handed in. When you compare two budgets, hand in the same menu to both.
- Empty rules give the answers of `best_menu_within_from`.
- House rules are refused just as they are without it. If they aren't, your menu is refused just when `evaluate` would refuse it.

For any input:
- `Market` accepts your data unless it has one of the faults in the table of calls, and `evaluate` does the same for your menu. Neither accepts one of those faults.
- None of the eight calls overflows or panics, short of running out of memory.

The claims are in assortment.stet, market.stet and proved.stet. The promises that they name are in promises.stet, and rules.stet defines their basic terms. No call relies on checking its answer and then giving up. The proofs take the standard library's own claims as given.

**Only tested:**
- That a search ends, and how soon. The proofs are about calls that return, and nothing is proved about how long one branch takes, how long it takes to improve the menu afterward, or how close a ceiling or an unfinished menu is to the best total. The scripts in test/ solve markets of up to 100,000 options whose answers are known, hold the table's unfinished menus to a least total, and time the calls on markets of many shapes.
- That options which nobody can pick don't stall a search. Thousands of small markets, each with 30 of them, finish within 200 branches.
- How much memory a call takes. slow/memory.stet, which `stet test` doesn't run, measures the market of ten million prices.
- That an unfinished menu under house rules is about as good as one got by hand. It's within 1% on four large markets and on small ones drawn by the thousand, for some way of breaking the ties that come up by hand.
- How much time a handed-in menu adds, that its order makes no difference, and how good its stand-in is if it isn't allowed.
- Which fault or mistake a refusal names, and its message.

The tests also compare the search with trying every menu of small random markets, with and without random house rules and menus handed in, using a separate, plain version of the rules.
