# assortment

Chooses which options to offer, and at which listed prices, when each customer takes their favorite available option and adding one can steal from another. It returns the menu, who picks what, and the effect of adding, dropping or repricing each option.

## Using it
Add this folder to your project with `stet add DIR shop/assortment`.

```stet
import shop/assortment { CustomerType, Market, Option, Preference, Price }

fn main() {
  options = [
    Option { name: "latte", prices: [Price { amount: 500, margin: 350 }] },
    Option { name: "drip", prices: [Price { amount: 200, margin: 100 }] },
  ]

  latte = Preference { option: "latte" }
  drip = Preference { option: "drip" }
  market = Market(options, [
    CustomerType { name: "commuters", count: 60, ranking: [drip, latte] },
    CustomerType { name: "students", count: 30, ranking: [drip] },
  ])

  report = assortment.best_menu(market, 2)
  Console.print("{report.menu.keys().join(", ")} earns {report.total}")
  for effect in report.effects { Console.print("{effect.option}: {effect.gain}") }
}
```
There's room for both drinks, but drip would draw the commuters away from lattes. Dropping the latte would lose 21,000, and adding drip would lose 12,000:
```text
latte earns 21000
latte: -21000
drip: -12000
```
demo/main.stet is a fuller program, with several prices and customers who mind them.

**Money** is a whole number of any one unit, such as cents. A margin is what one sale earns, and a total is a sum of margins.

**A ranking** starts with the favorite, and its customers buy nothing that it leaves out. A `Preference` with a `min_price` or a `max_price` counts only while its option's price is in that range, ends included. An option may appear more than once, so "a latte up to 400, or else drip, or else a latte at any price" is three preferences.

| Call | What it does |
|-|-|
| `Market(options, customers)` | Checks your data. It fails with an `InvalidMarket` for a repeated option or price, an unknown option, a backward price range, a negative count, or numbers too large to total. |
| `best_menu(market, limit)` | Returns a `Report` on the menu with the highest total among those with at most `limit` options. |
| `best_menu_within(market, limit, max_branches)` | The same, but it cuts the search short. It returns `:best(report)`, or `:unfinished(report, ceiling)` if a better menu may exist. None earns more than the ceiling. Raising `max_branches` never lowers the total or raises the ceiling. |
| `evaluate(market, [("latte", 500)])` | Returns a `Report` on a menu of your own. It fails with an `InvalidMenu` for an unlisted price or a repeated option. |

| A `Report` has | Which is |
|-|-|
| `menu` | A Map from each offered option's name to its `Price`. |
| `total` | What the menu earns. |
| `picks` | For each customer type, in order: its `offer`, or none, and what's `earned` from it. |
| `effects` | For each listed price of each option, in order: a `change`, which is `:add(price)`, `:reprice(price)` or `:drop`, and its `gain` to the total. Additions are listed even when the menu is full, so a positive gain there is the least that one more slot would bring. Choosing the whole menu again may bring more. |

## Speed
The search branches on including each option at each price, and bounds what every type could still bring in. The problem is NP-hard, so **`best_menu` can take exponential time.** Use `best_menu_within` on data that you don't control, and wherever you can't wait. Any of these can take minutes or far longer:
- About 50 or more competing options.
- Three or more options with hundreds of prices each, or ten with dozens.
- As few as 25 options, if they're so alike that a great many menus tie or nearly tie.

A branch's time and memory grow with the number of prices that all the types would accept, added together. Ten million of those need about 1 GB. A search that's cut short then improves each menu that was ever its best, and returns the best of them. In the table's unfinished rows, that's at most about a third of the time.

These times are from bench/main.stet, on one core. Each type ranks its options at random, which is a hard case.

| Options | Prices each | Types | Options ranked | Limit | Branches allowed | Time | Result |
|-:|-:|-:|-:|-:|-:|-:|-|
| 20 | 3 | 300 | 5 | 8 | any number | 0.2 s | the best |
| 30 | 3 | 500 | 5 | 10 | any number | 0.8 s | the best |
| 50 | 3 | 1,000 | 5 | 10 | any number | 18 s | the best |
| 2 | 1,000 | 500 | 2 | 2 | any number | 5 s | the best |
| 4 | 100 | 500 | 4 | 4 | any number | 7 s | the best |
| 100 | 3 | 1,000 | 5 | 20 | 1,000 | 2 s | within 8% of its ceiling |
| 300 | 3 | 1,000 | 300 | 20 | 10 | 4 s | within 1% of its ceiling |
| 1,000 | 3 | 10,000 | 5 | 50 | 100 | 2 s | within 3% of its ceiling |

## What's proved
For every report that's returned:
- Each customer type is credited to its highest-ranked offered option, or to nothing, and the total is that exact sum.
- An option appears at only one price, which is one that you listed.
- Each listed price has just one effect, in the market's order, and each effect's gain is exactly what its change would do to the total.

For every menu from `best_menu` or `best_menu_within`, even an unfinished one:
- It's listed in the market's order.
- It keeps to your limit, and every price on it has a positive margin.
- No single addition within the limit, and no change of one price, would raise the total.
- Dropping any one option would lower it.

For the search:
- No menu of listed prices within the limit earns more than one that's called the best, or more than a ceiling.
- `best_menu_within` visits at most `max_branches`, and is unfinished only if it has visited that many.
- For the same market and limit, a larger `max_branches` never gives a lower total or a higher ceiling. If a smaller one's menu is called the best, so is the larger one's.

For any input:
- `Market` accepts your data unless it has one of the faults in the table above, and `evaluate` does the same for your menu. Neither accepts one of those faults.
- None of the four calls overflows or panics, short of running out of memory.

The claims are in assortment.stet, market.stet and proved.stet, and rules.stet defines their basic terms. No rule is left to a check at run time. The proofs take the standard library's own claims as given.

**Only tested:**
- That a search ends, and how soon. The proofs are about calls that return, and nothing is proved about how long one branch takes, how long it takes to improve the menu afterward, or how close a ceiling or an unfinished menu is to the best total. The scripts in test/ solve markets of up to 100,000 options whose answers are known, hold the table's unfinished menus to a least total, and time the calls on markets of many shapes.
- Which fault a refusal names, and its message.

The tests also compare the search with trying every menu of small random markets, using a separate, plain version of the rules.
