# Reviews

## 2027-01-09, at e940954
I found two bugs, both in what's only tested, and no wrong total, pick, effect, ceiling or refusal.

### Bug 1: handing in a poor menu can turn under a second into over a minute
**Input.** A price ladder, on which customers take the cheapest option that's offered:
- There are 2,000 options, o1 to o2000. Option oN has one price, with an amount and a margin of N.
- 1,000 types, each with a count of 1, rank o1, o2 and so on up to o2000. One more, with a count of 1, ranks only o1.
- Call `best_menu_within_from` with a limit of 2,000 and a budget of 0, and hand in all 2,000 options. That menu is allowed.

**Right answer.** o2000 alone, in a second or two. The ticket says that the answer "takes about as long" as without a menu. README.md says that a poor menu can make a budget of 0 take "four times" as long "if every type ranks thousands of options".

**What it did.** It gave that menu, but took 170 times as long or more. These are two runs of an optimized build:

| Call | First run | Second run |
|-|-:|-:|
| A budget of 0, with no menu handed in | 0.2 s | 0.5 s |
| `best_menu`, the full search | 2.4 s | 5.9 s |
| A budget of 0, with all the options handed in | 63 s | 89 s |
| `best_menu_keeping_within` with a budget of 0, and all the options as today's menu, with no other rule | 108 s | 190 s |

So today's menu has the same trouble, and a caller has no smaller budget to turn to. It also shows on milder input:
- With a limit of 200, and o1 to o200 handed in, it took 14 s against 0.5 s.
- With 300 options, all handed in, it took 1.5 s against 0.04 s.
- With 2,000 options, where each type has a random count and stops at a random rung, it took 4.7 s against 0.12 s.

### Bug 2: under house rules, a budget of 0 can earn a third less than one swap by hand
**Input.** Options a, b, c and d each have the one price 10, with margins of 10, 1, 10 and 4. Ten customers rank a, d and then c. One ranks only c, one only b, and 14 only d. Today's menu is a, b and c, with at most 2 changes. Call `best_menu_keeping_within` with a limit of 3 and a budget of 0.

**Right answer.** About 166. NOTES.md says that an unfinished menu "earns about as much as taking, each time, the change or swap that gains the most for each change that it uses", "even if `max_branches` is 0", and README.md says that the search starts that way. Swapping b for d is the only change or swap that gains, and it gives a, c and d, which earns 166.

**What it did.** It returned today's menu, unfinished, which earns 111, with a ceiling of 167. A budget of 1 finds 166. With 100 separate copies of this market, a limit of 300 and 200 changes, a budget of 0 earns 11,100 where 16,600 is got by hand.

It's rare on drawn markets. A budget of 0 was over 1% below the menu got by hand on 13 of 12,000 with 5 or 6 options, by up to 36%, and on 3 of 2,220 with 12 to 40 options, by up to 2.5%.

### For the owner to decide
**If a handed-in menu isn't allowed, the answer may earn less, with nothing to say so.** README.md says this, and it's the open question in NOTES.md. But it happens even where an allowed menu earns just as much as the one handed in, so that the ticket's "never earns less" clashes with no other rule.

Options a, b and c each have the one price 10, with margins of 10, 10 and 6. One customer ranks a and then c, and one ranks b and then c. The limit is 2 and the budget is 0. Hand in a, b and c, which earns 20, and in which nobody picks c. The answer is a and c, which earns 16, though just dropping c keeps all 20. On 2,000 drawn markets of 20 options, I handed in the best menu with one option added. On 42 the answer earned less than both that menu and the best one, by up to 4%.

Should such a menu be refused, or accepted with a sign that it wasn't allowed? If it's accepted, should the answer earn at least what dropping the extra option by hand does?

### What I tried
All of it went through a separate program that adds the package.
- **Answers.** I compared all six searches with trying every menu, in Python, on 6,000 small markets. They had ties, losses, margins near 10^16, prices at the ends of Int, empty and look-alike names, options with no prices, random house rules, and budgets from 0 to 2^56. Menus were handed in allowed or not, and in two orders. Every total, pick, effect, ceiling and fewest number of changes was right, and neither a larger budget nor a handed-in menu ever did worse.
- **Time under house rules.** I tried exact categories, forced losses, 200 options that nobody ranks, many required options, a today's menu over the limit, and 300 prices for each option. None of those full searches took over 8 s.
- **README.md.** Its three examples print what it shows, and four rows of its tables of times hold. test/own_menu.stet, which has the ticket's case 7, passes.

## 2027-01-09, a second review, at 32c3c2e
I found three more bugs, all in time or memory, which aren't proved. The code hasn't changed since the review above, so its two bugs and its question still stand. Times are from optimized builds.

### Bug 3: under house rules, a dozen options that nobody ranks take minutes if they're listed first
**Input.** There are 15 options, in this order:
- p1 to p12, each with the prices 10, 11 and 12, and margins of 5, 6 and 7. Nobody ranks them, and no rule names them.
- Water, soda and latte, each with the one price 10, and margins of 1, 2 and 10.

One customer ranks water, soda and then latte. The only rule is a category of water and soda, from 1 to 2. Call `best_menu_keeping` with a limit of 15.

**Right answer.** Soda alone, which earns 2, at once. Only three options can affect the total, and the order of a list shouldn't decide whether a call returns. README.md's warnings start at 25 options that are alike, or at dozens of prices each.

**What it did.** It gave that menu after three and a half minutes. Each further option that nobody ranks takes four times as long.

| Options that nobody ranks | Time |
|-|-:|
| 12, listed last | 0.1 ms |
| 10, listed first | 13 s |
| 11, listed first | 54 s |
| 12, listed first | 209 s and 214 s |
| 24 with one price each, listed first, with a limit of 27 | 212 s |

A budget is used up in the same way. With the 12 listed last, a budget of 5 proves that soda is the best. With them listed first, a budget of 1,000,000 is still unfinished, with a ceiling of 5.

It's rare on drawn markets. I put 12 such options into 568 markets of 6 to 12 options with random rules. A budget of 100,000 finished all of them with those options last, and all but one with them first.

### Bug 4: a short search takes 9 GB on a market for which README.md says about 1 GB
**Input.** Build bench/main.stet, and run it with `1000 39 50000 10 50 20`. That's 1,000 options of 39 prices, 50,000 types that each rank 10, a limit of 50 and a budget of 20. The types accept about ten million prices in all.

**Right answer.** About 1 GB. README.md says "Ten million of those need about 1 GB", and recommends a budget for data that you don't control. If that's meant for each branch, nothing says that a call holds many branches at once, and it's the only figure that a user has for choosing a machine.

**What it did.** Its peak resident memory was 1.5 GB with a budget of 1, 6.1 GB with 10, and 9.1 GB with 20. With 5,000 types, which accept a tenth as many prices, a budget of 100 took 0.9 GB.

### Bug 5: a budget of 0 can take minutes where the full search takes a second
**Input.** There are 200,000 options, o1 to o200000. Option oN has one price, with a margin of N, and a type that ranks only it. One more type takes the lowest that's offered, so it ranks o1, o2 and so on to the end. Every count is 1. Call `best_menu_within` with a limit of 200,000 and a budget of 0. Unlike bug 1, there are no house rules, and no menu is handed in.

**Right answer.** A total of 20,000,100,001, in a few seconds. The rankings have only 400,000 places in all, and README.md says to use a budget "wherever you can't wait".

**What it did.** It gave that total after 158 s, where `best_menu` and a budget of 1 each took 0.9 s. With 100,000 options it took 34 s against 0.4 s, and with 50,000 it took 7 s against 0.15 s. So it only hurts a very large market.

### For the owner to decide
**A most number of changes can make a market that's quick take minutes, at sizes below README.md's warnings.** README.md says that the full search can take exponential time, so I don't count this as a bug. But its sizes don't mention house rules, under which it says only that a branch takes "up to several times as long".

I drew 4,000 markets of 25 to 40 options, with up to 3 prices, up to 200 types and random rules. On 10, the full search took over 15 s with the rules, and about 1 s at most without them. I ran four of those, each with 200 types, to the end. They took 18 to 163 s, and under 1 s with only `max_changes` taken out. In one, the best total was the same either way. Should README.md warn of this, or should these be quick too?

### What I tried
I looked where the review above didn't, through a separate program that adds the package, and through the benchmark.
- **Older callers.** On 1,000 drawn markets, 10,000 calls gave the same menus, totals, ceilings and refusals as before a menu could be handed in (b0cda06). The 5,000 without rules also matched the version before house rules (15f28ee). Both took the same time as now.
- **Refusals.** I gave it each kind of fault in a market, in a menu and in house rules, along with counts and margins at the edge of what's too large. Each message was true, and named the right option, type or category.
- **Markets with a structure.** I tried customers who trade quality against price, customers who take what's nearest to their taste, rankings of (option, price) pairs, and price ladders. On 2,500 markets of 10 to 24 options, with random rules and without, no full search took over 8 s.
- **Scale and ties.** Multiplying a market's margins by up to 10^9 multiplied its best total by the same, in about the same time. Many exact ties were slow, as README.md warns: 15 copies of the demo's cafe with at most 16 changes, and 40 equal options with margins near 10^14, each took over 20 s.
- **Size.** I tried one option with 10,000 prices, 100,000 types, and 100,000 options, and measured memory as the budget grew.
