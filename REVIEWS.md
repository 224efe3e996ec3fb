# Reviews

## 2027-01-09, at e940954
I found two bugs, both in what's only tested, and no wrong total, pick, effect, ceiling or refusal.

### Bug 1: handing in a poor menu can turn under a second into over a minute
**Input.** A price ladder, on which customers take the cheapest option that's offered:
- There are 2,000 options, o1 to o2000. Option oN has one price, with an amount and a margin of N.
- 1,000 types, each with a count of 1, rank o1, o2 and so on up to o2000. One more, with a count of 1, ranks only o1.
- Call `best_menu_within_from` with a limit of 2,000 and a budget of 0, and hand in all 2,000 options. That menu is allowed.

**Right answer.** o2000 alone, in a second or two. The ticket says that the answer "takes about as long" as without a menu. README.md says that a poor menu can make a budget of 0 take "four times" as long "if every type ranks thousands of options".

**What it did.** It gave that menu, but took 170 times as long or more. These are two runs of an optimized build:

| Call | First run | Second run |
|-|-:|-:|
| A budget of 0, with no menu handed in | 0.2 s | 0.5 s |
| `best_menu`, the full search | 2.4 s | 5.9 s |
| A budget of 0, with all the options handed in | 63 s | 89 s |
| `best_menu_keeping_within` with a budget of 0, and all the options as today's menu, with no other rule | 108 s | 190 s |

So today's menu has the same trouble, and a caller has no smaller budget to turn to. It also shows on milder input:
- With a limit of 200, and o1 to o200 handed in, it took 14 s against 0.5 s.
- With 300 options, all handed in, it took 1.5 s against 0.04 s.
- With 2,000 options, where each type has a random count and stops at a random rung, it took 4.7 s against 0.12 s.

### Bug 2: under house rules, a budget of 0 can earn a third less than one swap by hand
**Input.** Options a, b, c and d each have the one price 10, with margins of 10, 1, 10 and 4. Ten customers rank a, d and then c. One ranks only c, one only b, and 14 only d. Today's menu is a, b and c, with at most 2 changes. Call `best_menu_keeping_within` with a limit of 3 and a budget of 0.

**Right answer.** About 166. NOTES.md says that an unfinished menu "earns about as much as taking, each time, the change or swap that gains the most for each change that it uses", "even if `max_branches` is 0", and README.md says that the search starts that way. Swapping b for d is the only change or swap that gains, and it gives a, c and d, which earns 166.

**What it did.** It returned today's menu, unfinished, which earns 111, with a ceiling of 167. A budget of 1 finds 166. With 100 separate copies of this market, a limit of 300 and 200 changes, a budget of 0 earns 11,100 where 16,600 is got by hand.

It's rare on drawn markets. A budget of 0 was over 1% below the menu got by hand on 13 of 12,000 with 5 or 6 options, by up to 36%, and on 3 of 2,220 with 12 to 40 options, by up to 2.5%.

### For the owner to decide
**If a handed-in menu isn't allowed, the answer may earn less, with nothing to say so.** README.md says this, and it's the open question in NOTES.md. But it happens even where an allowed menu earns just as much as the one handed in, so that the ticket's "never earns less" clashes with no other rule.

Options a, b and c each have the one price 10, with margins of 10, 10 and 6. One customer ranks a and then c, and one ranks b and then c. The limit is 2 and the budget is 0. Hand in a, b and c, which earns 20, and in which nobody picks c. The answer is a and c, which earns 16, though just dropping c keeps all 20. On 2,000 drawn markets of 20 options, I handed in the best menu with one option added. On 42 the answer earned less than both that menu and the best one, by up to 4%.

Should such a menu be refused, or accepted with a sign that it wasn't allowed? If it's accepted, should the answer earn at least what dropping the extra option by hand does?

### What I tried
All of it went through a separate program that adds the package.
- **Answers.** I compared all six searches with trying every menu, in Python, on 6,000 small markets. They had ties, losses, margins near 10^16, prices at the ends of Int, empty and look-alike names, options with no prices, random house rules, and budgets from 0 to 2^56. Menus were handed in allowed or not, and in two orders. Every total, pick, effect, ceiling and fewest number of changes was right, and neither a larger budget nor a handed-in menu ever did worse.
- **Time under house rules.** I tried exact categories, forced losses, 200 options that nobody ranks, many required options, a today's menu over the limit, and 300 prices for each option. None of those full searches took over 8 s.
- **README.md.** Its three examples print what it shows, and four rows of its tables of times hold. test/own_menu.stet, which has the ticket's case 7, passes.
