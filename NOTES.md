# Notes

## Open questions
None.

## Rules that must always hold
A menu is *allowed* if it keeps my limit and any house rules that I gave. The *budget* is `max_branches`.

1. Each customer type is credited to the highest-ranked option that's on offer, or to nothing. The total is exactly the sum of what the types bring in, with no rounding and no overflow.
2. The effect reported for a change is what would really happen to the total, even where a house rule forbids that change.
3. Whatever the budget, the menu that I get is allowed, and has each of its options at just one price, which is one that I listed.
4. Whatever the budget, no allowed addition, removal or change of one price would improve the menu that I get. Undoing any one change from today's menu, where that's allowed, would lower its total.
5. No allowed menu earns more than one that's called the best, or more than a ceiling.
6. Whatever the budget, the menu that I get earns at least as much as today's if that's allowed, and as one that I hand in if that's allowed. They're all valued in the market that I give now.
7. With all else the same, neither raising the budget nor handing in a menu, allowed or not, gets me a lower total or a higher ceiling. An answer that was called the best still is.
8. A search never visits more branches than its budget.
9. A valid market or menu is always accepted. House rules are refused as a mistake just when they have one, and otherwise just when no menu is allowed. If allowing more changes is all that it would take, I'm told the fewest that would do.
10. Under house rules, even a budget of 0 earns about as much as taking, each time, the allowed change or swap that gains the most for each change that it uses.
11. Options that nobody ranks don't turn a quick search into a slow one, wherever I list them.
12. On a large market, a larger budget doesn't take several times the memory of a budget of 1.
13. A project that adds the package and calls it can be proved at the ordinary effort, and released, unless something in that project is at fault.
14. A claim of my own can rest on what the package promises.

## Other rules
- When several menus tie for the best total, the same input always gets the same one. It's not always the shortest, or the one with the fewest changes.
- A price with a zero or negative margin is accepted, and has its effect reported.
- An option may have no prices, and is then never offered. Naming a price for it in the house rules is a mistake, and requiring it at any price is impossible.
- A type may have a count of 0 or an empty ranking, and two types may share a name.
- A price range that matches none of an option's listed prices is accepted, and never applies.
- A market is too large if a margin, or the number of customers times a margin, is over 2^62 - 1 in size, ignoring signs.
- A required option counts toward the limit, its category and the changes. So requiring one that isn't on today's menu, or at another price than today's, uses a change.
- With no menu for today, each option on the menu is a change, so the most changes is a second limit.
- A category may have no options, and its most may be above the number that it has.
- A mistake in the house rules is reported even if they're also impossible. If there are several mistakes, one of them is named.
- In rule 10, a swap uses two changes even if I give no most number of them, and a move that uses none counts as using one. If several moves tie, any of them may be taken.
- A menu that I hand in doesn't steer the search or shorten it. It's improved afterward, and if it leads to nothing better, I get just the answer that I'd get without it.
- If a menu that I hand in isn't allowed, its stand-in is made from its offers and those that the rules need. That may not be the best such menu.
