# Notes

## Open questions
None.

## Rules that must always hold
1. Each customer type is credited to the highest-ranked option that's on offer, or to nothing.
2. The total is exactly the sum of what the types bring in. Nothing is rounded, and nothing overflows.
3. An option is on the menu at only one price, which is one that I listed, and the menu never has more options than my limit.
4. Whatever the budget, no allowed addition, removal or change of one price would improve the menu that I get. A menu is allowed if it keeps my limit and any house rules that I gave.
5. The effect reported for adding or dropping an option is what would really happen to the total, even where a house rule forbids that change.
6. When I'm told that a menu is the best, no allowed menu earns more. None earns more than a ceiling either.
7. A valid market or menu is always accepted.
8. A search never visits more branches than I allow.
9. With all else the same, including any menu that I hand in, allowing more branches never gets me a menu that earns less, or a higher ceiling. If a budget's menu is called the best, so is every larger budget's.
10. Whatever the budget, I'm never given a menu that breaks a house rule.
11. House rules are refused as a mistake just when they have one, and otherwise as impossible just when no menu is allowed. If allowing more changes is all that it would take, I'm told the fewest that would do.
12. No change is made for nothing: undoing any one change from today's menu, where that's allowed, would lower the total.
13. If today's menu is allowed, the menu that I get earns at least as much.
14. Empty house rules give the same answers as none.
15. If the menu that I hand in is allowed, the answer earns at least as much in the market that I give now, whatever the budget.
16. Handing in a menu, allowed or not, never gets me a lower total or a higher ceiling than the same budget gives without it.
17. Under house rules, even a budget of 0 earns about as much as taking, each time, the allowed change or swap that gains the most for each change that it uses.
18. Options that nobody ranks don't turn a quick search into a slow one, wherever I list them.
19. On a large market, a larger budget doesn't take several times the memory of a budget of 1.

## Other rules
- A place in a ranking is an option with a range of prices. An option may have several places, so any ranking of (option, price) pairs can be written.
- The limit is a most. A menu has fewer options when more would earn less, and it may be empty.
- The total is margin, not revenue: each type's count times the margin of what it picks. To maximize revenue, give each price as its own margin.
- `best_menu` never gives up, however long it takes. Whoever can't wait uses `best_menu_within`.
- When several menus tie for the best total, the same input always gets the same one. It's not always the shortest, or the one with the fewest changes, though none of its changes can be undone for free.
- A price with a zero or negative margin is accepted and has its effect reported, but no recommended menu uses it unless there are house rules.
- An option may have no prices, and is then never offered. A type may have a count of 0 or an empty ranking, and two types may share a name.
- A price range that matches none of an option's listed prices is accepted, and never applies.
- A market is too large if a margin, or the number of customers times a margin, is over 2^62 - 1 in size, ignoring signs.
- `max_branches` limits only the search. Even if it's 0, each menu that was ever the search's best, and any that I handed in, is then improved until no single change helps, and the best of those is returned.
- A required option counts toward the limit, its category and the changes. So requiring one that isn't on today's menu, or at another price than today's, uses a change.
- With no menu for today, each option on the menu is a change, so the most changes is a second limit.
- A mistake in the house rules is reported even if they're also impossible. If there are several mistakes, one of them is named.
- Naming a price for an option that has none is a mistake. Requiring that option at any price is impossible.
- A category may have no options, and its most may be above the number that it has. An option that's listed twice in one category is a mistake too.
- In rule 17, a swap uses two changes even if I give no most number of them, and a move that uses none counts as using one. If several moves tie, any of them may be taken.
- A menu that I hand in isn't today's menu, so differing from it is no change. Its order makes no difference to the answer.
- A menu that I hand in is refused just when a report on it would be, and in the same way. Any refusal of the house rules comes first, even that they're impossible.
- A menu that I hand in doesn't steer the search or shorten it. If it leads to nothing better, I get just the answer that I'd get without it.
- If a menu that I hand in isn't allowed, a good allowed menu is made from its offers and those that the rules need, and stands in for it. That may not be the best such menu.
