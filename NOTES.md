# Notes

## Open questions
None.

## Rules that must always hold
1. Each customer type is credited to the highest-ranked option that's on offer, or to nothing.
2. The total is exactly the sum of what the types bring in. Nothing is rounded, and nothing overflows.
3. An option is on the menu at only one price, which is one that I listed, and the menu never has more options than my limit.
4. Whatever the budget, no single addition or removal within the limits would improve the menu that I get.
5. The effect reported for adding or dropping an option is what would really happen to the total.
6. When I'm told that a menu is the best, no menu within the limits earns more. None earns more than a ceiling either.
7. A valid market or menu is always accepted.
8. A search never visits more branches than I allow.
9. Allowing more branches never gets me a menu that earns less, or a higher ceiling. If a budget's menu is called the best, so is every larger budget's.

## Other rules
- A place in a ranking is an option with a range of prices. An option may have several places, so any ranking of (option, price) pairs can be written.
- The limit is a most. A menu has fewer options when more would earn less, and it may be empty.
- The total is margin, not revenue: each type's count times the margin of what it picks. To maximize revenue, give each price as its own margin.
- `best_menu` never gives up, however long it takes. Whoever can't wait uses `best_menu_within`.
- When several menus tie for the best total, the same input always gets the same one. It's not always the shortest, though none of its options can be dropped for free.
- A price with a zero or negative margin is accepted and has its effect reported, but no recommended menu uses it.
- An option may have no prices, and is then never offered. A type may have a count of 0 or an empty ranking, and two types may share a name.
- A price range that matches none of an option's listed prices is accepted, and never applies.
- A market is too large if a margin, or the number of customers times a margin, is over 2^62 - 1 in size, ignoring signs.
- `max_branches` limits only the search. Even if it's 0, each menu that was ever the search's best is then improved until no single change helps, and the best of those is returned.
