// Finds the best menu by branch and bound. Each branch is split on whether it includes one offer,
// and is abandoned once its customer types can't bring in more than the best menu so far.
import ./bound { bound_of }
import ./branch { Branch, Packed }
import ./catalog { Catalog }
import ./market { Market }
import ./picks { Offer }
import ./tolls { tune_tolls }

// A branch inherits its parent's tolls, so only the root needs patient tuning.
const root_slow_laps = 10
const later_slow_laps = 1

// A branch that's still to be visited. None of its menus has a total above the ceiling.
type Waiting { stored: Stored, ceiling: Int }
type Stored = whole(Branch) | packed(Packed)

// The last branch in `waiting` is next. There may be one for each option on a menu, so only the
// last `kept_whole` keep their copies of the rankings. The others are seldom reached.
type Search {
  catalog: Catalog,
  root: Branch,
  waiting: List<Waiting>,
  kept_whole: Size = 16,
  best: List<Size> = [],
  best_total: Int = 0,
}

// The best menu that was seen, with its offers in the market's order. No menu has a total above the
// ceiling, which is this menu's own total if the search finished.
pub data Found { offers: List<Offer>, ceiling: Int }

pub fn search(market: Market, limit: Size, max_branches: Size?) -> Found {
  var state = Search(market, limit)
  state.run(max_branches)
  state.found()
}

fn Search.new(market: Market, limit: Size) -> Search {
  catalog = Catalog(market)
  root = Branch.root(market, catalog, limit)
  ceiling = if root.is_decided() { 0 } else { Int(bound_of(root, catalog).total) }
  Search { catalog, root, waiting: [Waiting { stored: :whole(root), ceiling }] }
}

fn Search.run(edit self, max_branches: Size?) {
  var visited = 0
  while visited != max_branches and @waiting.pop() is some(next) {
    if next.ceiling <= @best_total { continue }
    @visit(next, if visited == 0 { root_slow_laps } else { later_slow_laps })
    visited += 1
  }
}

fn Search.visit(edit self, take next: Waiting, slow_laps: Size) {
  var branch = match take next.stored {
    :whole(whole) => whole
    :packed(packed) => packed.unpack(@root, @catalog)
  }

  @consider(branch, [])
  if branch.is_decided() { return }
  proposed = tune_tolls(edit branch, @catalog, @best_total, slow_laps)
  @consider(branch, proposed)

  bound = bound_of(branch, @catalog)
  if bound.total <= @best_total { return }
  branch.exclude(proof_only(@catalog), offer => bound.with_offer[offer] <= @best_total)

  offer = most_promising(branch, @catalog) else return
  with_offer = branch.including(offer, @catalog)
  branch.exclude(proof_only(@catalog), other => other == offer)
  @postpone(branch, Int(min(bound.total, next.ceiling)))
  @postpone(with_offer, Int(min(bound.with_offer[offer], next.ceiling)))
}

fn Search.postpone(edit self, take branch: Branch, ceiling: Int) {
  @waiting.push(Waiting { stored: :whole(branch), ceiling })
  edit older = @waiting.get(@waiting.size - 1 - @kept_whole) else return
  if older.stored is :whole(whole) { older.stored = :packed(whole.pack()) }
}

fn Search.found(self) -> Found {
  var ceiling = @best_total
  for next in @waiting { ceiling = max(ceiling, next.ceiling) }
  Found { offers: @best.sorted().map(offer => @catalog.offers[offer]), ceiling }
}

// Keeps the menu that adds these open offers to a branch's own, if it's the best so far.
fn Search.consider(edit self, branch: Branch, offers: [Size]) {
  total = branch.total_with(offers)
  if total > @best_total { (@best, @best_total) = (branch.included + offers, total) }
}

// The open offer that could gain the most, or none if no offer could gain anything.
fn most_promising(branch: Branch, catalog: Catalog) -> Size? {
  var gains = List.filled(catalog.offers.size, 0)
  for ranking in branch.rankings {
    for place in ranking { gains[place.offer] += max(place.gain, 0) }
  }

  offer = try gains.find_max_by(gain => gain)
  if gains[offer] > 0 { Size(offer) } else { none }
}
