// The two ways in which a round of settling finds more changes, once it has made its best one. Each
// is given the report that the round began with, and the least gain to make a change for.
import ./effects { Effect, effect_of }
import ./listing { Listing }
import ./market { max_total }
import ./report { Report, has_its_effects }
import ./working_menu { WorkingMenu }

// A chase looks this many places above a type's pick. It gives up on an option after `max_misses`
// looks in vain, which keeps the cost of all such looks to that of as many reports.
const chase_reach = 8
const max_misses = 16

// Goes through the report's changes once, and makes each one that still clears the bar.
pub fn sweep(edit working: WorkingMenu, report: Report, bar: Int) {
  proved require working.is_valid() and has_its_effects(report, working.market)
  claim working.follows(old working)

  for effect in report.effects {
    invariant working.follows(old working)

    if effect.gain < bar { continue }
    if working.trial.menu.get(effect.option) != report.menu.get(effect.option) { continue }

    gain = working.trial.gain_of(working.market, effect.option, effect.change)
    now = Effect { ..effect, gain }
    if gain >= bar and working.is_worthwhile(now) { working.make(now) }
  }
}

// After each change, looks at the options near the picks of the types that moved, starting with
// those that the round's best change moved. So a chain of changes, each set off by the one before,
// doesn't need a report for each link.
pub fn chase(edit working: WorkingMenu, report: Report, bar: Int, take first_moved: List<Int>) {
  proved require working.is_valid() and has_its_effects(report, working.market)
  proved require every at in first_moved { 0 <= at < working.market.customers.size }
  claim never panics
  claim working.follows(old working)

  // A *lead* is an option to look at. It's kept as a position, by which its misses are counted.
  market = working.market
  listing = Listing(market)
  var misses = List.filled(market.options.size, 0), moved = first_moved
  promising = report.effects.filter(effect => effect.gain >= bar).map(effect => effect.option)
  var leads = listing.positions_of(promising)

  // An option's effects are next to each other, and one look covers all of its prices.
  leads.dedup()

  // Leads are taken from the end, so that a chain is followed before anything else is tried.
  // Reversing the report's leads has them taken in the market's order.
  leads.reverse()
  loop {
    invariant working.follows(old working) and misses.size == market.options.size
    invariant every lead in leads { 0 <= lead < market.options.size }
    decreases (max_total - working.total(), working.tally.changes, moved.size, leads.size)

    if not moved.is_empty() {
      near = working.trial.near_picks_of(market, replace(edit moved, []), chase_reach)
      leads.append(listing.positions_of(near.keys()))
    }

    at = leads.pop() else return
    if misses[at] >= max_misses { continue }

    option = market.options[at]
    effects = option.prices.map(price => effect_of(market, working.trial, option.name, price))
    if working.best_of(effects) is some(next) and next.gain >= bar {
      moved = working.make(next)
    } else {
      misses[at] += 1
    }
  }
}
