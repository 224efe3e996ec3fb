// Tunes a branch's tolls to lower its bound, by subgradient steps. Any tolls give a true bound, so
// nothing here can make an answer wrong, and it's free to use floats.
//
// Each round compares the offers that the seller would choose with those that each type would like
// to see. A toll rises where only the type wants the offer, and falls where only the seller does.
import ./branch {
  Branch, Place, downside, downsides, first_ones_are_in_range, has_same_places, highest_gain,
  tolls_keep_range, upside, upsides,
}
import ./catalog { Catalog }
import ./market { max_total }
import ./ranked { RankedOffers }
import ./seller { Selection, Seller }

// The share of a toll's last move that carries into its next, which damps zigzags.
const momentum = 0.8

// Progress is judged after each lap of rounds. A lap is slow if it leaves more than this share of
// the gap between the bound and the goal.
const rounds_per_lap = 20
const slow_share = 0.7

// With two slots left, an offer is tried in one pass, and a lap of tuning costs dozens. So tuning
// waits until a good share of the offers have been ruled out since the last time.
pub fn is_worth_tuning(branch: Branch, ranked: RankedOffers) -> Bool {
  claim never panics

  ranked.slots > 2 or branch.tuned_with == 0 or ranked.count <= branch.tuned_with * 3 / 4
}

// Tunes until the branch seems unable to beat `total_to_beat`, or it has had `slow_laps`. Going on
// while the gap closes quickly is what lets a branch be abandoned when it only ties with the best.
// Returns the open offers of the best menu that the seller chose along the way.
pub fn tune_tolls(
  edit branch: Branch,
  ranked: RankedOffers,
  catalog: Catalog,
  seller: Seller,
  total_to_beat: Int,
  slow_laps: Size,
) -> List<Size> {
  proved require catalog.is_valid()
    and branch.is_valid(catalog)
    and -max_total <= total_to_beat <= max_total
    and seller.is_for(branch, catalog)
  claim never panics
  claim branch.is_same_but_for_tolls(old branch)
  claim branch.can_add(result, catalog)

  prove upsides(branch.rankings) >= 0 and downsides(branch.rankings) >= 0
  if branch.tuned_with == 0 { anchor_to_today(edit branch, catalog, seller) }
  branch.tuned_with = ranked.count
  weights = weights_of(branch)
  var lowest = choose_start(edit branch, catalog, seller, weights)
  var takings = takings_of(branch, catalog, place => place.toll)
  var best = List<Size>(), best_gain = min(total_to_beat - branch.total, 0)
  var goal = 0.0, pace = 1.0, slow = 0
  while slow < slow_laps {
    invariant branch.is_same_but_for_tolls(old branch) and branch.can_add(best, catalog)

    before = lowest
    for _ in 0..rounds_per_lap {
      proof tolls_keep_range(branch, old branch)
      selection = seller.select(takings, catalog, branch)
      round = compare_wishes(edit branch, weights, selection, takings)
      if round.gain > best_gain { (best, best_gain) = (selection.offers, round.gain) }

      // Totals are whole numbers, so a bound that's less than 1 above the goal is low enough.
      goal = F64(max(total_to_beat - branch.total, best_gain))
      if round.bound < goal + 0.5 or round.disagreement == 0.0 { return best }

      lowest = min(lowest, round.bound)
      step = pace * (round.bound - goal) / round.disagreement
      move_tolls(edit branch, weights, step, edit takings)
    }

    if not (0.0 <= lowest - goal < slow_share * (before - goal)) { slow += 1 }
    if lowest == before { pace /= 2.0 }
  }

  best
}

// What each offer takes at a branch's tolls, and what the seller then chooses, with the fees that
// give the lowest bound. It's empty if there are no quotas, since there are then no fees to set.
pub data Quote { takings: List<F64>, selection: Selection }

pub spec fn Quote.is_among(self, offer_count: Int) -> Bool {
  @selection.lean.is_empty() or @selection.lean.size == @takings.size == offer_count
}

pub fn quote_for(branch: Branch, catalog: Catalog, seller: Seller) -> Quote {
  proved require branch.is_valid(catalog) and seller.is_for(branch, catalog)
  claim never panics
  claim result.is_among(catalog.offers.size) and result.selection.fees.size == seller.quota_count()

  if not seller.has_quotas() {
    return Quote { takings: [], selection: Selection { offers: [] } }
  }

  takings = takings_of(branch, catalog, place => place.toll)
  Quote { selection: seller.select(takings, catalog, branch), takings }
}

fn anchor_to_today(edit branch: Branch, catalog: Catalog, seller: Seller) {
  proved require seller.is_in(catalog) and has_offers_below(branch, catalog.offers.size)
  claim never panics
  claim branch.is_same_but_for_tolls(old branch)

  is_todays = seller.todays_offers(catalog) else return
  for edit ranking in branch.rankings { anchor_tolls(edit ranking, is_todays) }
}

// Sets tolls at which a type can do no better than it does today. They're nearly right when few
// changes are allowed, and tuning would take thousands of rounds to get there on a large market.
// Half of what it would lose with its pick goes to that offer, and half to the ones that steal it.
fn anchor_tolls(edit ranking: [Place], is_todays: [Bool]) {
  proved require every place in ranking { place.offer < is_todays.size }
  claim never panics
  claim has_same_places(ranking, old ranking)

  pick = ranking.find_where(place => is_todays[place.offer]) else ranking.size
  earned = F64(ranking.get(pick)?.gain else 0)
  var fallback = 0.0
  for at, place in ranking {
    if at > pick and is_todays[place.offer] { fallback = max(fallback, F64(place.gain)) }
  }

  level = min(earned, (earned + fallback) / 2.0)
  rebate = max(fallback - earned, 0.0)
  for at, edit place in ranking {
    toll = F64(place.gain) - level - if at < pick { 0.0 } else { rebate }
    place.toll = if at == pick { toll } else { max(toll, 0.0) }
  }
}

// Starts from the inherited tolls, no tolls or full ones, and returns the lowest of their bounds.
// No tolls are exact if there's room for every type's best offer, and full ones if none compete.
fn choose_start(edit branch: Branch, catalog: Catalog, seller: Seller, weights: [F64]) -> F64 {
  proved require catalog.is_valid() and branch.is_valid(catalog)
  proved require weights.size == branch.rankings.size and seller.is_for(branch, catalog)
  claim never panics
  claim branch.is_same_but_for_tolls(old branch)

  takings = takings_of(branch, catalog, place => place.toll)
  selection = seller.select(takings, catalog, branch)
  inherited = compare_wishes(edit branch, weights, selection, takings).bound

  var free = 0.0
  for ranking in branch.rankings { free += F64(highest_gain(ranking)) }

  full_takings = takings_of(branch, catalog, full_toll)
  full = seller.select(full_takings, catalog, branch).taken(full_takings)

  if inherited < min(free, full) { return inherited }
  for edit ranking in branch.rankings {
    for edit place in ranking {
      place.toll = if full <= free { full_toll(place) } else { 0.0 }
      place.drift = 0.0
    }
  }

  min(free, full)
}

fn full_toll(place: Place) -> F64 { F64(max(place.gain, 0)) }

spec fn has_offers_below(branch: Branch, count: Int) -> Bool {
  every ranking in branch.rankings {
    every place in ranking { place.offer < count }
  }
}

// What each offer takes from all the types together.
fn takings_of(branch: Branch, catalog: Catalog, toll_of: fn(Place) -> F64) -> List<F64> {
  proved require has_offers_below(branch, catalog.offers.size)

  var takings = List.filled(catalog.offers.size, 0.0)
  for ranking in branch.rankings {
    for place in ranking { takings[place.offer] += toll_of(place) }
  }

  takings
}

// A type's tolls move in proportion to what it has at stake.
fn weights_of(branch: Branch) -> List<F64> {
  claim never panics
  claim result.size == branch.rankings.size

  branch.rankings.map(ranking => {
    var most = 1.0
    for place in ranking { most = max(most, F64(place.gain).abs()) }
    most
  })
}

// Moves each toll along its drift, and adds up what each offer then takes.
fn move_tolls(edit branch: Branch, weights: [F64], step: F64, edit takings: [F64]) {
  proved require weights.size == branch.rankings.size and has_offers_below(branch, takings.size)
  claim never panics
  claim branch.is_same_but_for_tolls(old branch)

  takings.fill(0.0)
  for at, edit ranking in branch.rankings {
    stride = step * weights[at]
    for edit place in ranking {
      place.toll += stride * place.drift
      takings[place.offer] += place.toll
    }
  }
}

// `bound` estimates the most that the branch can still gain, and `gain` is what the seller's choice
// really does. `disagreement` is the weighted sum of the drifts' squares.
data Round { bound: F64, gain: Int, disagreement: F64 }

fn compare_wishes(
  edit branch: Branch,
  weights: [F64],
  selection: Selection,
  takings: [F64],
) -> Round {
  proved require weights.size == branch.rankings.size and has_offers_below(branch, takings.size)
  proved require branch.is_in_range() and selection.is_among(takings.size)
  claim never panics
  claim branch.is_same_but_for_tolls(old branch)

  var round = Round { bound: selection.taken(takings), gain: 0, disagreement: 0.0 }
  var is_chosen = List.filled(takings.size, false)
  for offer in selection.offers { is_chosen[offer] = true }

  for at, edit ranking in branch.rankings {
    invariant -downsides((old branch).rankings[..at])
      <= round.gain
      <= upsides((old branch).rankings[..at])

    proof first_ones_are_in_range(old branch, at)
    round.gain += drift_from_seller(edit ranking, is_chosen)
    if not selection.lean.is_empty() { drift_from_lean(edit ranking, selection.lean) }
    round.bound += drift_from_type(edit ranking)
    var squares = 0.0
    for place in ranking { squares += place.drift * place.drift }
    round.disagreement += weights[at] * squares
  }

  round
}

// Pushes down the tolls of the seller's offers, and returns the gain from the first of them.
fn drift_from_seller(edit ranking: [Place], is_chosen: [Bool]) -> Int {
  proved require every place in ranking { place.offer < is_chosen.size }
  claim never panics
  claim -downside(old ranking) <= result <= upside(old ranking)
  claim has_same_places(ranking, old ranking)

  var gain = 0
  for edit place in reverse ranking {
    is_offered = is_chosen[place.offer]
    place.drift = momentum * place.drift - F64(Int(is_offered))
    gain = if is_offered { place.gain } else { gain }
  }

  gain
}

fn drift_from_lean(edit ranking: [Place], lean: [F64]) {
  proved require every place in ranking { place.offer < lean.size }
  claim never panics
  claim has_same_places(ranking, old ranking)

  for edit place in ranking { place.drift -= lean[place.offer] }
}

// Pushes up the tolls of the offers that the type would like to see, and returns what it would
// bring in after tolls. This is `most_from` in bound.stet, in floats.
fn drift_from_type(edit ranking: [Place]) -> F64 {
  claim never panics
  claim has_same_places(ranking, old ranking)

  var most = 0.0, pick = ranking.size
  var rebates = 0.0, run_rebate = 0.0, run_option = -1
  for at, place in reverse ranking {
    if place.option != run_option {
      (rebates, run_rebate, run_option) = (rebates + run_rebate, 0.0, place.option)
    }

    value = F64(place.gain) - place.toll + rebates
    if value > most { (most, pick) = (value, at) }
    if -place.toll > run_rebate { run_rebate = -place.toll }
  }

  if pick == ranking.size { return most }
  ranking[pick].drift += 1.0
  var start = run_end(ranking, pick)
  while start < ranking.size {
    end = run_end(ranking, start)
    if edit ranking[start..end].min_by(place => place.toll) is some(cheapest)
        and cheapest.toll < 0.0 {
      cheapest.drift += 1.0
    }

    start = end
  }

  most
}

// Where the run of places that have the same option as the one at `start` ends.
fn run_end(ranking: [Place], start: Size) -> Size {
  var end = start + 1
  while end < ranking.size and ranking[end].option == ranking[start].option { end += 1 }
  end
}
