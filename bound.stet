// Bounds what every customer type could still bring in, in a branch.
//
// The plain bound lets each type have a menu of its own, so it's far too hopeful: it ignores the
// limit, the single price and all stealing. Here each type also pays a toll to each offer on its
// menu, and the seller collects the tolls of the offers on one menu that's within the limits. If
// they all have the same menu the tolls cancel out, so the sum of what each could get at best is a
// bound, whatever the tolls are. This is a Lagrangian relaxation. tolls.stet looks for tolls that
// make it low, and this file works it out exactly.
//
// A quota is relaxed in the same way. The seller pays a fee for each unit of its load, and is paid
// that fee for each unit that it allows, so no menu that keeps the quota loses by it. A negative
// fee does the same for a quota's least.
part proofs/bound

import ./branch { Branch, Place, first_ones_are_in_range, gain_in, gains_in, upside, upsides }
import ./catalog { Catalog }
import ./market { max_total }
import ./quotas { Quota, Term, are_in_catalog, are_kept, has_same_offers, is_kept, load_of }

// Tolls need fractions of a unit of money, so sums here have this many binary places.
const fraction_bits = 20

// A branch's tolls may come to this much in all, ignoring signs, and so may its fees, so that every
// sum fits in an i128. Even shared among 2^40 places, it leaves each more than any gain could be.
const max_tolls: i128 = 1 << 123

// No allowed menu of the branch has a total above `total`, and none that has an open offer has one
// above that offer's `with_offer`.
pub data Bound { total: i128, with_offer: List<i128> }

// The bound is right for each way to add open offers to the branch's own that keeps the quotas.
pub spec fn Bound.covers(self, branch: Branch, catalog: Catalog, quotas: [Quota]) -> Bool {
  @with_offer.size == catalog.option_of.size and every added: List<Size> {
    if branch.can_add(added, catalog) and are_kept(quotas, branch.included + added) {
      branch.value(added) <= @total
        and every offer in added { branch.value(added) <= @with_offer[offer] }
    }
  }
}

// There's a fee for each quota.
pub fn bound_of(branch: Branch, catalog: Catalog, quotas: [Quota], fees: [F64]) -> Bound {
  require branch.room > 0
  proved require catalog.is_valid() and branch.is_valid(catalog)
  proved require are_in_catalog(quotas, catalog) and fees.size == quotas.size
  claim never panics
  claim result.covers(branch, catalog, quotas)

  var total = fixed(branch.total)
  var takings = List.filled(catalog.offers.size, i128(0))
  allowance = max_tolls / max(branch.rankings.size, 1)
  for done, ranking in branch.rankings {
    invariant in_fixed(branch.total)
      <= total
      <= in_fixed(branch.total + upsides(branch.rankings[..done])) + done * allowance
    invariant turnover(takings) <= done * allowance
    invariant every added: List<Size> {
      if catalog.is_choice(added) {
        in_fixed(branch.total + gains_in(branch.rankings[..done], added))
          <= total + taken_by(added, takings)
      }
    }

    proof first_ones_are_in_range(branch, done)
    prove (done + 1) * allowance <= branch.rankings.size * allowance <= max_tolls
    total += most_from(ranking, allowance, edit takings, proof_only(catalog))
  }

  total += charge_fees(branch, quotas, fees, edit takings, proof_only(catalog))

  // The seller takes each option at its best price, and then the best options that fit.
  by_option = best_takings(takings, catalog)
  (collected, weakest) = best_that_fit(by_option, branch.room)
  total += collected

  // An offer that the seller has to take displaces its option's best price, or the weakest option.
  prove every taking in takings { -2 * max_tolls <= taking <= 2 * max_tolls }
  prove every most in by_option { most <= 2 * max_tolls }
  var with_offer = List<i128>()
  for offer, taking in takings {
    invariant with_offer.size == offer and every at, most in with_offer {
      most
        == (total - max(by_option[catalog.option_of[at]], weakest) + takings[at]) >> fraction_bits
    }

    displaced = max(by_option[catalog.option_of[offer]], weakest)
    with_offer.push((total - displaced + taking) >> fraction_bits)
  }

  prove every added: List<Size> {
    if branch.can_add(added, catalog) and are_kept(quotas, branch.included + added) {
      in_fixed(branch.value(added)) <= total and every offer in added {
        in_fixed(branch.value(added))
          <= total - max(by_option[catalog.option_of[offer]], weakest) + takings[offer]
      }
    }
  } by {
    seller_takes_no_more(catalog, added, takings, by_option, weakest, branch.room)
  }

  Bound { total: total >> fraction_bits, with_offer }
}

// Takes the fees out of the open offers' takings, and returns what the seller is paid for the load
// that the quotas still allow.
fn charge_fees(
  branch: Branch,
  quotas: [Quota],
  fees: [F64],
  edit takings: [i128],
  catalog: ProofOnly<Catalog>,
) -> i128 {
  proved require are_in_catalog(quotas, catalog) and fees.size == quotas.size
  proved require branch.is_valid(catalog) and takings.size == catalog.option_of.size
  proved require turnover(takings) <= max_tolls
  claim never panics
  claim -max_tolls <= result <= max_tolls and turnover(takings) <= 2 * max_tolls
  claim every added: List<Size> {
    if branch.can_add(added, catalog) and are_kept(quotas, branch.included + added) {
      taken_by(added, old takings) <= result + taken_by(added, takings)
    }
  }

  if quotas.is_empty() { return 0 }
  included = Set.of(branch.included)
  allowance = max_tolls / quotas.size
  var paid: i128 = 0
  for done, quota in quotas {
    invariant -done * allowance <= paid <= done * allowance
    invariant turnover(takings) <= max_tolls + done * allowance

    // No menu that keeps the quotas is charged more than the seller is paid.
    invariant every added: List<Size> {
      if branch.can_add(added, catalog) and are_kept(quotas, branch.included + added) {
        taken_by(added, old takings) <= paid + taken_by(added, takings)
      }
    }

    wanted = fixed_toll(fees[done])
    spare = (if wanted > 0 { quota.most } else { quota.least }) - quota.load(included)
    fee = capped_fee(wanted, quota.terms.size, spare, allowance)
    spec before = takings
    charge_offers(quota.terms, fee, branch.is_open, edit takings)
    paid += fee * spare
    prove every added: List<Size> {
      if branch.can_add(added, catalog) and are_kept(quotas, branch.included + added) {
        taken_by(added, before) <= fee * spare + taken_by(added, takings)
      }
    } by {
      loads_add_up(quota.terms, branch.included, added)
      prove has_same_offers(included, branch.included) and is_kept(quota, branch.included + added)
      prove fee * load_of(quota.terms, added) <= fee * spare
    }
  }

  paid
}

// Any fee will do, so it's made small enough that what's paid and charged is within the allowance.
fn capped_fee(wanted: i128, term_count: Size, spare: Int, allowance: i128) -> i128 {
  proved require 0 <= allowance <= max_tolls
  claim never panics
  claim if wanted > 0 { result >= 0 } else { result <= 0 }
  claim -allowance <= result * spare <= allowance and -allowance <= result <= allowance
  claim max(result, -result) * term_count <= allowance

  largest = allowance / (i128(spare).abs() + term_count + 1)
  wanted.clamp(-largest, largest)
}

fn charge_offers(terms: [Term], fee: i128, is_open: [Bool], edit takings: [i128]) {
  spec size = max(fee, -fee)

  proved require takings.size == is_open.size and every term in terms { term.offer < takings.size }
  proved require size <= max_tolls and turnover(takings) + size * terms.size <= 2 * max_tolls
  claim never panics
  claim turnover(takings) <= turnover(old takings) + size * terms.size
  claim every added: List<Size> {
    if are_open(added, is_open) {
      taken_by(added, takings) == taken_by(added, old takings) - fee * load_of(terms, added)
    }
  }

  for done, term in terms {
    invariant turnover(takings) <= turnover(old takings) + size * done

    if not is_open[term.offer] { continue }
    spec before = takings
    prove size * (done + 1) <= size * terms.size
    prove max(takings[term.offer], -takings[term.offer]) <= turnover(takings)
    charge = fee * term.weight
    takings[term.offer] -= charge
    prove every added: List<Size> {
      if are_open(added, is_open) {
        taken_by(added, takings)
          == taken_by(added, before) - if added.has(term.offer) { charge } else { 0 }
      }
    } by {
      toll_is_taken(added, before, takings, term.offer, -charge)
    }
  }
}

// What each option takes at its best price, or 0 if it's better left off.
fn best_takings(takings: [i128], catalog: Catalog) -> List<i128> {
  proved require catalog.is_valid() and takings.size == catalog.offers.size
  claim never panics
  claim result.sum() <= turnover(takings)
  claim result.size == catalog.by_name.size and every most in result { most >= 0 }
  claim every offer, taking in takings { taking <= result[catalog.option_of[offer]] }

  var by_option = List.filled(catalog.option_count(), i128(0))
  for offer, taking in takings {
    edit most = by_option[catalog.option_of[offer]]
    most = max(most, taking)
  }

  by_option
}

// Returns the sum of the largest `room` takings, and the least of those, or 0 if there's spare
// room.
fn best_that_fit(by_option: [i128], room: Size) -> (i128, i128) {
  proved require room > 0 and every most in by_option { most >= 0 }
  proved require by_option.sum() <= 2 * max_tolls
  claim never panics
  claim 0 <= result.0 <= 2 * max_tolls and result.1 <= 2 * max_tolls
  claim result.1 >= 0 and result.0 == room * result.1 + surplus(by_option, result.1)

  best_first = by_option.sorted().reversed()
  weakest = best_first.get(room - 1) else 0
  prove surplus(best_first, weakest) == surplus(by_option, weakest)
  proof first_ones_have_the_surplus(best_first, min(room, best_first.size), weakest)
  prove best_first.sum() <= 2 * max_tolls
  prove every done in 0..=best_first.size { 0 <= best_first[..done].sum() <= 2 * max_tolls }
  (best_first.first_items(room).sum(), weakest)
}

// Returns the most that one type could bring in after tolls, and adds its tolls to the takings.
//
// To pick an offer, the type needs a menu that has nothing above it. Whatever is below makes no
// difference to the pick, so there the type collects each negative toll as a rebate, though only
// one from a run of places that are prices of the same option.
fn most_from(
  ranking: [Place],
  allowance: i128,
  edit takings: [i128],
  catalog: ProofOnly<Catalog>,
) -> i128 {
  proved require takings.size == catalog.option_of.size
    and ranking.all_distinct(place => place.offer)
  proved require every place in ranking { catalog.option_of.get(place.offer) == place.option }
  proved require 0 <= allowance
    and turnover(takings) + allowance <= max_tolls
    and upside(ranking) <= 2 * max_total
  claim never panics
  claim 0 <= result <= in_fixed(upside(ranking)) + allowance
  claim turnover(takings) <= turnover(old takings) + allowance
  claim every added: List<Size> {
    if catalog.is_choice(added) {
      in_fixed(gain_in(ranking, added))
        <= result + taken_by(added, takings) - taken_by(added, old takings)
    }
  }

  largest_toll = allowance / max(ranking.size, 1)
  var most: i128 = 0
  var rebates: i128 = 0, run_rebate: i128 = 0, run_option = -1
  for at, place in reverse ranking {
    invariant 0 <= most <= in_fixed(upside(ranking)) + (ranking.size - at) * largest_toll
    invariant rebates >= 0
      and run_rebate >= 0
      and rebates + run_rebate <= (ranking.size - at) * largest_toll
    invariant turnover(takings) <= turnover(old takings) + (ranking.size - at) * largest_toll
    invariant every added: List<Size> {
      if catalog.is_choice(added) {
        is_allowed_for(
          ranking[at..],
          added,
          catalog,
          taken_by(added, takings) - taken_by(added, old takings),
          most,
          rebates,
          run_rebate,
          run_option,
        )
      }
    }

    spec was_takings = takings
    if place.option != run_option {
      (rebates, run_rebate, run_option) = (rebates + run_rebate, 0, place.option)
    }

    prove (ranking.size - at) * largest_toll <= ranking.size * largest_toll <= allowance
    prove max(takings[place.offer], -takings[place.offer]) <= turnover(takings)
    toll = fixed_toll(place.toll).clamp(-largest_toll, largest_toll)
    takings[place.offer] += toll
    prove -max_tolls <= toll <= max_tolls and 0 <= rebates <= max_tolls
    prove -(1 << 84) <= fixed(place.gain) <= 1 << 84
    most = max(most, fixed(place.gain) - toll + rebates)
    run_rebate = max(run_rebate, -toll)
    prove every added: List<Size> {
      if catalog.is_choice(added) {
        is_allowed_for(
          ranking[at..],
          added,
          catalog,
          taken_by(added, takings) - taken_by(added, old takings),
          most,
          rebates,
          run_rebate,
          run_option,
        )
      }
    } by {
      toll_is_taken(added, was_takings, takings, place.offer, toll)
      first_place_decides(ranking[at..], added)
      prove ranking[at..][1..] == ranking[at + 1..]
    }
  }

  most
}

fn fixed(money: Int) -> i128 { i128(money) * (1 << fraction_bits) }

// Clamping is safe, since any toll will do so long as the type pays just what the seller takes.
fn fixed_toll(toll: F64) -> i128 {
  claim never panics

  one = 1 << fraction_bits
  whole = toll.to_int_clamped(Int.min_value(), Int.max_value())
  fixed(whole) + ((toll - F64(whole)) * F64(one)).to_int_clamped(-one, one)
}
