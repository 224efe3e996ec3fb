// Bounds what every customer type could still bring in, in a branch.
//
// The plain bound lets each type have a menu of its own, so it's far too hopeful: it ignores the
// limit, the single price and all stealing. Here each type also pays a toll to each offer on its
// menu, and the seller collects the tolls of the offers on one menu that's within the limits. If
// they all have the same menu the tolls cancel out, so the sum of what each could get at best is a
// bound, whatever the tolls are. This is a Lagrangian relaxation. tolls.stet looks for tolls that
// make it low, and this file works it out exactly.
import ./branch { Branch, Place }
import ./catalog { Catalog }

// Tolls need fractions of a unit of money, so sums here have this many binary places.
const fraction_bits = 20

// No menu of the branch has a total above `total`, and none that has an open offer has one above
// that offer's `with_offer`.
pub data Bound { total: i128, with_offer: List<i128> }

pub fn bound_of(branch: Branch, catalog: Catalog) -> Bound {
  require branch.room > 0

  var total = fixed(branch.total)
  var takings = List.filled(catalog.offers.size, i128(0))
  for ranking in branch.rankings { total += most_from(ranking, edit takings) }

  // The seller takes each option at its best price, and then the best options that fit.
  var by_option = List.filled(catalog.option_count(), i128(0))
  for offer, taking in takings {
    edit most = by_option[catalog.option_of[offer]]
    most = max(most, taking)
  }

  best_first = by_option.sorted().reversed()
  total += best_first.first_items(branch.room).sum()

  // An offer that the seller has to take displaces its option's best price, or the weakest option.
  weakest = best_first.get(branch.room - 1) else 0
  with_offer = List.filled_by(takings.size, offer => {
    displaced = max(by_option[catalog.option_of[offer]], weakest)
    (total - displaced + takings[offer]) >> fraction_bits
  })

  Bound { total: total >> fraction_bits, with_offer }
}

// Returns the most that one type could bring in after tolls, and adds its tolls to the takings.
//
// To pick an offer, the type needs a menu that has nothing above it. Whatever is below makes no
// difference to the pick, so there the type collects each negative toll as a rebate, though only
// one from a run of places that are prices of the same option.
fn most_from(ranking: [Place], edit takings: [i128]) -> i128 {
  var most: i128 = 0
  var rebates: i128 = 0, run_rebate: i128 = 0, run_option = -1
  for place in reverse ranking {
    if place.option != run_option {
      (rebates, run_rebate, run_option) = (rebates + run_rebate, 0, place.option)
    }

    toll = fixed_toll(place.toll)
    takings[place.offer] += toll
    most = max(most, fixed(place.gain) - toll + rebates)
    run_rebate = max(run_rebate, -toll)
  }

  most
}

fn fixed(money: Int) -> i128 { i128(money) * (1 << fraction_bits) }

// Clamping is safe, since any toll will do so long as the type pays just what the seller takes.
fn fixed_toll(toll: F64) -> i128 {
  one = 1 << fraction_bits
  whole = toll.to_int_clamped(Int.min_value(), Int.max_value())
  fixed(whole) + ((toll - F64(whole)) * F64(one)).to_int_clamped(-one, one)
}
