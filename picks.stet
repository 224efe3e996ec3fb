// Who picks what from a menu, and what that brings in.
import ./market { CustomerType, Price, max_total }
import ./overflow { stake_of, stakes_of }
import ./rules { is_available, margin_of, total_of }

// The price of each option that's on offer, by the option's name.
pub type Menu = Map<Text, Price>

pub data Offer { option: Text, price: Price }

// What one customer type buys, if anything. `earned` is for all of its customers together.
pub data Pick { customer: Text, count: Int, offer: Offer?, earned: Int }

// The type is credited to its highest-ranked available option, or to nothing if it has none.
pub spec fn is_pick_of(pick: Pick, customer: CustomerType, menu: Menu) -> Bool {
  offered = SpecMap.of(menu)
  pick.customer == customer.name
    and pick.count == customer.count
    and match customer.ranking.find_where(preference => is_available(preference, offered)) {
      some(place) => pick.offer is some(offer)
        and offer.option == customer.ranking[place].option
        and menu.get(offer.option) == offer.price
        and pick.earned == customer.count * offer.price.margin
      none => pick.offer is none and pick.earned == 0
    }
}

pub fn pick_of(customer: CustomerType, menu: Menu) -> Pick {
  proved require stake_of(customer, SpecMap.of(menu)) <= max_total
  claim never panics
  claim is_pick_of(result, customer, menu)
  claim result.earned == customer.count * margin_of(customer.ranking, SpecMap.of(menu))

  for preference in customer.ranking {
    if menu.get(preference.option) is some(price) and preference.accepts(price) {
      return Pick {
        customer: customer.name,
        count: customer.count,
        offer: Offer { option: preference.option, price },
        earned: customer.count * price.margin,
      }
    }
  }

  Pick { customer: customer.name, count: customer.count, offer: none, earned: 0 }
}

pub fn picks_of(customers: [CustomerType], menu: Menu) -> List<Pick> {
  proved require stakes_of(customers, SpecMap.of(menu)) <= max_total
  claim never panics
  claim result.size == customers.size
  claim every at, pick in result { is_pick_of(pick, customers[at], menu) }
  claim result.sum(pick => pick.earned) == total_of(customers, SpecMap.of(menu))
  claim stakes_in(result) <= max_total

  var picks = List<Pick>()
  for at, customer in customers {
    invariant stakes_in(picks) == stakes_of(customers[..at], SpecMap.of(menu))

    picks.push(pick_of(customer, menu))
  }

  picks
}

pub fn total_earned(picks: [Pick]) -> Int {
  proved require stakes_in(picks) <= max_total
  claim never panics
  claim result == picks.sum(pick => pick.earned)

  prove every done in 0..=picks.size {
    -stakes_in(picks[..done]) <= picks[..done].sum(pick => pick.earned) <= stakes_in(picks[..done])
  }

  picks.sum(pick => pick.earned)
}

pub spec fn stakes_in(picks: [Pick]) -> Int { picks.sum(pick => max(pick.earned, -pick.earned)) }
