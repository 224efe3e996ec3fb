// Which customer types rank each option. A change to an option can move no others, so its effect
// is worked out from these alone.
import ./market { CustomerType, Price }
import ./overflow { stakes_of }
import ./rules { margin_of, total_of }

spec fn ranks(customer: CustomerType, option: Text) -> Bool {
  customer.ranking.any(preference => preference.option == option)
}

// The positions of the first `count` customer types that have an option in their rankings.
pub spec fn rankers_among(customers: [CustomerType], count: Int, option: Text) -> [Int] {
  require 0 <= count <= customers.size
  claim every at in result { 0 <= at < count }

  if count == 0 { return [] }
  earlier = rankers_among(customers, count - 1, option)
  if ranks(customers[count - 1], option) { earlier + [count - 1] } else { earlier }
}

// For each option, the positions of the types that rank it.
pub fn rankers_by_option(customers: [CustomerType]) -> Map<Text, List<Int>> {
  claim every option: Text {
    (result.get(option) else []) == rankers_among(customers, customers.size, option)
  }

  var rankers = Map<Text, List<Int>>()
  for at, customer in customers {
    invariant every option: Text {
      (rankers.get(option) else []) == rankers_among(customers, at, option)
    }

    for place, preference in customer.ranking {
      invariant every option: Text {
        (rankers.get(option) else [])
          == if customer.ranking[..place].any(each => each.option == option) {
            rankers_among(customers, at, option) + [at]
          } else {
            rankers_among(customers, at, option)
          }
      }

      edit positions = rankers.get_or_insert(preference.option, [])
      if positions.last() != at { positions.push(at) }
    }
  }

  rankers
}

// How much more the types at some positions bring in from one menu than from another.
pub spec fn gain_among(
  customers: [CustomerType],
  positions: [Int],
  before: SpecMap<Text, Price>,
  after: SpecMap<Text, Price>,
) -> Int {
  positions.sum(at => if customers.get(at) is some(customer) {
    customer.count * margin_of(customer.ranking, after)
      - customer.count * margin_of(customer.ranking, before)
  } else {
    0
  })
}

pub proof fn only_rankers_move(
  customers: [CustomerType],
  count: Int,
  option: Text,
  before: SpecMap<Text, Price>,
  after: SpecMap<Text, Price>,
) {
  require 0 <= count <= customers.size
  require every other: Text { other == option or before.get(other) == after.get(other) }
  claim gain_among(customers, rankers_among(customers, count, option), before, after)
    == total_of(customers[..count], after) - total_of(customers[..count], before)

  if count == 0 { return }
  only_rankers_move(customers, count - 1, option, before, after)
}

// The gain stays within the two menus' stakes all the while that it's being added up.
pub proof fn gain_is_within_stakes(
  customers: [CustomerType],
  count: Int,
  option: Text,
  before: SpecMap<Text, Price>,
  after: SpecMap<Text, Price>,
) {
  spec rankers = rankers_among(customers, count, option)
  spec most = stakes_of(customers[..count], before) + stakes_of(customers[..count], after)

  require 0 <= count <= customers.size

  claim every done in 0..=rankers.size {
    -most <= gain_among(customers, rankers[..done], before, after) <= most
  }

  if count == 0 { return }
  gain_is_within_stakes(customers, count - 1, option, before, after)
}
