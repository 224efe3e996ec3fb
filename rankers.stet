// Which customer types rank each option. A change to an option can move no others, so its effect
// is worked out from these alone.
import ./market { CustomerType, Preference, Price }
import ./overflow { stakes_of }
import ./rules { margin_of, total_of }

// A place in a ranking, with a copy of its price range, which is quicker to reach than the ranking.
pub data Mention { place: Int, min_price: Int, max_price: Int }

pub fn Mention.accepts(self, price: Price) -> Bool { @min_price <= price.amount <= @max_price }

// A customer type's position in the market, and each place at which it ranks one option.
pub data Ranker { customer: Int, mentions: List<Mention> }

pub spec fn ranks(customer: CustomerType, option: Text) -> Bool {
  customer.ranking.any(preference => preference.option == option)
}

// The positions of the first `count` customer types that have an option in their rankings.
pub spec fn rankers_among(customers: [CustomerType], count: Int, option: Text) -> [Int] {
  require 0 <= count <= customers.size
  claim every at in result { 0 <= at < count }
  claim result.all_distinct(at => at)
  claim every at in 0..count { result.has(at) or not ranks(customers[at], option) }

  if count == 0 { return [] }
  earlier = rankers_among(customers, count - 1, option)
  if ranks(customers[count - 1], option) { earlier + [count - 1] } else { earlier }
}

pub spec fn are_mentions_of(mentions: [Mention], ranking: [Preference], option: Text) -> Bool {
  (every mention in mentions {
    ranking.get(mention.place) is some(preference)
      and preference.option == option
      and preference.min_price == mention.min_price
      and preference.max_price == mention.max_price
  })
    and every place, preference in ranking {
      preference.option != option or any mention in mentions { mention.place == place }
    }
}

// The rankers are just those of the first `count` types that rank the option, with their mentions.
pub spec fn are_rankers_of(
  rankers: [Ranker],
  customers: [CustomerType],
  count: Int,
  option: Text,
) -> Bool {
  require 0 <= count <= customers.size

  positions = rankers_among(customers, count, option)
  rankers.size == positions.size and every at, ranker in rankers {
    ranker.customer == positions[at]
      and are_mentions_of(ranker.mentions, customers[positions[at]].ranking, option)
  }
}

// For each option, the types that rank it.
pub fn rankers_by_option(customers: [CustomerType]) -> Map<Text, List<Ranker>> {
  claim every option: Text {
    are_rankers_of(result.get(option) else [], customers, customers.size, option)
  }

  var by_option = Map<Text, List<Ranker>>()
  for at, customer in customers {
    invariant every option: Text {
      are_rankers_of(by_option.get(option) else [], customers, at, option)
    }

    spec earlier = by_option
    for place, preference in customer.ranking {
      invariant every option: Text {
        adds_ranker(
          earlier.get(option) else [],
          by_option.get(option) else [],
          at,
          customer.ranking[..place],
          option,
        )
      }

      mention = Mention { place, min_price: preference.min_price, max_price: preference.max_price }
      edit rankers = by_option.get_or_insert(preference.option, [])
      if edit rankers.last() is some(last) and last.customer == at {
        last.mentions.push(mention)
      } else {
        rankers.push(Ranker { customer: at, mentions: [mention] })
      }
    }
  }

  by_option
}

// `after` has one more ranker than `before` if this ranking has the option, and is otherwise the
// same.
spec fn adds_ranker(
  before: [Ranker],
  after: [Ranker],
  customer: Int,
  ranking: [Preference],
  option: Text,
) -> Bool {
  if ranking.any(preference => preference.option == option) {
    after.size == before.size + 1
      and (every at, ranker in before { identical(after[at], ranker) })
      and after[before.size].customer == customer
      and are_mentions_of(after[before.size].mentions, ranking, option)
  } else {
    identical(after, before)
  }
}

// How much more the types at some positions bring in from one menu than from another.
pub spec fn gain_among(
  customers: [CustomerType],
  positions: [Int],
  before: SpecMap<Text, Price>,
  after: SpecMap<Text, Price>,
) -> Int {
  positions.sum(at => if customers.get(at) is some(customer) {
    customer.count * margin_of(customer.ranking, after)
      - customer.count * margin_of(customer.ranking, before)
  } else {
    0
  })
}

pub proof fn only_rankers_move(
  customers: [CustomerType],
  count: Int,
  option: Text,
  before: SpecMap<Text, Price>,
  after: SpecMap<Text, Price>,
) {
  require 0 <= count <= customers.size
  require every other: Text { other == option or before.get(other) == after.get(other) }
  claim gain_among(customers, rankers_among(customers, count, option), before, after)
    == total_of(customers[..count], after) - total_of(customers[..count], before)

  if count == 0 { return }
  only_rankers_move(customers, count - 1, option, before, after)
}

// The gain stays within the two menus' stakes all the while that it's being added up.
pub proof fn gain_is_within_stakes(
  customers: [CustomerType],
  count: Int,
  option: Text,
  before: SpecMap<Text, Price>,
  after: SpecMap<Text, Price>,
) {
  spec rankers = rankers_among(customers, count, option)
  spec most = stakes_of(customers[..count], before) + stakes_of(customers[..count], after)

  require 0 <= count <= customers.size

  claim every done in 0..=rankers.size {
    -most <= gain_among(customers, rankers[..done], before, after) <= most
  }

  if count == 0 { return }
  gain_is_within_stakes(customers, count - 1, option, before, after)
}
