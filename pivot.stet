// Chooses the offer to split a branch on. Any open offer will do, so nothing here can make an
// answer wrong, and it's free to use floats.
//
// An offer that nobody could pick comes last. Splitting on one leaves the same question in both
// parts, and so doubles the work that's left.
import ./branch { Branch, Place, highest_gain }
import ./catalog { Catalog }
import ./quotas { Quota, are_in_catalog }
import ./slack { Good, Slack, goods_of, has_good_for_each_offer }
import ./tolls { Quote }

// If changes are scarce, it's the offer that matters most to how they're spent. Failing that, it's
// the one that could gain the most, or else one that the rules need. It's none if no offer is open.
pub fn pivot_of(branch: Branch, catalog: Catalog, quotas: [Quota], quote: Quote) -> Size? {
  proved require catalog.is_valid() and branch.is_valid(catalog)
  proved require are_in_catalog(quotas, catalog) and quote.is_among(catalog.offers.size)
  claim never panics
  claim match result {
    some(offer) => branch.is_open.get(offer) == true
    none => not branch.is_open.has(true)
  }

  goods = goods_of(catalog, quotas)
  slack = Slack(quotas, branch.included, branch.room)
  prospects = prospects_of(branch, goods, slack, catalog)
  if pivot_for_changes(goods, prospects, quote) is some(offer) { return offer }

  goods
    .filter(good => branch.is_open[good.offer])
    .max_by(good => {
      prospect = prospects[good.offer]
      (prospect.gain, prospect.is_pickable, slack.may_need(good))
    })?.offer
}

// The seller leans toward a second menu only if it would like more changes than it may make. Then
// the offer to decide is the change that it wants the most, or else the one of today's that it
// wants the least. Deciding those uses up changes, and keeping others doesn't.
fn pivot_for_changes(goods: [Good], prospects: [Prospect], quote: Quote) -> Size? {
  proved require every good in goods { good.offer < prospects.size }
  proved require quote.is_among(prospects.size)
  claim never panics
  claim if result is some(offer) { offer < prospects.size and prospects[offer].is_pickable }

  Quote { takings, selection } = quote
  if selection.lean.is_empty() { return none }

  offered = Set.of(selection.offers)
  var wanted = List<Size>(), todays = List<Size>()
  for good in goods {
    if not prospects[good.offer].is_pickable { continue }
    if good.change_load < 0 {
      todays.push(good.offer)
    } else if offered.has(good.offer) or selection.lean[good.offer] > 0.0 {
      wanted.push(good.offer)
    }
  }

  wanted.max_by(offer => takings[offer]) else todays.min_by(offer => takings[offer])
}

// Whether any type could pick an offer, and the most that those types could gain.
data Prospect { is_pickable: Bool = false, gain: F64 = 0.0 }

fn prospects_of(branch: Branch, goods: [Good], slack: Slack, catalog: Catalog) -> List<Prospect> {
  proved require catalog.is_valid() and branch.is_valid(catalog)
  proved require has_good_for_each_offer(goods, catalog, slack.ranges.size)
  claim never panics
  claim result.size == goods.size
  claim every offer, prospect in result { not prospect.is_pickable or branch.is_open[offer] }

  var leeway = Leeway(slack, catalog.option_count())
  for good in goods {
    if branch.is_open[good.offer] { leeway.shift(good, 1.0) }
  }

  var prospects = List.filled(goods.size, Prospect {})
  for ranking in branch.rankings {
    reach = if slack.has_quotas() { leeway.reach(ranking, goods) } else { ranking.size }
    for at, place in ranking[..reach] {
      // The bound still hopes for what's out of reach, until the offer that bars it is decided.
      gain = if at + 1 == reach { highest_gain(ranking[at..]) } else { max(place.gain, 0) }
      edit prospect = prospects[place.offer]
      prospect = Prospect { is_pickable: true, gain: prospect.gain + F64(gain) }
    }
  }

  prospects
}

// What's still open: each option's prices, each category's options beyond its least, and the
// changes that would be to spare if all of today's offers were kept.
//
// These are whole counts, kept in floats so that there's no overflow to rule out: offers with no
// category have the lowest Int as their least. Comparing them with 0.0 is still exact, since floats
// are exact up to 2^53, and there are too few offers to bring a larger count near 0.
type Leeway { prices: List<F64>, options: List<F64>, changes: F64 }

spec fn Leeway.has(self, good: Good) -> Bool {
  good.option < @prices.size and good.category < @options.size
}

// This is with no offer open.
fn Leeway.new(slack: Slack, option_count: Size) -> Leeway {
  Leeway {
    prices: List.filled(option_count, 0.0),
    options: slack.ranges.map(range => -F64(range.least)),
    changes: F64(slack.changes),
  }
}

// Opens an offer if the step is 1, and closes it if the step is -1.
fn Leeway.shift(edit self, good: Good, step: F64) {
  proved require @has(good)
  claim @prices.size == old @prices.size and @options.size == old @options.size

  before = @prices[good.option]
  @prices[good.option] += step
  if before == 0.0 or before + step == 0.0 { @options[good.category] += step }
  if good.change_load < 0 { @changes += step }
}

// How many of a ranking's places could be picked. To get past a place, a type needs a menu without
// that offer, and the rules may not allow a menu that lacks so many. The leeway ends as it began.
fn Leeway.reach(edit self, ranking: [Place], goods: [Good]) -> Size {
  proved require every place in ranking { goods.get(place.offer) is some(good) and @has(good) }
  claim never panics
  claim result <= ranking.size
  claim @prices.size == old @prices.size and @options.size == old @options.size

  var reach: Size = 0
  for at, place in ranking {
    good = goods[place.offer]
    @shift(good, -1.0)
    reach = at + 1
    is_missed = good.is_required and @prices[good.option] == 0.0
    if is_missed or @options[good.category] < 0.0 or @changes < 0.0 { break }
  }

  for place in ranking[..reach] { @shift(goods[place.offer], 1.0) }
  reach
}
