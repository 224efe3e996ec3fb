// The quotas, arranged for code that proposes choices: what each offer counts toward, and how much
// is left of each thing. Whatever that code proposes is checked against the quotas themselves.
import ./catalog { Catalog }
import ./quotas { Kind, Quota, Weight, are_in_catalog }

// `category` is a position among the quotas, or one past the last if the offer has no category.
// `change_load` is the offer's weight in the quota of changes, or 0 if the changes aren't limited.
pub data Good { offer: Size, option: Size, category: Size, is_required: Bool, change_load: Weight }

pub spec fn has_valid_positions(good: Good, catalog: Catalog, range_count: Int) -> Bool {
  catalog.option_of.get(good.offer) == good.option and good.category < range_count
}

// Each offer's good is at that offer's position in the catalog.
pub spec fn has_good_for_each_offer(goods: [Good], catalog: Catalog, range_count: Int) -> Bool {
  goods.size == catalog.option_of.size and every at, good in goods {
    good.offer == at and has_valid_positions(good, catalog, range_count)
  }
}

// There's one for each offer, in the catalog's order.
pub fn goods_of(catalog: Catalog, quotas: [Quota]) -> List<Good> {
  proved require catalog.is_valid() and are_in_catalog(quotas, catalog)
  claim never panics
  claim has_good_for_each_offer(result, catalog, quotas.size + 1)

  var goods = List.filled_by(catalog.offers.size, offer => Good {
    offer,
    option: catalog.option_of[offer],
    category: quotas.size,
    is_required: false,
    change_load: 0,
  })

  for at, quota in quotas {
    for term in quota.terms {
      edit good = goods[term.offer]
      match quota.kind {
        :requirement => good.is_required = true
        :category => good.category = at
        :changes => good.change_load = term.weight
      }
    }
  }

  goods
}

// How much a quota's load may grow.
pub data Range { kind: Kind, least: Int, most: Int }

pub type Spare = Int where -(1 << 59) <= it <= 1 << 59

// What a choice leaves of each quota, of the changes and of the limit. The last range is for the
// offers that have no category. If the changes aren't limited, more are left than could be used.
pub data Slack { ranges: List<Range>, changes: Spare, room: Size }

pub fn Slack.new(quotas: [Quota], choice: [Size], room: Size) -> Slack {
  claim never panics
  claim result.ranges.size == quotas.size + 1 and result.room == room

  chosen = Set.of(choice)
  var slack = Slack { ranges: [], changes: 1 << 59, room }
  for quota in quotas {
    load = quota.load(chosen)
    slack.ranges.push(Range {
      kind: quota.kind,
      least: quota.least - load,
      most: quota.most - load,
    })

    if quota.kind is :changes { slack.changes = quota.most - load }
  }

  slack.ranges.push(Range { kind: :category, least: Int.min_value(), most: Int.max_value() })
  slack
}

pub fn Slack.has_quotas(self) -> Bool { @ranges.size > 1 }

// Whether an open offer could help to keep a rule.
pub fn Slack.may_need(self, good: Good) -> Bool {
  proved require good.category < @ranges.size

  good.is_required or good.change_load < 0 or @ranges[good.category].least > 0
}
