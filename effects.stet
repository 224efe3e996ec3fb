// What would happen to a menu's total if one option were added, dropped or given another price.
import ./market { CustomerType, Market, Option, Preference, Price, max_total }
import ./overflow { stake_of, stakes_fit }
import ./picks { Menu, pick_of }
import ./rankers {
  gain_among, gain_is_within_stakes, only_rankers_move, rankers_among, rankers_by_option,
}
import ./rules { is_all_listed, is_listed, margin_of, total_of }

pub type Change = add(Price) | reprice(Price) | drop

// The gain is the new total minus the old one, once every customer has chosen again.
pub data Effect { option: Text, change: Change, gain: Int }

pub spec fn changed(menu: Menu, option: Text, change: Change) -> SpecMap<Text, Price> {
  match change {
    :add(price) | :reprice(price) => SpecMap.of(menu).with_entry(option, price)
    :drop => SpecMap.of(menu).without(option)
  }
}

// The change is one that could be made to this menu, and the gain is what it would really bring.
pub spec fn is_true_effect(effect: Effect, market: Market, menu: Menu) -> Bool {
  offered = menu.get(effect.option)
  is_possible = match effect.change {
    :add(price) => offered is none and is_listed(market.options, effect.option, price)
    :reprice(price) =>
      offered is not none and offered != price and is_listed(market.options, effect.option, price)
    :drop => offered is not none
  }

  after = total_of(market.customers, changed(menu, effect.option, effect.change))
  is_possible and effect.gain == after - total_of(market.customers, SpecMap.of(menu))
}

// Every listed price of this option has an effect. For the price on the menu, that's the drop.
pub spec fn covers(effects: [Effect], option: Option, menu: Menu) -> Bool {
  every price in option.prices {
    any effect in effects {
      effect.option == option.name and match effect.change {
        :add(other) | :reprice(other) => other == price
        :drop => menu.get(option.name) == price
      }
    }
  }
}

// The effects go through the listed prices in the market's order, with just one for each.
pub spec fn is_one_per_price(effects: [Effect], options: [Option], menu: Menu) -> Bool {
  effects.map(effect => subject_of(effect, menu)) == options.flat_map(option => subjects_in(option))
}

spec fn subject_of(effect: Effect, menu: Menu) -> (Text, Price?) {
  match effect.change {
    :add(price) | :reprice(price) => (effect.option, price)
    :drop => (effect.option, menu.get(effect.option))
  }
}

spec fn subjects_in(option: Option) -> [(Text, Price?)] {
  option.prices.map(price => (option.name, some(price)))
}

// Returns one effect for each listed price of each option, in the market's order.
pub fn effects_of(market: Market, menu: Menu) -> List<Effect> {
  proved require is_all_listed(market.options, menu)
  claim never panics
  claim every effect in result { is_true_effect(effect, market, menu) }
  claim every option in market.options { covers(result, option, menu) }
  claim is_one_per_price(result, market.options, menu)

  by_option = rankers_by_option(market.customers)
  var effects = List<Effect>()
  for at, option in market.options {
    invariant is_one_per_price(effects, market.options[..at], menu)

    rankers = by_option.get(option.name) else []
    for done, price in option.prices {
      invariant effects.map(effect => subject_of(effect, menu))
        == market.options[..at].flat_map(each => subjects_in(each)) + subjects_in(option)[..done]

      change = change_for(menu, option.name, price)
      gain = gain_of(market, rankers, menu, option.name, change)
      effects.push(Effect { option: option.name, change, gain })
    }
  }

  effects
}

fn change_for(menu: Menu, option: Text, price: Price) -> Change {
  offered = menu.get(option) else return :add(price)
  if offered == price { :drop } else { :reprice(price) }
}

// The gain from one change, given the positions of the types that rank its option.
pub fn gain_of(market: Market, rankers: [Int], menu: Menu, option: Text, change: Change) -> Int {
  spec after = changed(menu, option, change)

  proved require rankers == rankers_among(market.customers, market.customers.size, option)
  proved require is_all_listed(market.options, menu)
  proved require if change is :add(price) | :reprice(price) {
    is_listed(market.options, option, price)
  }

  claim never panics
  claim result == total_of(market.customers, after) - total_of(market.customers, SpecMap.of(menu))

  customers = market.customers
  proof {
    stakes_fit(market, SpecMap.of(menu))
    stakes_fit(market, after)
    gain_is_within_stakes(customers, customers.size, option, SpecMap.of(menu), after)
  }

  var gain = 0
  for done, at in rankers {
    invariant gain == gain_among(customers, rankers[..done], SpecMap.of(menu), after)

    prove -2 * max_total
      <= gain_among(customers, rankers[..done + 1], SpecMap.of(menu), after)
      <= 2 * max_total
    gain += gain_from(customers[at], menu, option, change)
  }

  proof only_rankers_move(customers, customers.size, option, SpecMap.of(menu), after)
  gain
}

fn gain_from(customer: CustomerType, menu: Menu, option: Text, change: Change) -> Int {
  spec after = customer.count * margin_of(customer.ranking, changed(menu, option, change))

  proved require stake_of(customer, SpecMap.of(menu)) <= max_total
  proved require stake_of(customer, changed(menu, option, change)) <= max_total
  claim never panics
  claim result == after - customer.count * margin_of(customer.ranking, SpecMap.of(menu))

  margin = margin_after(customer.ranking, menu, option, change)
  customer.count * margin - pick_of(customer, menu).earned
}

// What one customer would bring in after a change, which is worked out without copying the menu.
fn margin_after(ranking: [Preference], menu: Menu, option: Text, change: Change) -> Int {
  spec after = changed(menu, option, change)

  claim result == margin_of(ranking, after)

  for preference in ranking {
    offered = price_after(menu, option, change, preference.option)
    if offered is some(price) and preference.accepts(price) { return price.margin }
  }

  0
}

fn price_after(menu: Menu, option: Text, change: Change, asked: Text) -> Price? {
  claim result == changed(menu, option, change).get(asked)

  if asked != option { return menu.get(asked) }
  match change {
    :add(price) | :reprice(price) => price
    :drop => none
  }
}
