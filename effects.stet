// What would happen to a menu's total if one option were added, dropped or given another price.
import ./market { Market, Option, Price }
import ./picks { Menu }
import ./rules { is_listed, total_of }
import ./trial { Change, Trial, changed }

// The gain is the new total minus the old one, once every customer has chosen again.
pub data Effect { option: Text, change: Change, gain: Int }

// The change is one that could be made to this menu, and the gain is what it would really bring.
pub spec fn is_true_effect(effect: Effect, market: Market, menu: Menu) -> Bool {
  offered = menu.get(effect.option)
  is_possible = match effect.change {
    :add(price) => offered is none and is_listed(market.options, effect.option, price)
    :reprice(price) =>
      offered is not none and offered != price and is_listed(market.options, effect.option, price)
    :drop => offered is not none
  }

  after = total_of(market.customers, changed(menu, effect.option, effect.change))
  is_possible and effect.gain == after - total_of(market.customers, SpecMap.of(menu))
}

// Every listed price of this option has an effect. For the price on the menu, that's the drop.
pub spec fn covers(effects: [Effect], option: Option, menu: Menu) -> Bool {
  every price in option.prices {
    any effect in effects {
      effect.option == option.name and match effect.change {
        :add(other) | :reprice(other) => other == price
        :drop => menu.get(option.name) == price
      }
    }
  }
}

// The effects go through the listed prices in the market's order, with just one for each.
pub spec fn is_one_per_price(effects: [Effect], options: [Option], menu: Menu) -> Bool {
  effects.map(effect => subject_of(effect, menu)) == options.flat_map(option => subjects_in(option))
}

spec fn subject_of(effect: Effect, menu: Menu) -> (Text, Price?) {
  match effect.change {
    :add(price) | :reprice(price) => (effect.option, price)
    :drop => (effect.option, menu.get(effect.option))
  }
}

spec fn subjects_in(option: Option) -> [(Text, Price?)] {
  option.prices.map(price => (option.name, some(price)))
}

// Returns one effect for each listed price of each option, in the market's order.
pub fn effects_of(market: Market, trial: Trial) -> List<Effect> {
  spec menu = trial.menu

  proved require trial.is_valid(market)
  claim never panics
  claim every effect in result { is_true_effect(effect, market, menu) }
  claim every option in market.options { covers(result, option, menu) }
  claim is_one_per_price(result, market.options, menu)

  var effects = List<Effect>()
  for at, option in market.options {
    invariant is_one_per_price(effects, market.options[..at], menu)

    for done, price in option.prices {
      invariant effects.map(effect => subject_of(effect, menu))
        == market.options[..at].flat_map(each => subjects_in(each)) + subjects_in(option)[..done]

      effects.push(effect_of(market, trial, option.name, price))
    }
  }

  effects
}

// The effect of offering an option at a listed price, or of dropping it if that's its price now.
pub fn effect_of(market: Market, trial: Trial, option: Text, price: Price) -> Effect {
  proved require trial.is_valid(market) and is_listed(market.options, option, price)
  claim never panics
  claim is_true_effect(result, market, trial.menu)
  claim result.option == option and result.change == change_for(trial.menu, option, price)

  change = change_for(trial.menu, option, price)
  Effect { option, change, gain: trial.gain_of(market, option, change) }
}

fn change_for(menu: Menu, option: Text, price: Price) -> Change {
  offered = menu.get(option) else return :add(price)
  if offered == price { :drop } else { :reprice(price) }
}
