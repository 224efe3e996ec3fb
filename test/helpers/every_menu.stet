// Races `best_menu` against a plain loop that tries every menu.
import assortment { Market, Price, best_menu }
import /bench/made_up { Shape, made_up_market }
import ./timing { is_in_time, time_once }

// The worst that's usual is 5, for two options with many prices.
const times_slower = 15

// Says so if the search gets another total than the loop does, or takes far longer.
pub fn keeps_up_with_the_loop(shape: Shape, limit: Size) -> Bool {
  market = made_up_market(shape)
  var expected = 0
  loop_time = time_once(() => {
    expected = plain_best_total(market, limit)
    expected
  })

  is_in_time("the best {limit} of {shape}", loop_time * times_slower, () => {
    total = best_menu(market, limit).total
    if total != expected {
      panic("the best {limit} of {shape} earn {expected}, and not {total}")
    }

    total
  })
}

// A type's count, and each option that it ranks as a position, a lowest price and a highest.
data Buyer { count: Int, ranking: List<(Int, Int, Int)> }

fn plain_best_total(market: Market, limit: Size) -> Int {
  positions = Map.of_pairs(List.filled_by(market.options.size, at => (market.options[at].name, at)))
  buyers = market.customers.map(customer => Buyer {
    count: customer.count,
    ranking: customer.ranking.map(each => (positions[each.option], each.min_price, each.max_price)),
  })

  var menu = List<Price?>.filled(market.options.size, none)
  best_from(market, buyers, edit menu, 0, limit)
}

// Tries every menu that adds to this one from the option at `from` on.
fn best_from(market: Market, buyers: [Buyer], edit menu: [Price?], from: Int, room: Int) -> Int {
  var best = buyers.sum(buyer => buyer.count * margin_from(buyer, menu))
  if room == 0 { return best }
  for at in from..menu.size {
    for price in market.options[at].prices {
      menu[at] = price

      // allow(may-not-terminate): each call has less room, and starts with at most 3.
      best = max(best, best_from(market, buyers, edit menu, at + 1, room - 1))
    }

    menu[at] = none
  }

  best
}

fn margin_from(buyer: Buyer, menu: [Price?]) -> Int {
  for (at, low, high) in buyer.ranking {
    if menu[at] is some(price) and low <= price.amount <= high { return price.margin }
  }

  0
}
