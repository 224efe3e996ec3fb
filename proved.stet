// What must never happen to a caller, said with the package's own calls and not its rules' words.
import ./assortment { Market, Menu, Outcome, best_menu, best_menu_within, evaluate }
import ./house { House }
import ./rules { is_settled, margin_of }
import ./search { longer_search_has_it_all }

// You can't write a menu that fits and that earns more than you were told is possible.
pub proof fn no_menu_of_your_own_does_better(
  market: Market,
  limit: Size,
  max_branches: Size,
  offers: [(Str, Int)],
) {
  require offers.size <= limit
  claim if evaluate(market, offers) returns own { own.total <= best_menu(market, limit).total }
  claim if evaluate(market, offers) returns own {
    match best_menu_within(market, limit, max_branches) {
      :best(report) => own.total <= report.total
      :unfinished(_, ceiling) => own.total <= ceiling
    }
  }
}

pub proof fn more_room_never_earns_less(market: Market, limit: Size, higher: Size) {
  require limit <= higher
  claim best_menu(market, limit).total <= best_menu(market, higher).total
}

// Waiting longer never loses money, or any of what a shorter search had established.
pub proof fn more_branches_never_do_worse(market: Market, limit: Size, fewer: Size, more: Size) {
  require fewer <= more
  claim match (best_menu_within(market, limit, fewer), best_menu_within(market, limit, more)) {
    (:best(before), :best(after)) => before.total == after.total
    (:best(_), :unfinished(_, _)) => false
    (:unfinished(before, _), :best(after)) => before.total <= after.total
    (:unfinished(before, earlier_ceiling), :unfinished(after, ceiling)) =>
      before.total <= after.total and ceiling <= earlier_ceiling
  }

  longer_search_has_it_all(market, House.of_limit(limit), Menu(), fewer, more)
}

// Even a search that's cut short never has you sell for nothing, or at a loss.
pub proof fn nothing_is_sold_at_a_loss(market: Market, limit: Size, max_branches: Size) {
  claim every _, price in best_menu(market, limit).menu { price.margin > 0 } by {
    settled_has_no_loss(market, limit, best_menu(market, limit).menu)
  }

  claim if best_menu_within(market, limit, max_branches) returns outcome {
    every _, price in menu_in(outcome) { price.margin > 0 }
  }
}

spec fn menu_in(outcome: Outcome) -> Menu {
  match outcome {
    :best(report) | :unfinished(report, _) => report.menu
  }
}

// Otherwise the offer with the lowest margin could be dropped for free.
proof fn settled_has_no_loss(market: Market, limit: Size, menu: Menu) {
  require is_settled(market, limit, menu)
  claim every _, price in menu { price.margin > 0 }

  if menu.entry_list().min_by(entry => entry.value.margin) is some(worst)
      and worst.value.margin <= 0 {
    offered = SpecMap.of(menu)
    rest = offered.without(worst.key)

    prove every customer in market.customers {
      customer.count * margin_of(customer.ranking, offered)
        <= customer.count * margin_of(customer.ranking, rest)
    }
  }
}
