// What must never happen to a caller. Each claim makes the package's own calls, and most of them
// compare one call's answer with another's.
import ./assortment {
  HouseRules, InvalidMenu, InvalidRules, Market, Menu, best_menu, best_menu_keeping,
  best_menu_keeping_within, best_menu_keeping_within_from, best_menu_within, best_menu_within_from,
  evaluate, menu_of,
}
import ./own_menu { longer_solve_from_is_no_worse }
import ./promises { is_no_worse, report_in }
import ./rules { is_changed, is_settled, is_allowed, margin_of, todays_amount }
import ./solve { Task, longer_solve_is_no_worse }

// You can't write a menu that fits and that earns more than you were told is possible.
pub proof fn no_menu_of_your_own_does_better(
  market: Market,
  limit: Size,
  max_branches: Size,
  offers: [(Str, Int)],
) {
  require offers.size <= limit
  claim if evaluate(market, offers) returns own { own.total <= best_menu(market, limit).total }
  claim if evaluate(market, offers) returns own {
    match best_menu_within(market, limit, max_branches) {
      :best(report) => own.total <= report.total
      :unfinished(_, ceiling) => own.total <= ceiling
    }
  }
}

pub proof fn more_room_never_earns_less(market: Market, limit: Size, higher: Size) {
  require limit <= higher
  claim best_menu(market, limit).total <= best_menu(market, higher).total
}

// Waiting longer never loses money, or any of what a shorter search had established.
pub proof fn more_branches_never_do_worse(market: Market, limit: Size, fewer: Size, more: Size) {
  require fewer <= more
  claim match (best_menu_within(market, limit, fewer), best_menu_within(market, limit, more)) {
    (:best(before), :best(after)) => before.total == after.total
    (:best(_), :unfinished(_, _)) => false
    (:unfinished(before, _), :best(after)) => before.total <= after.total
    (:unfinished(before, earlier_ceiling), :unfinished(after, ceiling)) =>
      before.total <= after.total and ceiling <= earlier_ceiling
  }

  longer_solve_is_no_worse(Task.of_limit(limit), market, fewer, more)
}

pub proof fn more_branches_never_do_worse_under_rules(
  market: Market,
  limit: Size,
  rules: HouseRules,
  fewer: Size,
  more: Size,
) {
  require fewer <= more
  claim if best_menu_keeping_within(market, limit, rules, fewer) returns shorter {
    if best_menu_keeping_within(market, limit, rules, more) returns longer {
      is_no_worse(longer, shorter)
    }
  }

  if Task(market, limit, rules) returns task { longer_solve_is_no_worse(task, market, fewer, more) }
}

// A budget is never the reason for a refusal, and never gets you past one.
pub proof fn budget_changes_no_refusal(
  market: Market,
  limit: Size,
  rules: HouseRules,
  max_branches: Size,
) {
  claim if best_menu_keeping(market, limit, rules) fails refusal {
    best_menu_keeping_within(market, limit, rules, max_branches) fails other and other == refusal
  }

  claim if best_menu_keeping_within(market, limit, rules, max_branches) fails refusal {
    best_menu_keeping(market, limit, rules) fails other and other == refusal
  }
}

// If you allow as many changes as you were told would do, you aren't refused again.
pub proof fn the_changes_asked_for_are_enough(
  market: Market,
  limit: Size,
  rules: HouseRules,
  eased: HouseRules,
) {
  require eased == HouseRules { ..rules, max_changes: eased.max_changes }
  claim if best_menu_keeping(market, limit, rules) fails :too_few_changes(fewest)
      and eased.max_changes == fewest {
    not (best_menu_keeping(market, limit, eased) fails _)
  }
}

// If you allow no changes, nothing is added, and nothing of today's is dropped or repriced.
pub proof fn no_changes_means_todays_menu(
  market: Market,
  limit: Size,
  rules: HouseRules,
  max_branches: Size,
) {
  require rules.max_changes == 0
  claim if best_menu_keeping_within(market, limit, rules, max_branches) returns outcome {
    (every offer in rules.today { report_in(outcome).menu.get(offer.0)?.amount == offer.1 })
      and every name, _ in report_in(outcome).menu { rules.today.any(offer => offer.0 == name) }
  }

  if best_menu_keeping_within(market, limit, rules, max_branches) returns outcome {
    menu = SpecMap.of(report_in(outcome).menu)
    count_range(market.options, option => is_changed(option.name, rules, menu))
    prove every offer in rules.today { todays_amount(rules.today, offer.0) == offer.1 }
    prove every name, _ in report_in(outcome).menu { not is_changed(name, rules, menu) }
  }
}

pub proof fn empty_rules_change_nothing(market: Market, limit: Size, max_branches: Size) {
  claim not (best_menu_keeping(market, limit, HouseRules {}) fails _)
  claim if best_menu_keeping(market, limit, HouseRules {}) returns report {
    identical(report, best_menu(market, limit))
  }

  claim if best_menu_keeping_within(market, limit, HouseRules {}, max_branches) returns outcome {
    identical(outcome, best_menu_within(market, limit, max_branches))
  }
}

// You never have to compare the answer with the menu that you handed in, if you could offer that.
pub proof fn your_own_menu_is_matched(
  market: Market,
  limit: Size,
  rules: HouseRules,
  max_branches: Size,
  offers: [(Str, Int)],
) {
  claim if evaluate(market, offers) returns own and offers.size <= limit {
    best_menu_within_from(market, limit, max_branches, offers) returns outcome
      and own.total <= report_in(outcome).total
  }

  claim if evaluate(market, offers) returns own
      and is_allowed(SpecMap.of(own.menu), market, limit, rules) {
    if best_menu_keeping_within_from(market, limit, rules, max_branches, offers) returns outcome {
      own.total <= report_in(outcome).total
    }
  }
}

// However poor your menu is, and whatever rules it breaks, you'd have done no better without it.
pub proof fn handing_in_a_menu_never_does_worse(
  market: Market,
  limit: Size,
  rules: HouseRules,
  budget: Size,
  offers: [(Str, Int)],
) {
  claim if best_menu_within_from(market, limit, budget, offers) returns outcome {
    is_no_worse(outcome, best_menu_within(market, limit, budget))
  }

  claim if best_menu_keeping_within_from(market, limit, rules, budget, offers) returns outcome {
    if best_menu_keeping_within(market, limit, rules, budget) returns without {
      is_no_worse(outcome, without)
    }
  }
}

pub proof fn more_branches_never_do_worse_from_a_menu(
  market: Market,
  limit: Size,
  rules: HouseRules,
  fewer: Size,
  more: Size,
  offers: [(Str, Int)],
) {
  require fewer <= more
  claim if best_menu_within_from(market, limit, fewer, offers) returns shorter {
    if best_menu_within_from(market, limit, more, offers) returns longer {
      is_no_worse(longer, shorter)
    }
  }

  claim if best_menu_keeping_within_from(market, limit, rules, fewer, offers) returns shorter {
    if best_menu_keeping_within_from(market, limit, rules, more, offers) returns longer {
      is_no_worse(longer, shorter)
    }
  }

  if menu_of(market, offers) returns own {
    longer_solve_from_is_no_worse(own, market, Task.of_limit(limit), fewer, more)
    if Task(market, limit, rules) returns task {
      longer_solve_from_is_no_worse(own, market, task, fewer, more)
    }
  }
}

pub proof fn empty_rules_change_nothing_from_a_menu(
  market: Market,
  limit: Size,
  budget: Size,
  offers: [(Str, Int)],
) {
  claim if best_menu_within_from(market, limit, budget, offers) returns outcome {
    if best_menu_keeping_within_from(market, limit, HouseRules {}, budget, offers) returns other {
      identical(other, outcome)
    }
  }
}

// You're told what you'd be told of the rules alone, or else what you'd be told of the menu alone.
pub proof fn rules_are_refused_before_your_menu(
  market: Market,
  limit: Size,
  rules: HouseRules,
  budget: Size,
  offers: [(Str, Int)],
) {
  claim if best_menu_keeping(market, limit, rules) fails refusal {
    best_menu_keeping_within_from(market, limit, rules, budget, offers) fails InvalidRules(other)
      and other == refusal
  } else if evaluate(market, offers) fails refusal {
    best_menu_keeping_within_from(market, limit, rules, budget, offers) fails InvalidMenu(other)
      and other == refusal
  } else {
    not (best_menu_keeping_within_from(market, limit, rules, budget, offers) fails _)
  }
}

// Without house rules, even a search that's cut short never has you sell for nothing, or at a loss.
pub proof fn nothing_is_sold_at_a_loss(market: Market, limit: Size, max_branches: Size) {
  claim every _, price in best_menu(market, limit).menu { price.margin > 0 } by {
    settled_has_no_loss(market, limit, best_menu(market, limit).menu)
  }

  claim if best_menu_within(market, limit, max_branches) returns outcome {
    every _, price in report_in(outcome).menu { price.margin > 0 }
  }
}

pub proof fn your_menus_losses_are_dropped(
  market: Market,
  limit: Size,
  budget: Size,
  offers: [(Str, Int)],
) {
  claim if best_menu_within_from(market, limit, budget, offers) returns outcome {
    every _, price in report_in(outcome).menu { price.margin > 0 }
  }

  if best_menu_within_from(market, limit, budget, offers) returns outcome {
    settled_has_no_loss(market, limit, report_in(outcome).menu)
  }
}

// Otherwise the offer with the lowest margin could be dropped for free.
proof fn settled_has_no_loss(market: Market, limit: Size, menu: Menu) {
  require is_settled(market, limit, menu)
  claim every _, price in menu { price.margin > 0 }

  if menu.entry_list().min_by(entry => entry.value.margin) is some(worst)
      and worst.value.margin <= 0 {
    offered = SpecMap.of(menu)
    rest = offered.without(worst.key)

    prove every customer in market.customers {
      customer.count * margin_of(customer.ranking, offered)
        <= customer.count * margin_of(customer.ranking, rest)
    }
  }
}
