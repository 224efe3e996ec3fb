// The steps that every search takes, with house rules or without.
import ./house { House, HouseRules }
import ./market { Market }
import ./nearest { InvalidRules, nearest_menu }
import ./picks { Menu }
import ./promises { is_no_worse, is_sound_under, is_true_outcome, is_true_refusal, report_in }
import ./report { Report }
import ./rules { is_ceiling_under, matches_today, total_of }
import ./search as searches { can_begin, longer_search_has_it_all, search }
import ./settle { settle, settle_best }

// An unfinished search's menu may not be the best, though no single allowed change improves it. The
// number with it is a ceiling: no allowed menu has a higher total.
pub type Outcome = best(Report) | unfinished(Report, Int)

// A limit and rules that can be kept, and a menu that keeps them.
pub data Task { house: House, start: Menu }

pub fn Task.of_limit(limit: Size) -> Task { Task { house: House.of_limit(limit), start: Menu() } }

pub fn Task.new(market: Market, limit: Size, rules: HouseRules) -> Task fails InvalidRules {
  claim never panics
  claim if fails refusal { is_true_refusal(refusal, market, limit, rules) }
  claim if succeeds {
    result.house.limit == limit
      and result.house.rules == rules
      and can_begin(result.start, market, result.house)
      and matches_today(total_of(market.customers, SpecMap.of(result.start)), market, limit, rules)
  }

  claim if rules == HouseRules {} { succeeds and identical(result, Task.of_limit(limit)) }

  house = House(market, limit, rules) catch mistake { fail :mistake(mistake) }
  proof if rules == HouseRules {} { prove house.allows(SpecMap.of(Menu()), market) }
  Task { start: nearest_menu(market, house), house }
}

pub fn Task.solve(self, market: Market) -> Report {
  proved require can_begin(@start, market, @house)
  claim never panics
  claim is_sound_under(result, market, @house.limit, @house.rules)
  claim is_ceiling_under(result.total, market, @house.limit, @house.rules)

  settle(market, @house, search(market, @house, @start, none).menu)
}

pub fn Task.solve_within(self, market: Market, max_branches: Size) -> Outcome {
  proved require can_begin(@start, market, @house)
  claim never panics
  claim is_true_outcome(result, market, @house.limit, @house.rules)
  claim report_in(result).total >= total_of(market.customers, SpecMap.of(@start))
  claim searches.Search.visit.calls.size <= max_branches
  claim if result is :unfinished(_, _) { searches.Search.visit.calls.size == max_branches }

  found = search(market, @house, @start, max_branches)
  report = settle_best(market, @house, found.menu, found.beaten)
  if report.total < found.ceiling { :unfinished(report, found.ceiling) } else { :best(report) }
}

pub proof fn longer_solve_is_no_worse(task: Task, market: Market, fewer: Size, more: Size) {
  require can_begin(task.start, market, task.house) and fewer <= more
  claim is_no_worse(task.solve_within(market, more), task.solve_within(market, fewer))

  longer_search_has_it_all(market, task.house, task.start, fewer, more)
}
