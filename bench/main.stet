// Times the search on a made-up market, and with made-up house rules if it's given the most
// changes.
import assortment { HouseRules, best_menu_keeping_within }
import ./made_up { Shape, made_up_market, made_up_rules }

fn main() -> u8 {
  numbers = Env.args().map(arg => Size.of(arg.to_int() else 0) else 0)
  if numbers.size is not 6..=7 or numbers.has(0) {
    Log.line(
      "usage: bench OPTIONS PRICES TYPES RANKED LIMIT BRANCHES [CHANGES], each of them 1 or more"
    )
    return 2
  }

  shape = Shape { options: numbers[0], prices: numbers[1], types: numbers[2], ranked: numbers[3] }
  market = made_up_market(shape)
  rules = if numbers.get(6) is some(most) { made_up_rules(market, most) } else { HouseRules {} }
  start = Clock.monotonic()
  answer = match best_menu_keeping_within(market, numbers[4], rules, numbers[5]) {
    :best(report) => "{report.menu.size} options earn {report.total}, which is the best"
    :unfinished(report, ceiling) =>
      "{report.menu.size} options earn {report.total} of at most {ceiling}"
  }

  Console.print("{answer}, in {Clock.monotonic() - start}")
  0
}
