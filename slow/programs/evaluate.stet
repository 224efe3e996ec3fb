import assortment { Market, Report, evaluate }
import ./cafe { cafe }

fn value(market: Market, offers: [(Str, Int)]) -> Report {
  claim never panics
  claim if succeeds { result.total == result.picks.sum(pick => pick.earned) }

  evaluate(market, offers)
}

fn main() { Console.print("{value(cafe(), [("latte", 500)]).total}") }
