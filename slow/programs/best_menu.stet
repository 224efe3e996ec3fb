import assortment { Market, Report, best_menu }
import ./cafe { cafe }

fn choose(market: Market, limit: Size) -> Report {
  claim result.menu.size <= limit

  best_menu(market, limit)
}

fn main() { Console.print("{choose(cafe(), 1).total}") }
