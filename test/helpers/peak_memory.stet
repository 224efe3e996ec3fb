// Helps scripts to see how much memory a search takes. A peak is never forgotten, so a script has
// to go from smaller searches to larger ones.
import assortment { Market, best_menu_within }
import unix

// The most memory that this process has used, in bytes, once it has made this search.
pub fn peak_after(market: Market, limit: Size, max_branches: Size) -> Int {
  _ = best_menu_within(market, limit, max_branches)
  :ok(_, _, peak) = Process.resource_usage() else panic("the peak memory can't be read")
  peak
}

// Says so if the peak is too high.
pub fn fits_in(allowed: Int, market: Market, limit: Size, max_branches: Size) -> Bool {
  peak = peak_after(market, limit, max_branches)
  if peak < allowed { return true }

  search = "a budget of {max_branches} on {market.options.size} options"
  Log.line("{search} took {peak / 1_000_000} MB, and is allowed {allowed / 1_000_000}")
  false
}
