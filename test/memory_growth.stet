// Whatever a large market's shape, a larger budget takes less than 2.5 times the memory of a budget
// of 1.
import /bench/made_up { Shape, made_up_market }
import ./helpers/peak_memory { fits_in, peak_after }

fn grows_little(shape: Shape, limit: Size, max_branches: Size) -> Bool {
  market = made_up_market(shape)
  fits_in(peak_after(market, limit, 1) * 5 / 2, market, limit, max_branches)
}

// Each market needs over twice the memory of the one before, which would otherwise hide its peak.
fn main() -> u8 {
  passed = [
    grows_little(Shape { options: 1000, prices: 3, types: 10_000, ranked: 5 }, 50, 100),
    grows_little(Shape { options: 3000, prices: 3, types: 60_000, ranked: 2 }, 300, 20),
    grows_little(Shape { options: 400, prices: 3, types: 8000, ranked: 40 }, 20, 20),
  ]

  if passed.has(false) { 1 } else { 0 }
}
