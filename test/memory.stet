// A short search fits in 0.4 GB, on a market whose types accept a million prices.
import /bench/made_up { Shape, made_up_market }
import ./helpers/peak_memory { fits_in }

fn main() -> u8 {
  market = made_up_market(Shape { options: 1000, prices: 39, types: 5000, ranked: 10 })
  if fits_in(400_000_000, market, 50, 10) { 0 } else { 1 }
}
