// A short search fits in 3 GB, on a market whose types accept ten million prices. It takes minutes.
import /bench/made_up { Shape, made_up_market }
import /test/helpers/peak_memory { fits_in }

fn main() -> u8 {
  market = made_up_market(Shape { options: 1000, prices: 39, types: 50_000, ranked: 10 })
  if fits_in(3_000_000_000, market, 50, 20) { 0 } else { 1 }
}
