// The search exists to beat trying every menu, so it mustn't be far slower than that, whether the
// menus come from many options or from many prices.
import random
import /bench/made_up { Shape }
import ./helpers/every_menu { keeps_up_with_the_loop }

// A market with about 50,000 menus of `limit` options, which is 2 or 3.
fn drawn_shape(edit rng: random.Rng, limit: Size) -> Shape {
  offers = if limit == 2 { 400 } else { 90 }
  options = Size(min(limit * 5.pow(rng.below(4)), offers))
  ranked = Size(rng.between(options / 2 + 1, options))
  Shape { options, prices: Size(offers / options), types: 200, ranked }
}

fn main() -> u8 {
  var rng = random.new(1)
  for _ in 0..16 {
    limit = Size(rng.between(2, 3))
    if not keeps_up_with_the_loop(drawn_shape(edit rng, limit), limit) { return 1 }
  }

  0
}
