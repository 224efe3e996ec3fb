// Two options have a million menus between them, which a plain loop tries in about a second.
import /bench/made_up { Shape }
import ./helpers/every_menu { keeps_up_with_the_loop }

fn main() -> u8 {
  shape = Shape { options: 2, prices: 1000, types: 500, ranked: 2 }
  if keeps_up_with_the_loop(shape, 2) { 0 } else { 1 }
}
