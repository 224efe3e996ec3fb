// Decides how much each round of settling does. A round costs a report, so one change for each
// round would take minutes on a menu of a thousand options. Any pace ends at a settled menu, though
// not always the same one.

// Each round lowers the bar by one part in this many. It falls slowly so that the larger gains come
// first, and quickly once they're too small for their order to matter.
const slow_fall = 8
const quick_fall = 2

// A gain is that small if it's under one part in this many of the total.
const small_gain = 1_000_000

// This many knock-ons in a row are taken for a chain that's worth a chase.
const chain_rounds = 8

type KnockOns = Int where 0 <= it < chain_rounds

// After its best change, a round makes the others that gain at least the *bar*. So a round whose
// best change clears the last round's bar is a *knock-on*: the last round must have set it off.
pub type Pace { pub readonly bar: Int, knock_ons: KnockOns }

// Where a round looks for its other changes: in its report, or along a chain.
pub type Method = sweep | chase

pub fn Pace.new() -> Pace { Pace { bar: Int.max_value(), knock_ons: 0 } }

// Sets the bar for a round, given the gain of its best change and the total before that.
pub fn Pace.start_round(edit self, best_gain: Int, total: Int) -> Method {
  claim never panics

  knock_ons = if best_gain >= @bar { @knock_ons + 1 } else { 0 }

  // The bar never rises again, or each knock-on in a large market would get its own round.
  @bar = min(@bar, best_gain)
  @bar -= if @bar < total / small_gain { @bar / quick_fall } else { @bar / slow_fall }

  is_chain = knock_ons == chain_rounds
  @knock_ons = if is_chain { 0 } else { knock_ons }
  if is_chain { :chase } else { :sweep }
}
