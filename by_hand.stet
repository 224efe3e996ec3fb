// Improves an allowed choice as someone would by hand: it takes, each time, the change or swap that
// gains the most for each change that it uses. This only proposes a choice, which the search then
// checks, so nothing here can make an answer wrong, and it's free to use floats.
import ./branch { Branch }
import ./catalog { Catalog }
import ./house { House }
import ./quotas { Quota, Weight, are_in_catalog, changes_for }
import ./slack { Good, Slack, goods_of, has_good_for_each_offer, has_valid_positions }

// Valuing the moves takes a pass over the market. So each pass makes one more move for each
// `moves_per_extra` that have been made, and a large menu needs only a few hundred passes. That's
// enough for a million moves, unless they keep getting in each other's way. What's left after
// `max_passes` is up to the search and to settling, which checks each change as it makes it.
//
// The drop that gains the most now may spoil an addition that would have come later. So there's a
// second, hurried attempt, which is wary of such drops.
table Attempt | moves_per_extra: Size | max_passes: Size {
  plain       | 32                    | 400
  wary        | 1                     | 40
}

// Takes one offer off the menu, puts one on, or both.
data Move { off: Good?, on: Good?, gain: F64 }

pub fn improve_by_hand(
  root: Branch,
  catalog: Catalog,
  house: House,
  quotas: [Quota],
  start: [Size],
) -> List<Size> {
  proved require catalog.is_valid() and are_in_catalog(quotas, catalog)
  proved require root.is_root() and root.is_valid(catalog) and root.can_add(start, catalog)
  claim never panics
  claim root.can_add(result, catalog)

  goods = goods_of(catalog, quotas)

  // The quotas count changes only if they're limited, but moves are ranked by them in any case.
  changes = catalog.offers.map(offer => changes_for(offer, house))
  plain = Attempt.plain.improve(root, catalog, quotas, goods, changes, start)
  wary = Attempt.wary.improve(root, catalog, quotas, goods, changes, start)
  if root.total_with(wary) > root.total_with(plain) { wary } else { plain }
}

fn Attempt.improve(
  self,
  root: Branch,
  catalog: Catalog,
  quotas: [Quota],
  goods: [Good],
  changes: [Weight],
  start: [Size],
) -> List<Size> {
  proved require catalog.is_valid() and has_good_for_each_offer(goods, catalog, quotas.size + 1)
  proved require changes.size == catalog.offers.size
  proved require root.is_root() and root.is_valid(catalog) and root.can_add(start, catalog)
  claim never panics
  claim root.can_add(result, catalog)

  var choice = copy start, total = root.total_with(start)
  var made: Size = 0
  for _ in 0..@max_passes {
    var lineup = Lineup(choice, root.room, catalog, quotas)
    var gains = Gains(root, lineup.held, changes, catalog)
    if self is :wary { gains.charge_for_spoiling() }
    moves = lineup.moves(gains, goods, proof_only(catalog))
    count = lineup.make_first(moves, 1 + made / @moves_per_extra, proof_only(catalog))
    next = lineup.choice(catalog)
    next_total = root.total_with(next)
    if next_total > total and next.size <= root.room {
      (choice, total) = (next, next_total)
      made = min(made + count, goods.size)
    } else if count > 1 {
      // The moves got in each other's way.
      made /= 2
    } else {
      break
    }
  }

  choice
}

// What it would gain to put on or take off each offer by itself. A swap gains what its two halves
// do, plus any extra under (off, on), which comes from the types that pick the one and rank the
// other. `changes` has how many changes from today's menu it takes to put each offer on.
data Gains { alone: List<F64>, extra: Map<(Size, Size), F64>, changes: [Weight] }

spec fn Gains.is_among(self, offer_count: Int) -> Bool {
  @alone.size == @changes.size == offer_count
    and every pair, _ in @extra { pair.0 < offer_count and pair.1 < offer_count }
}

fn Gains.new(root: Branch, held: [Size?], changes: [Weight], catalog: Catalog) -> Gains {
  from changes

  proved require changes.size == catalog.offers.size
  proved require catalog.is_valid() and root.is_valid(catalog) and held.size == catalog.by_name.size
  claim never panics
  claim result.is_among(catalog.offers.size)

  var gains = Gains { alone: List.filled(catalog.offers.size, 0.0), extra: Map(), changes }
  for ranking in root.rankings {
    first = ranking.find_where(place => held[place.option] == place.offer) else ranking.size
    pick = ranking.get(first) else {
      for place in ranking { gains.alone[place.offer] += F64(place.gain) }
      continue
    }

    below = ranking[first + 1..]
    second = below.find_where(place => held[place.option] == place.offer) else below.size
    (earned, fallback) = (F64(pick.gain), F64(below.get(second)?.gain else 0))
    gains.alone[pick.offer] += fallback - earned
    for place in ranking[..first] {
      gains.alone[place.offer] += F64(place.gain) - earned
      gains.extra.get_or_insert((pick.offer, place.offer), 0.0) += earned - fallback
    }

    for place in below[..second] {
      gains.extra.get_or_insert((pick.offer, place.offer), 0.0) += F64(place.gain) - fallback
    }
  }

  gains
}

// Makes each drop bear the most that it would take from the gain of any one addition.
fn Gains.charge_for_spoiling(edit self) {
  proved require @is_among(@alone.size)
  claim never panics
  claim @is_among(old @alone.size)

  var spoiled = List.filled(@alone.size, 0.0)
  for (off, on), extra in @extra { spoiled[off] = max(spoiled[off], min(-extra, @alone[on])) }
  for offer, edit gain in @alone { gain -= spoiled[offer] }
}

fn Gains.extra_for(self, off: Good, on: Good) -> F64 { @extra.get((off.offer, on.offer)) else 0.0 }

fn Gains.swap(self, off: Good, on: Good) -> Move {
  proved require off.offer < @alone.size and on.offer < @alone.size

  Move { off, on, gain: @alone[off.offer] + @alone[on.offer] + @extra_for(off, on) }
}

// A move that uses no changes counts as using one.
fn Gains.per_change(self, move: Move) -> F64 {
  proved require if move.on is some(on) { on.offer < @changes.size }
  proved require if move.off is some(off) { off.offer < @changes.size }

  used = Int(move.on.map(on => @changes[on.offer]) else 0)
  saved = move.off.map(off => @changes[off.offer]) else 0
  move.gain / F64(max(used - saved, 1))
}

fn Move.change_load(self) -> Int { Int(@on?.change_load else 0) - (@off?.change_load else 0) }

fn Move.growth(self) -> Int { Int(@on is not none) - Int(@off is not none) }

// The offer that each option has, and how the choice has grown since its slack was worked out.
type Lineup { held: List<Size?>, slack: Slack, growth: Growth }
data Growth { size: Int = 0, changes: Int = 0, by_category: List<Int> }

spec fn Lineup.is_in(self, catalog: Catalog) -> Bool {
  catalog.is_valid()
    and @held.size == catalog.by_name.size
    and @growth.by_category.size == @slack.ranges.size
    and every held in @held {
      if held is some(offer) { offer < catalog.offers.size }
    }
}

spec fn Lineup.has_grown_at_most(self, moves: Int) -> Bool {
  -moves <= @growth.size <= moves
    and -2 * moves <= @growth.changes <= 2 * moves
    and every grown in @growth.by_category { -moves <= grown <= moves }
}

spec fn is_move(move: Move, catalog: Catalog, range_count: Int) -> Bool {
  (if move.off is some(off) { has_valid_positions(off, catalog, range_count) } else { true })
    and if move.on is some(on) { has_valid_positions(on, catalog, range_count) }
}

spec fn are_moves(moves: [Move], catalog: Catalog, range_count: Int) -> Bool {
  every move in moves { is_move(move, catalog, range_count) }
}

spec fn have_valid_positions(goods: [Good], catalog: Catalog, range_count: Int) -> Bool {
  every good in goods { has_valid_positions(good, catalog, range_count) }
}

fn Lineup.new(choice: [Size], limit: Size, catalog: Catalog, quotas: [Quota]) -> Lineup {
  proved require catalog.is_valid() and catalog.is_choice(choice) and choice.size <= limit
  claim never panics
  claim result.is_in(catalog)
    and result.has_grown_at_most(0)
    and result.slack.ranges.size == quotas.size + 1

  var held = List<Size?>.filled(catalog.option_count(), none)
  for offer in choice { held[catalog.option_of[offer]] = offer }
  slack = Slack(quotas, choice, limit - choice.size)
  Lineup { held, growth: Growth { by_category: List.filled(slack.ranges.size, 0) }, slack }
}

// The allowed moves that gain, with the most for each change first. Of the swaps that have no
// extra, it has just those that pair the best additions with the cheapest drops.
fn Lineup.moves(self, gains: Gains, goods: [Good], catalog: ProofOnly<Catalog>) -> List<Move> {
  proved require @is_in(catalog) and @has_grown_at_most(0) and gains.is_among(catalog.offers.size)
  proved require has_good_for_each_offer(goods, catalog, @slack.ranges.size)
  claim never panics
  claim are_moves(result, catalog, @slack.ranges.size)

  var moves = List<Move>()
  var drops = List<Good>(), adds = List<Good>()
  for good in goods {
    invariant have_valid_positions(drops, catalog, @slack.ranges.size)
      and have_valid_positions(adds, catalog, @slack.ranges.size)

    gain = gains.alone[good.offer]
    held = @held[good.option] else {
      adds.push(good)
      moves.push(Move { off: none, on: good, gain })
      continue
    }

    if held != good.offer {
      moves.push(gains.swap(goods[held], good))
    } else if not good.is_required {
      drops.push(good)
      moves.push(Move { off: good, on: none, gain })
    }
  }

  for (off, on), extra in gains.extra {
    invariant are_moves(moves, catalog, @slack.ranges.size)

    gain = gains.alone[off] + gains.alone[on] + extra
    if gain > 0.0 { moves.push(Move { off: goods[off], on: goods[on], gain }) }
  }

  drops.sort_by(good => -gains.alone[good.offer])
  adds.sort_by(good => -gains.alone[good.offer])
  moves.append(@likely_swaps(drops, adds, gains, catalog))

  var worthwhile = List<Move>()
  for move in moves {
    if move.gain > 0.0 and @permits(move, catalog) { worthwhile.push(move) }
  }

  worthwhile.sort_by(move => -gains.per_change(move))
  worthwhile
}

// Pairs offers across the categories that can spare or take one, and then within each category.
fn Lineup.likely_swaps(
  self,
  drops: [Good],
  adds: [Good],
  gains: Gains,
  catalog: ProofOnly<Catalog>,
) -> List<Move> {
  spec range_count = @slack.ranges.size

  proved require catalog.is_valid() and gains.is_among(catalog.offers.size)
  proved require have_valid_positions(drops, catalog, range_count)
    and have_valid_positions(adds, catalog, range_count)
  claim never panics
  claim are_moves(result, catalog, range_count)

  spare = drops.filter(good => @slack.ranges[good.category].least < 0)
  welcome = adds.filter(good => @slack.ranges[good.category].most > 0)
  var swaps = paired(spare, welcome, gains)
  adds_by_category = adds.group_by(good => good.category)
  for category, own in drops.group_by(good => good.category) {
    if adds_by_category.get(category) is some(others) { swaps.append(paired(own, others, gains)) }
  }

  swaps
}

spec fn are_swaps_of(swaps: [Move], drops: [Good], adds: [Good]) -> Bool {
  every swap in swaps {
    swap.off is some(off) and drops.has(off) and swap.on is some(on) and adds.has(on)
  }
}

// Gives each drop in turn the best addition that's left and has no negative extra with it. So a
// swap with no extra is left out only if one of these gains as much. Offers that use different
// numbers of changes are paired apart, so that the cheap swaps aren't crowded out.
fn paired(drops: [Good], adds: [Good], gains: Gains) -> List<Move> {
  proved require every good in drops + adds { good.offer < gains.alone.size }
  proved require gains.changes.size == gains.alone.size
  claim never panics
  claim are_swaps_of(result, drops, adds)

  var swaps = List<Move>()
  for saved in -1..2 {
    invariant are_swaps_of(swaps, drops, adds)

    offs = drops.filter(good => gains.changes[good.offer] == saved)
    if offs.is_empty() { continue }
    for used in -1..2 {
      var best_last = adds.filter(good => gains.changes[good.offer] == used).reversed()
      for off in offs {
        invariant are_swaps_of(swaps, drops, adds) and every on in best_last { adds.has(on) }

        at = best_last.find_last_where(on => gains.extra_for(off, on) >= 0.0) else continue
        swaps.push(gains.swap(off, best_last.remove(at)))
      }
    }
  }

  swaps
}

fn Lineup.permits(self, move: Move, catalog: ProofOnly<Catalog>) -> Bool {
  proved require @is_in(catalog)
    and @has_grown_at_most(1 << 56)
    and is_move(move, catalog, @slack.ranges.size)
  claim never panics

  if @growth.size + move.growth() > @slack.room { return false }
  if @growth.changes + move.change_load() > @slack.changes { return false }
  is_reprice = move.off?.option == move.on?.option
  stays_in_category = move.off?.category == move.on?.category
  if move.off is some(off) {
    if @held[off.option] != off.offer { return false }
    if off.is_required and not (is_reprice and move.on?.is_required == true) { return false }
    if not stays_in_category
        and @growth.by_category[off.category] <= @slack.ranges[off.category].least {
      return false
    }
  }

  if move.on is some(on) {
    if not is_reprice and @held[on.option] is not none { return false }
    if not stays_in_category
        and @growth.by_category[on.category] >= @slack.ranges[on.category].most {
      return false
    }
  }

  true
}

// Makes the first `most` moves that are still allowed in their turn, and returns how many it made.
fn Lineup.make_first(edit self, moves: [Move], most: Size, catalog: ProofOnly<Catalog>) -> Size {
  proved require @is_in(catalog)
    and @has_grown_at_most(0)
    and are_moves(moves, catalog, @slack.ranges.size)
  claim never panics
  claim @is_in(catalog) and result <= most

  var made: Size = 0
  for move in moves {
    invariant @is_in(catalog) and @has_grown_at_most(made) and made <= most

    if made == most { break }
    if not @permits(move, catalog) { continue }

    made += 1
    @growth.size += move.growth()
    @growth.changes += move.change_load()
    if move.off is some(off) {
      @held[off.option] = none
      @growth.by_category[off.category] -= 1
    }

    if move.on is some(on) {
      @held[on.option] = on.offer
      @growth.by_category[on.category] += 1
    }
  }

  made
}

fn Lineup.choice(self, catalog: Catalog) -> List<Size> {
  proved require @is_in(catalog)
  claim never panics
  claim catalog.is_choice(result)

  var choice = List<Size>()
  for offer, option in catalog.option_of {
    if @held[option] == offer { choice.push(offer) }
  }

  choice
}
