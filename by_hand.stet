// Improves an allowed choice as someone would by hand: it takes, each time, the change or swap that
// gains the most for each change that it uses. This only proposes a choice, which the search then
// checks, so nothing here can make an answer wrong, and it's free to use floats.
import ./branch { Branch }
import ./catalog { Catalog }
import ./quotas { Quota, are_in_catalog }
import ./slack { Good, Slack, goods_of }

// Valuing the moves takes a pass over the market. So once this many have been made, each pass makes
// one more for each this many, and a large menu needs only a few hundred passes.
const moves_per_extra = 32

// Takes one offer off the menu, puts one on, or both.
data Move { off: Good?, on: Good?, gain: F64 }

pub fn improve_by_hand(
  root: Branch,
  catalog: Catalog,
  quotas: [Quota],
  start: [Size],
) -> List<Size> {
  goods = goods_of(catalog, quotas)
  var choice = copy start, total = root.total_with(start)
  var made: Size = 0
  loop {
    var draft = Draft(choice, root.room, catalog, quotas)
    moves = draft.moves(Gains(root, draft.held, catalog), goods)
    count = draft.make_first(moves, 1 + made / moves_per_extra)
    next = draft.choice(catalog)
    next_total = root.total_with(next)
    if next_total > total and next.size <= root.room {
      (choice, total) = (next, next_total)
      made += count
    } else if count > 1 {
      // The moves got in each other's way.
      made /= 2
    } else {
      return choice
    }
  }
}

// What it would gain to put on or take off each offer by itself. A swap gains what its two halves
// do, plus any extra under (off, on), which comes from the types that pick the one and rank the
// other.
data Gains { alone: List<F64>, extra: Map<(Size, Size), F64> }

fn Gains.new(root: Branch, held: [Size?], catalog: Catalog) -> Gains {
  var gains = Gains { alone: List.filled(catalog.offers.size, 0.0), extra: Map() }
  for ranking in root.rankings {
    first = ranking.find_where(place => held[place.option] == place.offer) else ranking.size
    pick = ranking.get(first) else {
      for place in ranking { gains.alone[place.offer] += F64(place.gain) }
      continue
    }

    below = ranking[first + 1..]
    second = below.find_where(place => held[place.option] == place.offer) else below.size
    (earned, fallback) = (F64(pick.gain), F64(below.get(second)?.gain else 0))
    gains.alone[pick.offer] += fallback - earned
    for place in ranking[..first] {
      gains.alone[place.offer] += F64(place.gain) - earned
      gains.extra.get_or_insert((pick.offer, place.offer), 0.0) += earned - fallback
    }

    for place in below[..second] {
      gains.extra.get_or_insert((pick.offer, place.offer), 0.0) += F64(place.gain) - fallback
    }
  }

  gains
}

fn Gains.swap(self, off: Good, on: Good) -> Move {
  extra = @extra.get((off.offer, on.offer)) else 0.0
  Move { off, on, gain: @alone[off.offer] + @alone[on.offer] + extra }
}

fn Move.changes(self) -> Int { Int(@on?.changes else 0) - (@off?.changes else 0) }

fn Move.growth(self) -> Int { Int(@on is not none) - Int(@off is not none) }

// The offer that each option has, and how the choice has grown since its slack was worked out.
type Draft { held: List<Size?>, slack: Slack, growth: Growth }
data Growth { size: Int = 0, changes: Int = 0, by_category: List<Int> }

fn Draft.new(choice: [Size], limit: Size, catalog: Catalog, quotas: [Quota]) -> Draft {
  var held = List<Size?>.filled(catalog.option_count(), none)
  for offer in choice { held[catalog.option_of[offer]] = offer }
  slack = Slack(quotas, choice, limit - choice.size)
  Draft { held, growth: Growth { by_category: List.filled(slack.ranges.size, 0) }, slack }
}

// The allowed moves that gain, with the most for each change first. Of the swaps that have no
// extra, it has just those that pair the best additions with the cheapest drops.
fn Draft.moves(self, gains: Gains, goods: [Good]) -> List<Move> {
  var moves = List<Move>()
  var drops = List<Good>(), adds = List<Good>()
  for good in goods {
    match @held[good.option] {
      none => adds.push(good)
      some(offer) if offer != good.offer => moves.push(gains.swap(goods[offer], good))
      some(_) if not good.is_required => drops.push(good)
      some(_) => {}
    }
  }

  for off in drops {
    moves.push(Move { off, on: none, gain: gains.alone[off.offer] })
  }

  for on in adds {
    moves.push(Move { off: none, on, gain: gains.alone[on.offer] })
  }

  for (off, on), extra in gains.extra {
    gain = gains.alone[off] + gains.alone[on] + extra
    if gain > 0.0 { moves.push(Move { off: goods[off], on: goods[on], gain }) }
  }

  drops.sort_by(good => -gains.alone[good.offer])
  adds.sort_by(good => -gains.alone[good.offer])
  pair_up(
    drops.filter(good => @slack.ranges[good.category].least < 0),
    adds.filter(good => @slack.ranges[good.category].most > 0),
    gains,
    edit moves,
  )
  adds_by_category = adds.group_by(good => good.category)
  for category, own in drops.group_by(good => good.category) {
    if adds_by_category.get(category) is some(others) { pair_up(own, others, gains, edit moves) }
  }

  moves.retain(move => move.gain > 0.0 and @permits(move))
  moves.sort_by(move => -move.gain / F64(max(move.changes(), 1)))
  moves
}

// Offers that use different numbers of changes are paired apart, so the cheap swaps aren't crowded
// out.
fn pair_up(drops: [Good], adds: [Good], gains: Gains, edit moves: List<Move>) {
  adds_by_changes = adds.group_by(good => good.changes)
  for _, offs in drops.group_by(good => good.changes) {
    for _, ons in adds_by_changes {
      for at, off in offs {
        if ons.get(at) is some(on) { moves.push(gains.swap(off, on)) }
      }
    }
  }
}

fn Draft.permits(self, move: Move) -> Bool {
  if @growth.size + move.growth() > @slack.room { return false }
  if @growth.changes + move.changes() > @slack.changes { return false }
  is_reprice = move.off?.option == move.on?.option
  stays_in_category = move.off?.category == move.on?.category
  if move.off is some(off) {
    if @held[off.option] != off.offer { return false }
    if off.is_required and not (is_reprice and move.on?.is_required == true) { return false }
    if not stays_in_category
        and @growth.by_category[off.category] <= @slack.ranges[off.category].least {
      return false
    }
  }

  if move.on is some(on) {
    if not is_reprice and @held[on.option] is not none { return false }
    if not stays_in_category
        and @growth.by_category[on.category] >= @slack.ranges[on.category].most {
      return false
    }
  }

  true
}

// Makes the first `most` moves that are still allowed in their turn, and returns how many it made.
fn Draft.make_first(edit self, moves: [Move], most: Size) -> Size {
  var made: Size = 0
  for move in moves {
    if made == most { break }
    if not @permits(move) { continue }

    made += 1
    @growth.size += move.growth()
    @growth.changes += move.changes()
    if move.off is some(off) {
      @held[off.option] = none
      @growth.by_category[off.category] -= 1
    }

    if move.on is some(on) {
      @held[on.option] = on.offer
      @growth.by_category[on.category] += 1
    }
  }

  made
}

fn Draft.choice(self, catalog: Catalog) -> List<Size> {
  var choice = List<Size>()
  for offer, option in catalog.option_of {
    if @held[option] == offer { choice.push(offer) }
  }

  choice
}
