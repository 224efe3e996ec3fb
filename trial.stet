// A menu that's being tried on a market. It remembers what each customer type picks and what the
// type would fall back on, so that a change can be valued without going through any ranking.
part proofs/trial

import ./market { Market, Preference, Price, max_total }
import ./overflow { stake_of, stakes_fit }
import ./picks { Menu }
import ./rankers {
  Mention, Ranker, are_mentions_of, are_rankers_of, gain_among, gain_is_within_stakes,
  only_rankers_move, rankers_among, rankers_by_option, ranks,
}
import ./rules {
  has_listed_prices, has_option, is_available, is_in_order, is_listed, margin_of, position_of,
  total_of,
}

pub type Change = add(Price) | reprice(Price) | drop

// The option's price afterward, or none if it's dropped.
pub fn Change.price(self) -> Price? {
  match self {
    :add(price) | :reprice(price) => price
    :drop => none
  }
}

pub spec fn changed(menu: Menu, option: Text, change: Change) -> SpecMap<Text, Price> {
  match change {
    :add(price) | :reprice(price) => SpecMap.of(menu).with_entry(option, price)
    :drop => SpecMap.of(menu).without(option)
  }
}

// A place in a ranking, and the margin there. Buying nothing is the place after the last.
data Favorite { place: Int, margin: Int }

// The fallback is what the type would pick if its pick were dropped.
data Standing { pick: Favorite, fallback: Favorite }

pub type Trial {
  pub readonly menu: Menu,
  rankers: Map<Text, List<Ranker>>,
  standings: List<Standing>,
}

spec fn is_favorite(favorite: Favorite, ranking: [Preference], menu: SpecMap<Text, Price>) -> Bool {
  0 <= favorite.place <= ranking.size
    and (every at in 0..favorite.place { not is_available(ranking[at], menu) })
    and if favorite.place < ranking.size {
      is_available(ranking[favorite.place], menu)
        and menu.get(ranking[favorite.place].option)?.margin == favorite.margin
    } else {
      favorite.margin == 0
    }
}

spec fn is_standing(standing: Standing, ranking: [Preference], menu: SpecMap<Text, Price>) -> Bool {
  is_favorite(standing.pick, ranking, menu)
    and if ranking.get(standing.pick.place) is some(picked) {
      is_favorite(standing.fallback, ranking, menu.without(picked.option))
    } else {
      standing.fallback == standing.pick
    }
}

// Nothing that it remembers is out of date.
pub spec fn Trial.is_valid(self, market: Market) -> Bool {
  has_listed_prices(SpecMap.of(@menu), market)
    and (every option: Text {
      are_rankers_of(@rankers.get(option) else [], market.customers, market.customers.size, option)
    })
    and @standings.size == market.customers.size
    and every at, standing in @standings {
      is_standing(standing, market.customers[at].ranking, SpecMap.of(@menu))
    }
}

pub fn Trial.new(market: Market, take menu: Menu) -> Trial {
  proved require has_listed_prices(SpecMap.of(menu), market)
  claim never panics
  claim result.is_valid(market) and identical(result.menu, menu)

  standings = market.customers.map(customer => standing_of(customer.ranking, menu))
  Trial { menu, rankers: rankers_by_option(market.customers), standings }
}

// The new total minus the old one, if the change were made.
pub fn Trial.gain_of(self, market: Market, option: Text, change: Change) -> Int {
  spec before = SpecMap.of(@menu)
  spec after = changed(@menu, option, change)

  proved require @is_valid(market)
  proved require if change is :add(price) | :reprice(price) {
    is_listed(market.options, option, price)
  }

  claim never panics
  claim result == total_of(market.customers, after) - total_of(market.customers, before)

  customers = market.customers
  spec positions = rankers_among(customers, customers.size, option)
  proof {
    stakes_fit(market, before)
    stakes_fit(market, after)
    gain_is_within_stakes(customers, customers.size, option, before, after)
    only_rankers_move(customers, customers.size, option, before, after)
  }

  rankers = @rankers.get(option) else return 0
  var gain = 0
  for done, ranker in rankers {
    invariant gain == gain_among(customers, positions[..done], before, after)

    prove -2 * max_total
      <= gain_among(customers, positions[..done + 1], before, after)
      <= 2 * max_total
    (customer, standing) = (customers[ranker.customer], @standings[ranker.customer])
    margin = margin_after(change, standing, ranker.mentions)
    proof margin_after_is_right(@menu, option, change, customer.ranking, standing, ranker.mentions)
    prove stake_of(customer, before) <= max_total and stake_of(customer, after) <= max_total
    gain += customer.count * margin - customer.count * standing.pick.margin
  }

  gain
}

// Returns the positions of the types whose pick or fallback has changed. It may put the menu out of
// order, since keeping it in order would take a pass for each change.
pub fn Trial.apply(edit self, market: Market, option: Text, change: Change) -> ignorable List<Int> {
  proved require @is_valid(market)
  proved require if change is :add(price) | :reprice(price) {
    is_listed(market.options, option, price)
  }

  claim never panics
  claim @is_valid(market)
  claim SpecMap.of(@menu) == changed(old @menu, option, change)
  claim @menu.size == changed(old @menu, option, change).size()
  claim every at in result { 0 <= at < market.customers.size }

  match change {
    :add(price) | :reprice(price) => @menu[option] = price
    :drop => @menu.swap_remove(option)
  }

  prove every at, standing in @standings {
    ranks(market.customers[at], option)
      or is_standing(standing, market.customers[at].ranking, SpecMap.of(@menu))
  }

  rankers = @rankers.get(option) else return []
  var moved = List<Int>()
  for done, ranker in rankers {
    invariant @standings.size == market.customers.size
    invariant every at in moved { 0 <= at < market.customers.size }
    invariant every later in done..rankers.size {
      @standings[rankers[later].customer] == (old @standings)[rankers[later].customer]
    }

    invariant every at, standing in @standings {
      is_standing(standing, market.customers[at].ranking, SpecMap.of(@menu))
        or any later in done..rankers.size { rankers[later].customer == at }
    }

    (ranking, before) = (market.customers[ranker.customer].ranking, @standings[ranker.customer])
    rest = standing_without(before, ranking, ranker.mentions, @menu, option, proof_only(old @menu))
    standing = standing_with(rest, ranking, ranker.mentions, @menu, option)
    if standing != before { moved.push(ranker.customer) }
    @standings[ranker.customer] = standing
  }

  moved
}

// The options that these types would fall back on, pick, or rank up to `reach` places above that.
pub fn Trial.near_picks_of(self, market: Market, types: [Int], reach: Size) -> Set<Text> {
  proved require @is_valid(market) and every at in types { 0 <= at < market.customers.size }
  claim never panics
  claim terminates
  claim every name in result { has_option(market.options, name) }

  var names = Set<Text>()
  for at in types {
    (ranking, standing) = (market.customers[at].ranking, @standings[at])
    for above in ranking[..standing.pick.place].last_items(reach) { names.add(above.option) }
    for favorite in [standing.fallback, standing.pick] {
      if ranking.get(favorite.place) is some(preference) { names.add(preference.option) }
    }
  }

  names
}

pub fn Trial.put_in_order(edit self, market: Market) {
  proved require @is_valid(market)
  claim never panics
  claim @is_valid(market) and is_in_order(@menu, market.options)
  claim SpecMap.of(@menu) == SpecMap.of(old @menu) and @menu.size == old @menu.size

  var ordered = Menu()
  for done, option in market.options {
    invariant every name: Text {
      ordered.get(name)
        == if position_of(name, market.options) < done { @menu.get(name) } else { none }
    }

    invariant is_in_order(ordered, market.options)

    prove position_of(option.name, market.options) == done
    if @menu.get(option.name) is some(price) { ordered[option.name] = price }
  }

  @menu = ordered
}

fn standing_of(ranking: [Preference], menu: Menu) -> Standing {
  claim never panics
  claim is_standing(result, ranking, SpecMap.of(menu))

  nothing = Favorite { place: ranking.size, margin: 0 }
  var pick = nothing
  for place, preference in ranking {
    invariant if pick == nothing {
      every at in 0..place { not is_available(ranking[at], SpecMap.of(menu)) }
    } else {
      pick.place < place and is_favorite(pick, ranking, SpecMap.of(menu)) and every at in 0..place {
        ranking[at].option == ranking[pick.place].option
          or not is_available(ranking[at], SpecMap.of(menu))
      }
    }

    if menu.get(preference.option) is some(price) and preference.accepts(price) {
      here = Favorite { place, margin: price.margin }
      if pick == nothing {
        pick = here
      } else if preference.option != ranking[pick.place].option {
        return Standing { pick, fallback: here }
      }
    }
  }

  Standing { pick, fallback: nothing }
}

// The standing once an option is dropped. `menu` is the earlier one, but for that option.
fn standing_without(
  before: Standing,
  ranking: [Preference],
  mentions: [Mention],
  menu: Menu,
  option: Text,
  earlier: ProofOnly<Menu>,
) -> Standing {
  proved require is_standing(before, ranking, SpecMap.of(earlier))
  proved require are_mentions_of(mentions, ranking, option)
  proved require every name: Text { name == option or menu.get(name) == earlier.get(name) }
  claim never panics
  claim is_standing(result, ranking, SpecMap.of(menu).without(option))

  is_picked = mentions.any(mention => mention.place == before.pick.place)
  is_fallback = mentions.any(mention => mention.place == before.fallback.place)
  if not (is_picked or is_fallback) { return before }

  pick = if is_picked { before.fallback } else { before.pick }
  picked = ranking.get(pick.place) else return Standing { pick, fallback: pick }
  Standing {
    pick,
    fallback: favorite_below(before.fallback.place, ranking, menu, option, picked.option),
  }
}

// The standing once an option has its price on the menu, if it has one, given the standing without
// it.
fn standing_with(
  rest: Standing,
  ranking: [Preference],
  mentions: [Mention],
  menu: Menu,
  option: Text,
) -> Standing {
  proved require is_standing(rest, ranking, SpecMap.of(menu).without(option))
  proved require are_mentions_of(mentions, ranking, option)
  claim never panics
  claim is_standing(result, ranking, SpecMap.of(menu))

  price = menu.get(option) else return rest
  place = first_place_for(price, mentions) else return rest

  here = Favorite { place, margin: price.margin }
  if place < rest.pick.place { return Standing { pick: here, fallback: rest.pick } }
  if place < rest.fallback.place { Standing { ..rest, fallback: here } } else { rest }
}

fn first_place_for(price: Price, mentions: [Mention]) -> Int? {
  claim never panics
  claim if result is some(place) {
    any mention in mentions { mention.place == place and mention.accepts(price) }
  }

  claim every mention in mentions {
    if mention.accepts(price) { result is some(place) and place <= mention.place }
  }

  var first: Int? = none
  for mention in mentions {
    if mention.accepts(price) { first = min(first else mention.place, mention.place) }
  }

  first
}

// The first available place below this one, leaving out two options.
fn favorite_below(
  above: Int,
  ranking: [Preference],
  menu: Menu,
  one: Text,
  other: Text,
) -> Favorite {
  spec others = SpecMap.of(menu).without(one).without(other)

  proved require 0 <= above <= ranking.size
  proved require every at in 0..min(above + 1, ranking.size) {
    not is_available(ranking[at], others)
  }

  claim never panics
  claim is_favorite(result, ranking, others)

  for place in above + 1..ranking.size {
    preference = ranking[place]
    if preference.option == one or preference.option == other { continue }
    if menu.get(preference.option) is some(price) and preference.accepts(price) {
      return Favorite { place, margin: price.margin }
    }
  }

  Favorite { place: ranking.size, margin: 0 }
}

// What one customer would bring in after a change to the option that has these mentions.
fn margin_after(change: Change, standing: Standing, mentions: [Mention]) -> Int {
  is_picked = mentions.any(mention => mention.place == standing.pick.place)
  rival = if is_picked { standing.fallback } else { standing.pick }
  (:add(price) | :reprice(price)) = change else return rival.margin
  wins = mentions.any(mention => mention.place < rival.place and mention.accepts(price))
  if wins { price.margin } else { rival.margin }
}
