// Numbers the offers that the search considers. To the search, a menu is a *choice*: a list of
// positions in this catalog.
part proofs/catalog

import ./market { CustomerType, Market, Option, Price }
import ./picks { Menu, Offer }
import ./rules {
  has_listed_prices, is_in_order, is_listed, margin_of, position_of, same_total, total_of,
}

// The offers worth considering, in the market's order, and the position of each one's option.
pub data Catalog {
  offers: List<Offer>,
  option_of: List<Size>,
  by_name: Map<Text, List<Size>>,
  has_losses: Bool,
}

pub spec fn is_considered(price: Price, has_losses: Bool) -> Bool { has_losses or price.margin > 0 }

// Each offer has an option, and an option's offers are together.
pub spec fn Catalog.is_valid(self) -> Bool {
  @option_of.size == @offers.size
    and (every option in @option_of { option < @by_name.size })
    and every offer in 0..@offers.size {
      every earlier in 0..offer { @option_of[earlier] <= @option_of[offer] }
    }
}

// It has each of the market's prices that it considers, and no others.
pub spec fn Catalog.lists(self, options: [Option]) -> Bool {
  @is_valid()
    and @by_name.size == options.size
    and (every at, offer in @offers { is_offer_of(offer, options[@option_of[at]], @has_losses) })
    and every option in options {
      @by_name.get(option.name) is some(positions)
        and are_positions_of(positions, @offers, option.name)
        and has_offers_for(@offers, option.name, option.prices, @has_losses)
    }
}

pub spec fn is_offer_of(offer: Offer, option: Option, has_losses: Bool) -> Bool {
  offer.option == option.name
    and option.prices.has(offer.price)
    and is_considered(offer.price, has_losses)
}

pub spec fn are_positions_of(positions: [Size], offers: [Offer], name: Text) -> Bool {
  (every at in positions { at < offers.size and offers[at].option == name })
    and every at, offer in offers { offer.option != name or positions.has(at) }
}

spec fn has_offers_for(offers: [Offer], name: Text, prices: [Price], has_losses: Bool) -> Bool {
  every price in prices {
    not is_considered(price, has_losses)
      or any offer in offers { offer.option == name and offer.price == price }
  }
}

// Unless `has_losses`, this leaves out every price without a positive margin. Taking all of those
// off a menu moves their buyers to a positive margin or to nothing, and moves nobody else, so it
// never costs anything. But a house rule can force a loss, and then a smaller one may be worth
// offering to draw its buyers away.
pub fn Catalog.new(market: Market, has_losses: Bool = false) -> Catalog {
  claim never panics
  claim result.lists(market.options) and result.has_losses == has_losses

  var catalog = Catalog { offers: [], option_of: [], by_name: Map(), has_losses }
  for at, option in market.options {
    // It lists just the options that are done.
    invariant catalog.lists(market.options[..at])
    invariant every name, _ in catalog.by_name {
      market.options[..at].any(each => each.name == name)
    }

    catalog.add(option, proof_only(market.options[..at]))
  }

  catalog
}

fn Catalog.add(edit self, option: Option, earlier: ProofOnly<List<Option>>) {
  proved require @lists(earlier) and not @by_name.has(option.name)
  claim never panics
  claim @lists(earlier + [option]) and @has_losses == old @has_losses
  claim every name: Text {
    @by_name.has(name) == (name == option.name or (old @by_name).has(name))
  }

  var positions = List<Size>()
  for done, price in option.prices {
    invariant @option_of.size == @offers.size == old @offers.size + positions.size
    invariant @offers[..old @offers.size] == old @offers
      and @option_of[..old @offers.size] == old @option_of
    invariant every at in old @offers.size..@offers.size {
      is_offer_of(@offers[at], option, @has_losses) and @option_of[at] == earlier.size
    }

    invariant are_positions_of(positions, @offers, option.name)
    invariant has_offers_for(@offers, option.name, option.prices[..done], @has_losses)

    if price.margin <= 0 and not @has_losses { continue }
    positions.push(@offers.size)
    @offers.push(Offer { option: option.name, price })
    @option_of.push(@option_count())
  }

  @by_name[option.name] = positions
}

pub fn Catalog.option_count(self) -> Size { @by_name.size }

// A menu has no two offers of one option.
pub spec fn Catalog.is_choice(self, choice: [Size]) -> Bool {
  (every offer in choice { offer < @option_of.size })
    and choice.all_distinct(offer => @option_of[offer])
}

// The menu has the chosen offers, and no others.
pub spec fn Catalog.is_menu_of(self, menu: SpecMap<Text, Price>, choice: [Size]) -> Bool {
  (every at in choice {
    at < @offers.size and menu.get(@offers[at].option) == @offers[at].price
  })
    and every name: Text {
      if menu.has(name) {
        any at in choice { @offers[at].option == name }
      }
    }
}

pub spec fn Catalog.prices_of(self, choice: [Size]) -> SpecMap<Text, Price> {
  at = choice.last() else return SpecMap<Text, Price>()
  earlier = @prices_of(choice[..choice.size - 1])
  offer = @offers.get(at) else return earlier
  earlier.with_entry(offer.option, offer.price)
}

// What a choice brings in, by the rules.
pub spec fn Catalog.worth(self, choice: [Size], market: Market) -> Int {
  opaque
  total_of(market.customers, @prices_of(choice))
}

// Lists a choice's offers in the market's order.
pub fn Catalog.menu_of(self, choice: [Size], market: ProofOnly<Market>) -> Menu {
  proved require @lists(market.options) and @is_choice(choice)
  claim never panics
  claim result.size == choice.size and has_listed_prices(SpecMap.of(result), market)
  claim is_in_order(result, market.options) and @is_menu_of(SpecMap.of(result), choice)
  claim total_of(market.customers, SpecMap.of(result)) == @worth(choice, market)

  in_order = choice.sorted()
  proof permutation_distinct(in_order, choice, offer => @option_of[offer])
  prove @is_choice(in_order)
  var menu = Menu()
  for done, at in in_order {
    invariant menu.size == done and @is_menu_of(SpecMap.of(menu), in_order[..done])
    invariant every place, entry in menu.entry_list() {
      entry.key == @offers[in_order[place]].option
    }

    prove not menu.has(@offers[at].option)
    menu[@offers[at].option] = @offers[at].price
  }

  proof {
    permutation_has_same_items(in_order, choice)
    prove @is_menu_of(SpecMap.of(menu), choice)
    prove every at, offer in @offers { position_of(offer.option, market.options) == @option_of[at] }
    has_its_worth(self, market, SpecMap.of(menu), choice)
  }

  menu
}

// The positions of a menu's offers.
pub fn Catalog.choice_of(self, menu: Menu, market: ProofOnly<Market>) -> List<Size> {
  proved require @lists(market.options) and has_listed_prices(SpecMap.of(menu), market)
  proved require @has_losses or menu.is_empty()
  claim never panics
  claim @is_choice(result) and @is_menu_of(SpecMap.of(menu), result)

  var choice = List<Size>()
  for done, entry in menu.entry_list() {
    invariant choice.size == done and every place, at in choice {
      at < @offers.size
        and @offers[at].option == menu.entry_list()[place].key
        and @offers[at].price == menu.entry_list()[place].value
    }

    at = @by_name[entry.key].first_where(at => @offers[at].price == entry.value) else never
    choice.push(at)
  }

  choice
}

// So a bound on every choice is a bound on every menu.
pub proof fn some_choice_is_as_good(catalog: Catalog, market: Market, menu: Menu) {
  require catalog.lists(market.options) and has_listed_prices(SpecMap.of(menu), market)
  claim any choice: List<Size> {
    catalog.is_choice(choice)
      and choice.size <= menu.size
      and catalog.worth(choice, market) >= total_of(market.customers, SpecMap.of(menu))
      and (not catalog.has_losses or catalog.is_menu_of(SpecMap.of(menu), choice))
  }

  choice = choice_among(catalog, menu.entry_list())
  choice_has_the_gainful(catalog, market, menu.entry_list())
  prices_are_chosen(catalog, market, choice)
  if catalog.has_losses {
    has_its_worth(catalog, market, SpecMap.of(menu), choice)
  } else {
    losses_add_nothing(market.customers, SpecMap.of(menu), catalog.prices_of(choice))
  }
}
