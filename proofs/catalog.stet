// Why the catalog's choices stand for all the menus that matter.
part of catalog

pub proof fn prices_are_chosen(catalog: Catalog, market: Market, choice: [Size]) {
  require catalog.lists(market.options) and catalog.is_choice(choice)
  claim catalog.is_menu_of(catalog.prices_of(choice), choice)

  if choice.size > 0 {
    prices_are_chosen(catalog, market, choice[..choice.size - 1])
  }
}

pub proof fn has_its_worth(
  catalog: Catalog,
  market: Market,
  menu: SpecMap<Text, Price>,
  choice: [Size],
) {
  require catalog.lists(market.options)
    and catalog.is_choice(choice)
    and catalog.is_menu_of(menu, choice)
  claim total_of(market.customers, menu) == catalog.worth(choice, market)

  prices_are_chosen(catalog, market, choice)
  same_total(market.customers, menu, catalog.prices_of(choice))
}

// The positions of those of a menu's entries that are in the catalog.
spec fn choice_among(catalog: Catalog, entries: [MapEntry<Text, Price>]) -> [Size] {
  claim result.size <= entries.size

  last = entries.last() else return []
  earlier = choice_among(catalog, entries[..entries.size - 1])
  at = catalog.offers.find_where(offer => offer.option == last.key and offer.price == last.value)
    else return earlier
  earlier + [at]
}

proof fn choice_has_the_gainful(
  catalog: Catalog,
  market: Market,
  entries: [MapEntry<Text, Price>],
) {
  spec choice = choice_among(catalog, entries)

  require catalog.lists(market.options) and entries.all_distinct(entry => entry.key)
  require every entry in entries { is_listed(market.options, entry.key, entry.value) }

  claim catalog.is_choice(choice)
  claim every at in choice {
    any entry in entries {
      catalog.offers[at].option == entry.key and catalog.offers[at].price == entry.value
    }
  }

  claim every entry in entries {
    not is_considered(entry.value, catalog.has_losses) or any at in choice {
      catalog.offers[at].option == entry.key and catalog.offers[at].price == entry.value
    }
  }

  if entries.size > 0 {
    choice_has_the_gainful(catalog, market, entries[..entries.size - 1])
  }
}

proof fn losses_add_nothing(
  customers: [CustomerType],
  menu: SpecMap<Text, Price>,
  gainful: SpecMap<Text, Price>,
) {
  require every customer in customers { customer.count >= 0 }
  require every name: Text {
    gainful.get(name)
      == if menu.get(name) is some(price) and price.margin > 0 { some(price) } else { none }
  }

  claim total_of(customers, menu) <= total_of(customers, gainful)

  prove every customer in customers {
    margin_of(customer.ranking, menu) <= margin_of(customer.ranking, gainful)
  }
}
