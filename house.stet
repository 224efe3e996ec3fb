// What a shop asks of its menu, besides a high total.
import ./listing { Listing }
import ./market { Market, Price }
import ./rules {
  are_valid_categories, are_valid_requirements, fits, has_amount, has_no_mistake, has_option,
  is_allowed, is_valid_menu, todays_amount,
}

// An option that has to be on the menu, at this listed price, or else at whichever is best.
pub data Requirement { option: Text, amount: Int? = none }

// Whether it's met by offering its option at this price, or at none.
pub fn Requirement.accepts(self, price: Price?) -> Bool {
  price is some(offered) and (@amount is none or @amount == offered.amount)
}

// The menu has to have from `least` to `most` of these options, ends included.
pub data Category { name: Text, options: List<Text>, least: Size, most: Size }

// Each of today's offers is an option's name and its price. Adding an option to those, dropping one
// or giving one another price is one change.
pub data HouseRules {
  required: List<Requirement> = [],
  categories: List<Category> = [],
  today: List<(Text, Int)> = [],
  max_changes: Size? = none,
}

pub type Mistake =
  | unknown_option(Text)
  | not_listed(Text, Int)
  | required_twice(Text)
  | offered_twice(Text)
  | categorized_twice(Text)
  | repeated_category(Text)
  | least_above_most(Text)

Mistake is Shown {
  fn text(self) -> Text {
    match self {
      :unknown_option(option) => "the house rules name {option}, which isn't an option"
      :not_listed(option, amount) => "{option} isn't listed at the price {amount}"
      :required_twice(option) => "{option} is required twice"
      :offered_twice(option) => "{option} is on today's menu twice"
      :categorized_twice(option) => "{option} is listed twice among the categories"
      :repeated_category(category) => "two categories are named {category}"
      :least_above_most(category) => "the category {category} has a least above its most"
    }
  }
}

// A limit and house rules, with what the rules say of each option under its name. `category_of` has
// positions in `rules.categories`, and `today` has prices.
pub type House {
  pub readonly limit: Size,
  pub readonly rules: HouseRules,
  pub readonly required: Map<Text, Requirement>,
  pub readonly category_of: Map<Text, Size>,
  pub readonly today: Map<Text, Int>,
}
  claim indexes_required(@required, @rules.required)
  claim indexes_categories(@category_of, @rules.categories)
  claim every name: Text { @today.get(name) == todays_amount(@rules.today, name) }

spec fn indexes_required(index: Map<Text, Requirement>, required: [Requirement]) -> Bool {
  (every each in required { index.get(each.option) == each }) and every name: Text {
    if index.get(name) is some(each) { each.option == name and required.has(each) }
  }
}

spec fn indexes_categories(index: Map<Text, Size>, categories: [Category]) -> Bool {
  (every at, category in categories {
    every name in category.options { index.get(name) == at }
  })
    and every name: Text {
      if index.get(name) is some(at) { at < categories.size and categories[at].options.has(name) }
    }
}

pub fn House.new(market: Market, limit: Size, rules: HouseRules) -> House fails Mistake {
  claim never panics
  claim succeeds == has_no_mistake(rules, market.options)
  claim if succeeds { result.limit == limit and result.rules == rules }
  claim if rules == HouseRules {} { succeeds and identical(result, House.of_limit(limit)) }

  listing = Listing(market)
  House {
    limit,
    rules,
    required: index_required(rules.required, listing),
    category_of: index_categories(rules.categories, listing),
    today: index_today(rules.today, listing),
  }
}

// A limit, and no rules.
pub fn House.of_limit(limit: Size) -> House {
  House { limit, rules: HouseRules {}, required: Map(), category_of: Map(), today: Map() }
}

pub fn House.has_rules(self) -> Bool { @rules != HouseRules {} }

pub spec fn House.fits(self, menu: SpecMap<Text, Price>, market: Market) -> Bool {
  fits(menu, market, @limit, @rules)
}

pub spec fn House.allows(self, menu: SpecMap<Text, Price>, market: Market) -> Bool {
  is_allowed(menu, market, @limit, @rules)
}

// Whether it's a change from today's menu to offer an option at this price, or at none.
pub fn House.is_change(self, option: Text, price: Price?) -> Bool {
  price?.amount != @today.get(option)
}

fn check_listed(name: Text, amount: Int?, listing: Listing) fails Mistake {
  claim succeeds
    == (has_option(listing.options, name)
      and if amount is some(named) { has_amount(listing.options, name, named) })

  if not listing.has(name) { fail :unknown_option(name) }
  if amount is some(named) and listing.price_of(name, named) is none {
    fail :not_listed(name, named)
  }
}

fn index_required(required: [Requirement], listing: Listing) -> Map<Text, Requirement>
    fails Mistake {
  claim succeeds == are_valid_requirements(required, listing.options)
  claim if succeeds { indexes_required(result, required) }

  var index = Map<Text, Requirement>()
  for at, each in required {
    invariant are_valid_requirements(required[..at], listing.options)
    invariant indexes_required(index, required[..at])

    check_listed(each.option, each.amount, listing)
    if index.put(each.option, each) is not none { fail :required_twice(each.option) }
  }

  index
}

fn index_categories(categories: [Category], listing: Listing) -> Map<Text, Size> fails Mistake {
  claim succeeds == are_valid_categories(categories, listing.options)
  claim if succeeds { indexes_categories(result, categories) }

  var index = Map<Text, Size>(), names = Set<Text>()
  for at, category in categories {
    invariant are_valid_categories(categories[..at], listing.options)
    invariant indexes_categories(index, categories[..at])
    invariant every name: Text {
      names.has(name) == categories[..at].any(each => each.name == name)
    }

    if not names.add(category.name) { fail :repeated_category(category.name) }
    if category.least > category.most { fail :least_above_most(category.name) }
    add_members(edit index, category.options, at, listing)
  }

  index
}

fn add_members(edit index: Map<Text, Size>, members: [Text], category: Size, listing: Listing)
    fails Mistake {
  claim succeeds
    == (members.all_distinct(name => name) and every name in members {
      has_option(listing.options, name) and not (old index).has(name)
    })

  claim if succeeds {
    every name: Text {
      index.get(name) == if members.has(name) { some(category) } else { (old index).get(name) }
    }
  }

  for at, member in members {
    invariant every name: Text {
      index.get(name)
        == if members[..at].has(name) { some(category) } else { (old index).get(name) }
    }

    check_listed(member, none, listing)
    if index.put(member, category) is not none { fail :categorized_twice(member) }
  }
}

fn index_today(today: [(Text, Int)], listing: Listing) -> Map<Text, Int> fails Mistake {
  claim succeeds == is_valid_menu(listing.options, today)
  claim if succeeds {
    every name: Text { result.get(name) == todays_amount(today, name) }
  }

  var index = Map<Text, Int>()
  for at, (name, amount) in today {
    invariant is_valid_menu(listing.options, today[..at])
    invariant every other: Text { index.get(other) == todays_amount(today[..at], other) }

    check_listed(name, amount, listing)
    if index.put(name, amount) is not none { fail :offered_twice(name) }
  }

  index
}
