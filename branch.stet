// A branch of the search: all the menus that have some offers, lack some, and are free in the rest.
import ./catalog { Catalog }
import ./market { CustomerType, Market }

// An offer that's still open, at its place in one customer type's ranking. `offer` is a position in
// the catalog, and `option` one in the market. The gain is what the type would bring in by picking
// it, beyond what the type brings in already. It's negative if the offer would steal.
// bound.stet explains the toll, and the drift is the direction in which it's being tuned.
pub data Place { offer: Size, option: Size, gain: Int, toll: F64 = 0.0, drift: F64 = 0.0 }

// Each ranking has just the open offers that its type prefers to all the included ones, and so
// could still pick. A type that has none is left out. `total` is for the included offers alone.
pub data Branch { included: List<Size>, total: Int, room: Size, rankings: List<List<Place>> }

// The branch that holds every menu.
pub fn Branch.root(market: Market, catalog: Catalog, limit: Size) -> Branch {
  var rankings = List<List<Place>>()
  for customer in market.customers {
    places = places_of(customer, catalog)
    if customer.count > 0 and not places.is_empty() { rankings.push(places) }
  }

  Branch { included: [], total: 0, room: limit, rankings }
}

// An offer that a type ranks twice can only be picked at its first place.
fn places_of(customer: CustomerType, catalog: Catalog) -> List<Place> {
  var places = List<Place>(), seen = Set<Size>()
  for preference in customer.ranking {
    for offer in catalog.by_name[preference.option] {
      price = catalog.offers[offer].price
      if preference.accepts(price) and seen.add(offer) {
        gain = customer.count * price.margin
        places.push(Place { offer, option: catalog.option_of[offer], gain })
      }
    }
  }

  places
}

pub fn Branch.is_decided(self) -> Bool { @room == 0 or @rankings.is_empty() }

// The menus of this branch that have an offer, which rules out its option's other prices.
pub fn Branch.including(self, offer: Size, option: Size) -> Branch {
  require @room > 0

  var total = @total, rankings = List<List<Place>>()
  for ranking in @rankings {
    at = ranking.find_where(place => place.offer == offer) else ranking.size
    taken = if at < ranking.size { ranking[at].gain } else { 0 }
    var above = ranking[..at].filter(place => place.option != option)
    for edit place in above { place.gain -= taken }
    total += taken
    if not above.is_empty() { rankings.push(above) }
  }

  Branch { included: (copy @included) + [offer], total, room: @room - 1, rankings }
}

// What a menu of this branch brings in, given the open offers that it has.
pub fn Branch.total_with(self, offers: [Size]) -> Int {
  offered = Set.of(offers)
  @total
    + @rankings.sum(ranking => ranking.first_where(place => offered.has(place.offer))?.gain else 0)
}

// Narrows this branch to the menus that have none of some offers.
pub fn Branch.exclude(edit self, is_excluded: fn(Size) -> Bool) {
  for edit ranking in @rankings { ranking.retain(place => not is_excluded(place.offer)) }
  @rankings.retain(ranking => not ranking.is_empty())
}

// A branch without its rankings, which take nearly all of its memory, and so without its tolls.
pub type Packed { included: List<Size>, is_kept: List<Bool> }

pub fn Branch.pack(self, catalog: Catalog) -> Packed {
  var is_kept = List.filled(catalog.offers.size, false)
  for offer in @included { is_kept[offer] = true }
  for ranking in @rankings {
    for place in ranking { is_kept[place.offer] = true }
  }

  Packed { included: @included, is_kept }
}

pub fn Packed.unpack(self, root: Branch, catalog: Catalog) -> Branch {
  var branch = copy root
  branch.exclude(offer => not @is_kept[offer])
  for offer in @included { branch = branch.including(offer, catalog.option_of[offer]) }
  branch
}
