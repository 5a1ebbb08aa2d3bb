// A contract as a list of clauses, which is how it's shown, and how two versions are compared.
import diff
import json { Json }
import ./contract { Age, ChildDiscount, Contract, Name, Names, Offer, Rate, RoomType, Season }
import ./money

// One term of a contract. Two that differ can have the same words, since a name may hold anything.
pub type Clause =
  | hotel(Name)
  | currency(Name)
  | adult_age(Age)
  | season(Season)
  | room(RoomType)  // without its rates, which each have a clause
  | rate(room: Name, season: Name, Rate?)
  | discount(ChildDiscount)
  | offer(Offer)

Clause is Json

pub data Section { title: Text, clauses: List<Clause> }

fn listed(names: Names) -> Text {
  names.map(name => if name.has('/') { "\"{name}\"" } else { "{name}" }).join("/")
}

fn limits(seasons: Names?, rooms: Names?) -> Text {
  var text = ""
  if seasons is some(names) { text.add(", {listed(names)} season only") }
  if rooms is some(names) { text.add(", {listed(names)} rooms only") }
  text
}

fn room_clause(room: RoomType) -> Text {
  var text = "{room.name}: {room.available} available, {room.beds.with_noun("bed", "beds")}"
  if room.min_guests > 1 { text.add(", at least {room.min_guests} guests") }
  if room.max_adults is some(most) { text.add(", at most {most.with_noun("adult", "adults")}") }
  text
}

fn rate_clause(room: Name, season: Name, open_at: Rate?) -> Text {
  rate = open_at else return "{room}, {season}: closed"
  var text = "{room}, {season}: {money.format(rate.per_person)} each"
  if rate.single_supplement > 0 {
    text.add(", single supplement {money.format(rate.single_supplement)}")
  }

  text
}

fn discount_clause(discount: ChildDiscount) -> Text {
  reduction = match discount.reduction() {
    :percent_off(percent) => "{percent}% off"
    :fixed_price(price) => "{money.format(price)} a night"
  }

  var text = "{discount.name}: {reduction}, ages {discount.min_age}-{discount.max_age}"
  if discount.nth_child is some(nth) { text.add(", child no. {nth}") }
  text.add(", with {discount.paying_adults.with_noun("adult", "adults")}")
  text + limits(discount.seasons, discount.rooms)
}

fn offer_clause(offer: Offer) -> Text {
  var text = "{offer.name}: stay {offer.stay}, pay {offer.pay}"
  text.add(if offer.repeats { ", repeats" } else { ", once" })
  if not offer.with_child_discounts { text.add(", no child discounts") }
  text + limits(offer.seasons, offer.rooms)
}

pub fn Clause.words(self) -> Text {
  match self {
    :hotel(name) => name
    :currency(name) => "Prices are in {name}, per night"
    :adult_age(age) => "Adults are {age} or over"
    :season(season) => "{season.name}: {season.first_night} to {season.last_night}"
    :room(room) => room_clause(room)
    :rate(room, season, rate) => rate_clause(room, season, rate)
    :discount(discount) => discount_clause(discount)
    :offer(offer) => offer_clause(offer)
  }
}

// The whole contract. Each clause makes sense by itself, so that two versions can be compared.
pub fn sections(terms: Contract) -> List<Section> {
  seasons = Set.of(terms.seasons.map(season => season.name)).keys()
  [
    Section {
      title: "Hotel",
      clauses: [:hotel(terms.hotel), :currency(terms.currency), :adult_age(terms.adult_age)],
    },
    Section { title: "Seasons", clauses: terms.seasons.map(season => Clause.season(season)) },
    Section {
      title: "Rooms",
      clauses: terms.rooms.map(room => Clause.room(RoomType { ..room, rates: Map() })),
    },
    Section {
      title: "Rates",
      clauses: terms.rooms.flat_map(
        room => seasons.map(season => Clause.rate(room.name, season, room.rates.get(season)))
      ),
    },
    Section {
      title: "Child discounts",
      clauses: terms.child_discounts.map(each => Clause.discount(each)),
    },
    Section {
      title: "Free nights",
      clauses: terms.free_night_offers.map(offer => Clause.offer(offer)),
    },
  ]
}

fn clauses_of(terms: Contract) -> List<Clause> {
  sections(terms).flat_map(section => section.clauses)
}

pub type Amendment = removed(Clause) | added(Clause)

// What has changed between two versions of a contract, in the order of their clauses.
pub fn amendments(before: Contract, after: Contract) -> List<Amendment> {
  (was, now) = (clauses_of(before), clauses_of(after))
  var found = List<Amendment>()

  // Their JSON differs whenever the clauses do, which their words needn't.
  for item in diff.items(was.map(each => json.encode(each)), now.map(each => json.encode(each))) {
    if item is :removed(at) { found.push(:removed(was[at])) }
    if item is :added(at) { found.push(:added(now[at])) }
  }

  found
}
