// Puts the program's values into a planner's words.
import json { Json }
import time { Date }
import zone
import ./billing { Bill }
import ./contract { Age, ChildDiscount, Contract, Name, Names, Offer, Rate, RoomType, Season }
import ./money
import ./party { Party, Traveler, Wish }
import ./quote { NoQuote, Quote }

pub fn day(date: Date) -> Text { zone.format("%a %F", date.start_of_day()) }

// A child's age follows their name.
pub fn guest(traveler: Traveler, terms: Contract) -> Text {
  if traveler.age < terms.adult_age { "{traveler.name} ({traveler.age})" } else { traveler.name }
}

pub fn room(bill: Bill, terms: Contract) -> Text {
  "{bill.room}: {bill.guests.map(traveler => guest(traveler, terms)).join(", ")}"
}

pub fn wish(party: Party, wanted: Wish) -> Text {
  relation = match wanted.sharing {
    :together => "with"
    :apart => "apart from"
  }

  "{party.travelers[wanted.first].name} {relation} {party.travelers[wanted.second].name}"
}

// An arrangement's place in the quote, and how it compares with the first.
pub fn rank(quoted: Quote, at: Size) -> Text {
  if at == 0 { return "1. Cheapest" }
  extra = quoted.arrangements[at].total() - quoted.lowest_price()
  if extra == 0 { "{at + 1}. Just as cheap" } else { "{at + 1}. {money.format(extra)} more" }
}

pub const nobody = "Nobody is in the party yet. Press a on the form to add a traveler."

pub fn refusal(reason: NoQuote, terms: Contract) -> Text {
  match reason {
    :nobody => nobody
    :no_adult => "Children need an adult in their room, and nobody is {terms.adult_age} or over."
    :no_season(night) => "The contract has no season for the night of {day(night)}."
    :wishes_unmet => "The party would fit, but not with these wishes about who shares."
    :no_rooms =>
      "The rooms that are open on these dates can't take this party with an adult in each."
  }
}

// One term of a contract. Two that differ can have the same words, since a name may hold anything.
pub type Clause =
  | hotel(Name)
  | currency(Name)
  | adult_age(Age)
  | season(Season)
  | room(RoomType)  // without its rates, which each have a clause
  | rate(room: Name, season: Name, Rate?)
  | discount(ChildDiscount)
  | offer(Offer)

pub Clause is Json

pub data Section { title: Text, clauses: List<Clause> }

fn listed(names: Names) -> Text {
  names.map(name => if name.has('/') { "\"{name}\"" } else { "{name}" }).join("/")
}

fn limits(seasons: Names?, rooms: Names?) -> Text {
  var text = ""
  if seasons is some(names) { text.add(", {listed(names)} season only") }
  if rooms is some(names) { text.add(", {listed(names)} rooms only") }
  text
}

fn room_clause(room: RoomType) -> Text {
  var text = "{room.name}: {room.available} available, {room.beds.with_noun("bed", "beds")}"
  if room.min_guests > 1 { text.add(", at least {room.min_guests} guests") }
  if room.max_adults is some(most) { text.add(", at most {most.with_noun("adult", "adults")}") }
  text
}

fn rate_clause(room: Name, season: Name, open_at: Rate?) -> Text {
  rate = open_at else return "{room}, {season}: closed"
  var text = "{room}, {season}: {money.format(rate.per_person)} each"
  if rate.single_supplement > 0 {
    text.add(", single supplement {money.format(rate.single_supplement)}")
  }

  text
}

fn reduction(discount: ChildDiscount) -> Text {
  if discount.fixed_price is some(price) { return "{money.format(price)} a night" }
  "{discount.percent_off else panic("it has no fixed price")}% off"
}

fn discount_clause(discount: ChildDiscount) -> Text {
  var text = "{discount.name}: {reduction(discount)}, ages {discount.min_age}-{discount.max_age}"
  if discount.nth_child is some(nth) { text.add(", child no. {nth}") }
  text.add(", with {discount.paying_adults.with_noun("adult", "adults")}")
  text + limits(discount.seasons, discount.rooms)
}

fn offer_clause(offer: Offer) -> Text {
  var text = "{offer.name}: stay {offer.stay}, pay {offer.pay}"
  text.add(if offer.repeats { ", repeats" } else { ", once" })
  if not offer.with_child_discounts { text.add(", no child discounts") }
  text + limits(offer.seasons, offer.rooms)
}

pub fn Clause.words(self) -> Text {
  match self {
    :hotel(name) => name
    :currency(name) => "Prices are in {name}, per night"
    :adult_age(age) => "Adults are {age} or over"
    :season(season) => "{season.name}: {season.first_night} to {season.last_night}"
    :room(room) => room_clause(room)
    :rate(room, season, rate) => rate_clause(room, season, rate)
    :discount(discount) => discount_clause(discount)
    :offer(offer) => offer_clause(offer)
  }
}

// The whole contract. Each clause makes sense by itself, so that two versions can be compared.
pub fn contract_sections(terms: Contract) -> List<Section> {
  seasons = Set.of(terms.seasons.map(season => season.name)).keys()
  [
    Section {
      title: "Hotel",
      clauses: [:hotel(terms.hotel), :currency(terms.currency), :adult_age(terms.adult_age)],
    },
    Section { title: "Seasons", clauses: terms.seasons.map(season => Clause.season(season)) },
    Section {
      title: "Rooms",
      clauses: terms.rooms.map(room => Clause.room(RoomType { ..room, rates: Map() })),
    },
    Section {
      title: "Rates",
      clauses: terms.rooms.flat_map(
        room => seasons.map(season => Clause.rate(room.name, season, room.rates.get(season)))
      ),
    },
    Section {
      title: "Child discounts",
      clauses: terms.child_discounts.map(each => Clause.discount(each)),
    },
    Section {
      title: "Free nights",
      clauses: terms.free_night_offers.map(offer => Clause.offer(offer)),
    },
  ]
}
