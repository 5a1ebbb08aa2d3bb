// A hotel's contract: its seasons, rooms, child discounts and free-night offers.
import json { Json }
import time { Date }
import ./json_errors
import ./money { Price }

pub type Name = Text where not it.is_blank(), "can't be blank"
pub type Age = Int where 0 <= it <= 130
pub type Percent = Int where 0 <= it <= 100
pub type Positive = Int where it >= 1

// The seasons or rooms that a discount or an offer is limited to.
pub type Names = List<Name> where it.size > 0, "can't be empty: leave it out to mean all of them"

// A season that comes round twice is listed twice under one name.
pub data Season { name: Name, first_night: Date, last_night: Date }
  where first_night <= last_night, "last_night is before first_night"

pub data Rate { per_person: Price, single_supplement: Price = 0 }

pub data RoomType {
  name: Name,
  available: Size,
  beds: Positive,
  min_guests: Positive = 1,
  max_adults: Positive? = none,
  // By the season's name. The room is closed in a season that has no rate.
  rates: Map<Text, Rate>,
} where min_guests <= beds, "min_guests is more than beds"

pub data ChildDiscount {
  name: Name,
  min_age: Age = 0,
  max_age: Age,
  // Limits it to one of the room's children in this age range, counting from the eldest.
  nth_child: Positive? = none,
  percent_off: Percent? = none,
  // What the child pays for a night, in place of the room's per-person rate.
  fixed_price: Price? = none,
  // How many adults have to be in the child's own room.
  paying_adults: Positive,
  seasons: Names? = none,
  rooms: Names? = none,
}
  where min_age <= max_age, "min_age is above max_age",
    (percent_off is none) != (fixed_price is none),
    "needs either percent_off or fixed_price, but not both"

// What a discount does to a child's fare.
pub type Reduction = percent_off(Percent) | fixed_price(Price)

// A discount keeps the two optional fields that files have. Use this in place of reading them.
pub fn ChildDiscount.reduction(self) -> Reduction {
  claim never panics

  if @fixed_price is some(price) { return :fixed_price(price) }
  :percent_off(@percent_off else panic("it has one or the other"))
}

pub data Offer {
  name: Name,
  stay: Positive,
  pay: Positive,
  repeats: Bool = true,
  with_child_discounts: Bool = true,
  seasons: Names? = none,
  rooms: Names? = none,
} where pay < stay, "pay has to be less than stay"

pub data Contract {
  hotel: Name,
  currency: Name,
  adult_age: Age,
  seasons: List<Season>,
  rooms: List<RoomType>,
  child_discounts: List<ChildDiscount> = [],
  free_night_offers: List<Offer> = [],
} where seasons.size > 0, "a contract needs a season"

pub Contract is Json

// The seasons may be listed in any order.
pub fn Contract.earliest_night(self) -> Date {
  claim any season in @seasons { season.first_night == result }
  claim every season in @seasons { result.day_number() <= season.first_night.day_number() }

  (@seasons.min_by(season => season.first_night.day_number())
    else panic("there's a season")).first_night
}

pub fn Contract.latest_night(self) -> Date {
  claim any season in @seasons { season.last_night == result }
  claim every season in @seasons { season.last_night.day_number() <= result.day_number() }

  (@seasons.max_by(season => season.last_night.day_number())
    else panic("there's a season")).last_night
}

pub data InvalidContract { reason: Text }

// No night is in two seasons.
pub spec fn are_apart(seasons: [Season]) -> Bool {
  every later in 0..seasons.size {
    every at in 0..later {
      seasons[at].last_night < seasons[later].first_night
        or seasons[later].last_night < seasons[at].first_night
    }
  }
}

// Refuses an unknown field or name, since a misspelled rule would otherwise just change the prices.
pub fn Contract.parse(source: [u8]) -> Contract {
  claim if succeeds { are_apart(result.seasons) }

  // No adult can get a child's discount, so each adult who earns one for a child pays in full.
  claim if succeeds {
    every discount in result.child_discounts { discount.max_age < result.adult_age }
  }

  parsed = json.decode_strict<Contract>(source) catch e {
    fail InvalidContract { reason: blame_discount(source, e) else "{e}" }
  }

  parsed.check_seasons()
  parsed.check_names()
  if parsed.child_discounts.first_where(rule => rule.max_age >= parsed.adult_age) is some(rule) {
    fail InvalidContract { reason: "{rule.name} is for children, but {rule.max_age} is an adult" }
  }

  parsed
}

// What can still be read of a discount that breaks one of its two rules.
data RefusedDiscount { name: Text, min_age: Age = 0, max_age: Age }

RefusedDiscount is Json

// The reader refuses a discount with both a percentage and a fixed price, or neither, by its place
// in the list. This gives its name instead, and is none for any other error.
fn blame_discount(source: [u8], error: json.Error) -> Text? {
  culprit = try json_errors.culprit_in(
    source,
    error,
    "child_discounts",
    item => item.decode<RefusedDiscount>() catch _ { none },
  )
  discount = culprit.identity

  // The reader tests the ages first, so if they're in order, it's the other rule that's broken.
  breaks_a_rule = culprit.field is none and error.has_own_message()
  if breaks_a_rule and discount.min_age <= discount.max_age {
    "{discount.name} {error.reason}"
  } else {
    none
  }
}

fn Contract.check_seasons(self) {
  claim if succeeds { are_apart(@seasons) }

  in_order = @seasons.sorted_by(season => season.first_night)
  for at in 1..in_order.size {
    earlier = in_order[at - 1]
    later = in_order[at]
    if later.first_night <= earlier.last_night {
      fail InvalidContract {
        reason: "{later.first_night} is in both {earlier.name} and {later.name}",
      }
    }
  }
}

fn Contract.check_names(self) {
  seasons = @seasons.map(season => season.name)
  rooms = @rooms.map(room => room.name)
  if rooms.first_where(name => rooms.count(other => other == name) > 1) is some(name) {
    fail InvalidContract { reason: "two rooms are called {name}" }
  }

  for room in @rooms {
    for season, _ in room.rates { check_known(room.name, "season", season, seasons) }
  }

  for discount in @child_discounts {
    for season in discount.seasons else [] { check_known(discount.name, "season", season, seasons) }
    for room in discount.rooms else [] { check_known(discount.name, "room", room, rooms) }
  }

  for offer in @free_night_offers {
    for season in offer.seasons else [] { check_known(offer.name, "season", season, seasons) }
    for room in offer.rooms else [] { check_known(offer.name, "room", room, rooms) }
  }
}

fn check_known(user: Str, kind: Str, name: Str, known: [Name]) {
  if not known.any(each => each == name) {
    fail InvalidContract { reason: "{user} names the {kind} {name}, which isn't in the contract" }
  }
}

pub const sample_source: [u8] = embed "../contracts/miramar.json"

pub fn Contract.sample() -> Contract {
  Contract.parse(sample_source) catch e { panic("the sample contract is invalid: {e.reason}") }
}
