// Puts the program's values into a planner's words.
import time { Date }
import zone
import ./billing { Bill }
import ./contract { Contract }
import ./money
import ./party { Party, Traveler, Wish }
import ./quote { NoQuote, Quote }

pub fn day(date: Date) -> Text { zone.format("%a %F", date.start_of_day()) }

// A child's age follows their name.
pub fn guest(traveler: Traveler, terms: Contract) -> Text {
  if traveler.age < terms.adult_age { "{traveler.name} ({traveler.age})" } else { traveler.name }
}

pub fn room(bill: Bill, terms: Contract) -> Text {
  "{bill.room}: {bill.guests.map(traveler => guest(traveler, terms)).join(", ")}"
}

pub fn wish(party: Party, wanted: Wish) -> Text {
  relation = match wanted.sharing {
    :together => "with"
    :apart => "apart from"
  }

  "{party.travelers[wanted.first].name} {relation} {party.travelers[wanted.second].name}"
}

// An arrangement's place in the quote, and how it compares with the first.
pub fn rank(quoted: Quote, at: Size) -> Text {
  if at == 0 { return "1. Cheapest" }
  extra = quoted.arrangements[at].total() - quoted.lowest_price()
  if extra == 0 { "{at + 1}. Just as cheap" } else { "{at + 1}. {money.format(extra)} more" }
}

pub const nobody = "Nobody is in the party yet. Press a on the form to add a traveler."

pub fn refusal(reason: NoQuote, terms: Contract) -> Text {
  match reason {
    :nobody => nobody
    :no_adult => "Children need an adult in their room, and nobody is {terms.adult_age} or over."
    :no_season(night) => "The contract has no season for the night of {day(night)}."
    :wishes_unmet => "The party would fit, but not with these wishes about who shares."
    :no_rooms =>
      "The rooms that are open on these dates can't take this party with an adult in each."
  }
}
