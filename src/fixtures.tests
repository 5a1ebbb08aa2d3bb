// Helpers that the other tests share.
import time { Date }
import ./contract { Age, Contract }
import ./party { Party, Traveler }
import ./prices { Day, Inquiry, PriceList }
import ./quote { Quote }
import ./report { Report }
import ./stay { Stay }

// What the first version of the program saved for travelers of 41, 39 and 11, under the sample.
pub const saved_file: Str = embed "golden/quotes.json"

// What was saved, before quotes were priced again on reading, under a contract that leaves choices
// between equals: two discounts, two offers, an offer and none, twins, and nights at one price.
pub const saved_ties: Str = embed "golden/ties.json"

// What the first version with fixed prices saved, where they tie with percentages, with each other
// and with the room's rate, or are above that rate.
pub const saved_fixed_prices: Str = embed "golden/fixed_prices.json"

pub const kids_rate =
  `{ "name": "Kids rate", "min_age": 2, "max_age": 11, "fixed_price": 40, "paying_adults": 1 }`

// Each comes with something that its refusal has to say.
pub fn invalid_kids_rates() -> List<(Text, Text)> {
  [
    (kids_rate.replace("40", `40, "percent_off": 50`), "Kids rate"),
    (kids_rate.replace(`"fixed_price": 40,`, ""), "Kids rate"),
    (kids_rate.replace("40", "-1"), "fixed_price"),
    (kids_rate.replace("40", "40.005"), "fixed_price"),
    (kids_rate.replace("40", "1000000001"), "fixed_price"),
  ]
}

// The sample's JSON, with this as its last child discount.
pub fn sample_with(discount: Str) -> List<u8> {
  end_of_list = "\n  ],\n  \"free_night_offers\""
  contract.sample_source.replace(end_of_list, ", {discount}{end_of_list}")
}

pub fn sample_amended(part: Str, replacement: Str) -> Contract {
  Contract.parse(contract.sample_source.replace(part, replacement))
}

const names = ["Ann", "Bob", "Cy", "Di", "Ed", "Flo", "Gus", "Hal"]

// Names the travelers Ann, Bob, Cy and so on.
pub fn travelers_aged(ages: [Age]) -> List<Traveler> {
  List.filled_by(ages.size, at => Traveler { name: names[at], age: ages[at] })
}

pub fn party_aged(ages: [Age]) -> Party {
  var party = Party.new()
  for traveler in travelers_aged(ages) { party.add(traveler) }
  party
}

pub fn date(text: Str) -> Date { Date.parse(text) else panic("that isn't a date") }

pub fn stay_from(arrival: Str, nights: Int) -> Stay {
  Stay { arrival: date(arrival), departure: date(arrival).plus_days(nights) else panic("too long") }
}

// Its arrangements are a triple, the family room, a single with a double or a triple, and two
// doubles.
pub fn one_night_quote() -> Quote {
  Quote(Contract.sample(), party_aged([40, 20, 8]), stay_from("2027-07-17", 1))
}

pub fn report_lines(report: Report) -> List<Text> {
  List.filled_by(report.line_count(), at => report.line(at).text)
}

pub fn finished_list(inquiry: Inquiry) -> PriceList {
  var list = PriceList(Frozen.of(inquiry))
  while list.next_arrival() is some(arrival) { list.add(Day(list.inquiry, arrival)) }
  list
}
