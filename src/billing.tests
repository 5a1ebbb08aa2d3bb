// The prices here were worked out by hand from the sample contract.
import ./contract { Age }
import ./fixtures { kids_rate, sample_with, stay_from, travelers_aged }

const low = "2027-04-10"
const mid = "2027-06-05"
const high = "2027-07-17"

fn sample_bill(room_name: Str, ages: [Age], arrival: Str, nights: Int) -> Bill {
  terms = Contract.sample()
  room = terms.rooms.first_where(each => each.name == room_name) else panic("no such room")
  bill_for(terms, room, stay_from(arrival, nights).stretches(terms.seasons), travelers_aged(ages))
}

fn one_night(room_name: Str, ages: [Age], night: Str) -> List<Price> {
  sample_bill(room_name, ages, night, 1).charges[0].fares.map(fare => fare.price)
}

test "the single supplement follows the season, and is only for someone alone" {
  expect sample_bill("Double", [40], "2027-05-28", 2).total() == 48 + 66 + 28
  expect sample_bill("Double", [40, 40], mid, 1).total() == 132
  expect sample_bill("Double", [40, 0], mid, 1).total() == 66
}

test "a discount for two paying adults isn't earned by one, even with a teenager at full price" {
  expect one_night("Triple", [40, 18, 8], high) == [99, 99, 49.50]
  expect one_night("Triple", [40, 17, 8], high) == [99, 99, 99]
}

test "the first child is the eldest in the age range, in whatever order they're listed" {
  expect one_night("Family", [4, 40, 14, 9, 40], high) == [78.40, 112, 89.60, 56, 112]
}

test "triplets are a first, a second and a third child" {
  expect one_night("Family", [40, 40, 6, 6, 6], high) == [112, 112, 56, 78.40, 112]
}

test "an age range includes both of its ends" {
  prices = [1, 2, 11, 12, 15, 16].map(age => one_night("Family", [40, 40, age], high)[2])
  expect prices == [0, 56, 56, 89.60, 89.60, 112]
}

test "a child gets only their largest discount, of those for that season and room" {
  expect one_night("Triple", [40, 40, 8], low) == [52, 52, 0]
  expect one_night("Triple", [40, 40, 8], mid) == [71.50, 71.50, 35.75]
  expect one_night("Triple", [40, 40, 14], mid) == [71.50, 71.50, 71.50]
}

test "half a cent is rounded up" { expect one_night("Triple", [40, 8], mid) == [71.50, 60.78] }

test "the seventh night is free, and so is the fourteenth" {
  totals = [6, 7, 13, 14].map(nights => sample_bill("Double", [40, 40], high, nights).total())
  expect totals == [6 * 184, 6 * 184, 12 * 184, 12 * 184]
  expect sample_bill("Double", [40, 40], high, 6).offer is none
}

test "a free night has no supplement either" {
  expect sample_bill("Double", [40], high, 7).total() == 6 * (92 + 55)
}

test "the free night is in the cheaper season, whichever comes first" {
  expect sample_bill("Double", [40, 40], "2027-07-09", 7).total() == 6 * 184
  expect sample_bill("Double", [40, 40], "2027-08-22", 7).total() == 6 * 184
}

test "free nights that don't fit in the cheapest season go to the next" {
  bill = sample_bill("Double", [40, 40], "2027-07-09", 14)
  expect bill.charges.map(charge => charge.free_nights) == [1, 1]
}

test "nights outside an offer's seasons don't count toward it" {
  expect sample_bill("Double", [40, 40], "2027-07-06", 4).offer == "4 for 3"
  expect sample_bill("Double", [40, 40], "2027-07-07", 4).offer is none
}

test "offers don't stack, and one that doesn't repeat is given once" {
  expect sample_bill("Double", [40, 40], low, 12).total() == 11 * 96
}

test "a room gives up its child discounts for an offer only if that's cheaper" {
  expect sample_bill("Triple", [40, 40, 8], mid, 4).total() == 643.50  // 3 nights at 3 × 71.50
  expect sample_bill("Triple", [40, 40, 8], low, 4).total() == 416     // 4 nights at 2 × 52
}

// What a child pays beside one adult in a Double, at 92.00 each, with Kids rate at this price.
fn fare_at_kids_rate(price: Str) -> Fare {
  terms = Contract.parse(sample_with(kids_rate.replace("40", price)))
  stretches = stay_from(high, 1).stretches(terms.seasons)
  bill_for(terms, terms.rooms[1], stretches, travelers_aged([40, 8])).charges[0].fares[1]
}

test "a fixed price is given unless it would make the room dearer" {
  expect fare_at_kids_rate("91.99") == Fare { price: 91.99, discount: "Kids rate" }
  expect fare_at_kids_rate("92") == Fare { price: 92, discount: "Kids rate" }
  expect fare_at_kids_rate(each("92.01", "1000000000")) == Fare { price: 92 }
}
