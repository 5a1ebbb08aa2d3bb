import ./fixtures { kids_rate, sample_with }

// Returns why a contract is refused once this part of it is replaced.
fn refusal(part: Str, replacement: Str, source: [u8] = sample_source) -> Text {
  _ = Contract.parse(source.replace(part, replacement)) catch e { return e.reason }
  "accepted"
}

test "the sample is read, with defaults for what it leaves out" {
  sample = Contract.sample()
  expect sample.rooms.map(room => room.beds) == [1, 2, 3, 5]
  expect sample.rooms[2].rates.get("Mid") == Rate { per_person: 71.50, single_supplement: 0 }
  expect sample.free_night_offers[0] == Offer { name: "7 for 6", stay: 7, pay: 6 }
}

test "no night can be in two seasons" {
  expect refusal("2027-05-28", "2027-05-29") == "2027-05-29 is in both Low and Mid"
  expect refusal("2027-09-25", "2027-01-01") == "2027-04-01 is in both Low and Low"
  expect refusal("2027-05-28", "2027-05-20") == "accepted"
}

test "a misspelled name or field is refused" {
  expect refusal(`["Low"]`, `["low"]`)
    == "Free child place names the season low, which isn't in the contract"
  expect refusal(`["Family"]`, `["Suite"]`)
    == "Teen names the room Suite, which isn't in the contract"
  expect refusal(`"High": `, `"Peak": `).starts_with("Single names the season Peak")
  expect refusal(`"pay": 6`, `"pay": 6, "rooms": ["Hut"]`).starts_with("7 for 6 names the room Hut")
  expect refusal(`"pay": 6`, `"pay": 6, "seasons": ["X"]`).starts_with("7 for 6 names the season X")
  expect refusal(`"Triple"`, `"Double"`) == "two rooms are called Double"
  expect refusal("max_adults", "max_adult").contains("max_adult")
  expect refusal(`"High": `, `"Mid": `).ends_with(`line 19": appears twice`)
}

test "terms that make no sense are refused" {
  expect refusal(`"max_age": 15`, `"max_age": 18`) == "Teen is for children, but 18 is an adult"
  expect refusal(`"max_age": 15`, `"max_age": 3`).contains("min_age is above max_age")
  expect refusal(`"pay": 6`, `"pay": 7`).contains("pay has to be less than stay")
  expect refusal(`"min_guests": 3`, `"min_guests": 6`).contains("min_guests is more than beds")
  expect refusal("2027-05-28", "2027-03-01").contains("last_night is before first_night")
  expect refusal(`["Low"]`, "[]").contains("can't be empty")
  expect refusal(`"percent_off": 50`, `"percent_off": 101`).contains("percent_off")
  expect refusal("71.5", each("-1", "71.505", "1000000001")).contains("per_person")
}

test "a fixed price is written like a rate" {
  source = sample_with(kids_rate)
  expect refusal("40", each("0", "49.49", "1000000000"), source) == "accepted"
  expect refusal("40", each("-1", "40.005", "1000000001"), source)
    .contains("child_discounts[6].fixed_price")
}

test "a discount with a percentage and a fixed price, or neither, is refused by name" {
  fields = each(`"fixed_price": 40, "percent_off": 0,`, "", `"fixed_price": null,`)
  expect refusal(`"fixed_price": 40,`, fields, sample_with(kids_rate))
    == "Kids rate needs either percent_off or fixed_price, but not both"
  expect refusal(`"percent_off": 50,`, "").starts_with("First child needs either")
}

test "any other mistake in such a discount is still given by its place" {
  source = sample_with(kids_rate.replace("40", `40, "percent_off": 50`))
  expect refusal(`"Kids rate", "min_age": 2`, `"Kids rate", "min_age": 12`, source)
    == `"child_discounts[6]": min_age is above max_age`
  expect refusal("40", each("-1", `40, "nth_child": 0`, `40, "rooms": []`), source)
    .starts_with(`"child_discounts[6].`)
  expect refusal("40", `40, "beds": 1`, source).starts_with(`"child_discounts[6]": line 55: `)
}
