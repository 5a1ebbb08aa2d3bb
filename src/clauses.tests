fn wording_of(terms: Contract) -> List<Text> { clauses_of(terms).map(clause => clause.words()) }

test "each kind of clause has all of its conditions" {
  expect wording_of(Contract.sample()).has(
    each(
      "Mid: 2027-08-28 to 2027-09-24",
      "Family: 1 available, 5 beds, at least 3 guests, at most 3 adults",
      "Double, High: 92.00 each, single supplement 55.00",
      "Free child place: 100% off, ages 2-11, child no. 1, with 2 adults, Low season only",
      "Teen: 20% off, ages 12-15, with 2 adults, Family rooms only",
      "7 for 6: stay 7, pay 6, repeats",
      "4 for 3: stay 4, pay 3, once, no child discounts, Low/Mid season only",
    )
  )
}

test "a season with no rate is shown as closed" {
  var terms = Contract.sample()
  terms.seasons[0].name = "Winter"
  expect wording_of(terms).has("Single, Winter: closed")
}

test "a fixed price is shown as an amount for a night" {
  suite = ChildDiscount { name: "Suite", max_age: 5, fixed_price: 1234.5, paying_adults: 2 }
  expect discount_clause(suite) == "Suite: 1,234.50 a night, ages 0-5, with 2 adults"
}

test "in a list of rooms or seasons, only a name that has a slash is quoted" {
  expect limits(["Low/Mid", "High"], ["Single", "Double/Twin", `The "Ritz"`])
    == `, "Low/Mid"/High season only, Single/"Double/Twin"/The "Ritz" rooms only`
}
