import ./fixtures { one_night_quote, sample_amended }

fn prices_under(terms: Contract) -> List<Money?> {
  saved = one_night_quote()
  saved.arrangements.map(arrangement => reprice(saved, arrangement, terms))
}

test "rooms are matched by name and not by position" {
  var terms = Contract.sample()
  terms.rooms.reverse()
  expect prices_under(terms) == [247.50, 280, 294, 308, 331]
  expect prices_under(sample_amended("Triple", "Studio")) == [none, 280, 294, none, 331]
}

test "an arrangement that breaks the new contract isn't priced" {
  expect prices_under(sample_amended(`"available": 4`, `"available": 1`))
    == [247.50, 280, 294, 308, none]
  expect prices_under(sample_amended(`"beds": 3`, `"beds": 2`)) == [none, 280, 294, 308, 331]
  var closed = Contract.sample()
  closed.rooms[3].rates.clear()
  expect prices_under(closed) == [247.50, none, 294, 308, 331]
}
