import ./contract
import ./fixtures { party_aged, report_lines, stay_from }

// Its arrangements are a triple, the family room, a single with a double or a triple, and two
// doubles.
fn saved_quote() -> Quote {
  Quote(Contract.sample(), party_aged([40, 20, 8]), stay_from("2027-07-17", 1))
}

fn amended(part: Str, replacement: Str) -> Contract {
  Contract.parse(contract.sample_source.replace(part, replacement))
}

fn prices_under(terms: Contract) -> List<Money?> {
  saved = saved_quote()
  saved.arrangements.map(arrangement => reprice(saved, arrangement, terms))
}

fn text_under(terms: Contract) -> Text { report_lines(compare(saved_quote(), terms)).join("\n") }

test "a rise in one rate shows the clause, the new price and the new cheapest" {
  text = text_under(amended("99", "120"))
  expect text.starts_with("""
    Cheapest arrangement
    Saved: 247.50 EUR
       Triple: Ann, Bob, Cy (8)
    Now:   280.00 EUR, up 32.50
       Family: Ann, Bob, Cy (8)

    Changes to the contract
    - Triple, High: 99.00 each
    + Triple, High: 120.00 each

    The saved arrangements, with the same people in the same rooms
    1. Saved 247.50, now 300.00, up 52.50
       Triple: Ann, Bob, Cy (8)
    2. Saved 280.00, now 280.00, unchanged
    """)
  expect text.contains("247.50  99.00  99.00   49.50")
}

test "a fall is shown, but not a difference between currencies" {
  expect text_under(amended("99", "90")).contains("225.00 EUR, down 22.50")
  expect text_under(amended("EUR", "GBP")).contains("247.50 GBP, in another currency")
}

test "rooms are matched by name and not by position" {
  var terms = Contract.sample()
  terms.rooms.reverse()
  expect prices_under(terms) == [247.50, 280, 294, 308, 331]
  expect prices_under(amended("Triple", "Studio")) == [none, 280, 294, none, 331]
}

test "an arrangement that breaks the new contract isn't priced" {
  expect prices_under(amended(`"available": 4`, `"available": 1`)) == [247.50, 280, 294, 308, none]
  expect prices_under(amended(`"beds": 3`, `"beds": 2`)) == [none, 280, 294, 308, 331]
  var closed = Contract.sample()
  closed.rooms[3].rates.clear()
  expect prices_under(closed) == [247.50, none, 294, 308, 331]
}

test "dates that have lost their season are explained" {
  text = text_under(amended("2027-07-10", "2027-07-20"))
  expect text.contains("Now: no quote. The contract has no season for the night of Sat 2027-07-17.")
  expect text.contains("1. Saved 247.50, no longer possible")
}
