import ./contract { ChildDiscount }
import ./fares { Fare }
import ./fixtures { date, party_aged, stay_from }

fn high_night(party: Party) -> Quote { Quote(Contract.sample(), party, stay_from("2027-07-17", 1)) }

fn cheapest(quoted: Quote) -> Text {
  rooms = quoted.arrangements[0].bookings.map(booking => {
    names = booking.bill.guests.map(guest => Text(guest.name))
    "{booking.bill.room}: {names.join(" ")}"
  })

  "{rooms.join(", ")} = {quoted.lowest_price()}"
}

test "a couple and their child share the room that earns the discount" {
  quoted = high_night(party_aged([40, 40, 8]))
  expect cheapest(quoted) == "Triple: Ann Bob Cy = 247.50"
  expect quoted.arrangements.map(each => each.total()) == [247.50, 280, 294, 308, 331]
}

test "an adult in another room doesn't earn a child's discount" {
  var party = party_aged([40, 40, 8])
  party.set_wish(0, 1, :apart)
  party.set_wish(0, 2, :together)
  expect cheapest(high_night(party)) == "Single: Bob, Double: Ann Cy = 294.00"
}

test "children don't get a room of their own, even where that would be cheaper" {
  expect cheapest(high_night(party_aged([40, 17, 17, 16]))) == "Family: Ann Bob Cy Di = 448.00"
}

test "a room has a first child for each discount's own ages" {
  small = ChildDiscount {
    name: "Small",
    min_age: 2,
    max_age: 6,
    nth_child: 1,
    percent_off: 100,
    paying_adults: 2,
  }

  big = ChildDiscount { ..small, name: "Big", min_age: 7, max_age: 11, percent_off: 50 }
  terms = Contract { ..Contract.sample(), child_discounts: [small, big] }
  quoted = Quote(terms, party_aged([41, 39, 11, 6]), stay_from("2027-04-01", 7))
  expect cheapest(quoted) == "Family: Ann Bob Cy Di = 885.00"
  expect quoted.arrangements[0].bookings[0].bill.charges[0].fares[2..]
    == [Fare { price: 29.50, discount: "Big" }, Fare { price: 0, discount: "Small" }]
}

test "a free baby counts as a guest, and so cancels the single supplement" {
  week = stay_from("2027-07-17", 7)
  alone = Quote(Contract.sample(), party_aged([41]), week)
  expect alone.arrangements.map(each => (Text(each.bookings[0].bill.room), each.total()))
    == [("Single", 660), ("Double", 882)]
  with_baby = Quote(Contract.sample(), party_aged([41, 1]), week)
  expect cheapest(with_baby) == "Double: Ann Bob = 552.00"
  expect with_baby.arrangements[0].bookings[0].bill.charges[0].supplement == 0
}

test "a room that's closed for part of the stay isn't offered" {
  var terms = Contract.sample()
  _ = terms.rooms[2].rates.swap_remove("High")
  quoted = Quote(terms, party_aged([40, 40, 8]), stay_from("2027-07-09", 2))
  expect cheapest(quoted) == "Family: Ann Bob Cy = 480.00"
}

test "it says why there's no quote" {
  expect high_night(party_aged([])) fails :nobody
  expect high_night(party_aged([17, 9])) fails :no_adult
  expect high_night(party_aged([40, 9, 8, 7, 6, 5])) fails :no_rooms
  expect Quote(Contract.sample(), party_aged([40]), stay_from("2099-07-01", 1)) fails :no_season(_)

  var party = party_aged([40, 40, 40])
  party.set_wish(0, 1, :together)
  party.set_wish(1, 2, :together)
  party.set_wish(0, 2, :apart)
  expect high_night(party) fails :wishes_unmet
}

test "the longest stay at the highest prices is quoted exactly" {
  var terms = Contract { ..Contract.sample(), free_night_offers: [] }
  whole = Stay { arrival: date("0000-01-01"), departure: date("9999-12-31") }
  terms.seasons = [
    contract.Season { name: "Low", first_night: whole.arrival, last_night: whole.departure },
  ]
  terms.rooms.truncate(1)
  terms.rooms[0].available = 8
  terms.rooms[0].rates["Low"] = contract.Rate {
    per_person: 1_000_000_000,
    single_supplement: 1_000_000_000,
  }

  quoted = Quote(terms, party_aged([40; 8]), whole)
  expect quoted.lowest_price() == Money(16_000_000_000 * 3_652_424)
}
