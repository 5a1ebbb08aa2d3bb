import ./contract { Age }
import ./fixtures { date, party_aged }

fn week_for(ages: [Age], terms: Contract = Contract.sample()) -> Frozen<Inquiry> {
  Frozen.of(Inquiry { terms, party: party_aged(ages), nights: 7 })
}

test "a day has the first arrangement's price, and its rooms in the contract's order" {
  var terms = Contract.sample()
  terms.rooms.truncate(2)
  day = Day(week_for([40, 40, 40, 40, 40], terms), date("2027-07-17"))
  expect day.answer == :priced(2868) and day.rooms == "Single + Double + Double"
  terms.rooms.reverse()
  expect Day(week_for([40, 40, 40, 40, 40], terms), day.arrival).rooms == "Double + Double + Single"
}

test "with no quote, a day has the form's reason and no rooms" {
  (arrival, words) =
    each(("2027-10-25", "no adult"), ("2027-10-26", "no season"), ("9999-12-30", "no season"))
  day = Day(week_for([11]), date(arrival))
  expect day.answer.describe() == words and day.rooms == ""
}

test "a list takes only its own next day" {
  (inquiry, first, second) = (week_for([40]), date("2027-04-01"), date("2027-04-02"))
  var list = PriceList(inquiry)
  list.add(Day(inquiry, second))
  list.add(Day(week_for([40, 40]), first))
  expect list.days_between(first, second).is_empty()
  for _ in 0..2 { list.add(Day(inquiry, first)) }
  expect list.next_arrival() == second
  expect list.days_between(date("2027-03-31"), date("2027-12-31")).map(day => day.answer.describe())
    == ["no season", "288.00"]
}
