import ./contract { Age }
import ./fixtures { party_aged, report_lines, stay_from }
import ./money { Money }
import ./quote { Quote }

fn lines_for(arrangement: Arrangement) -> List<Text> {
  var report = Report.new()
  add_breakdown(edit report, arrangement, Contract.sample())
  report_lines(report)
}

test "a breakdown shows each night's fares, and the reasons for them" {
  var party = party_aged([40, 40, 8, 70])
  party.set_wish(0, 1, :together)
  party.set_wish(0, 2, :together)
  party.set_wish(0, 3, :apart)
  quoted = Quote(Contract.sample(), party, stay_from("2027-05-27", 4))
  expect lines_for(quoted.arrangements[0]).join("\n") == """
    Single: Di
    Night           Season    Room     Di  Single supplement
    Thu 2027-05-27  Low      56.00  48.00               8.00
    Fri 2027-05-28  Low       free
    Sat 2027-05-29  Mid      78.00  66.00              12.00
    Sun 2027-05-30  Mid      78.00  66.00              12.00
    Total                   212.00
    4 for 3: 1 night free

    Triple: Ann, Bob, Cy (8)
    Night           Season    Room    Ann    Bob  Cy (8)
    Thu 2027-05-27  Low     104.00  52.00  52.00    0.00
    Fri 2027-05-28  Low     104.00  52.00  52.00    0.00
    Sat 2027-05-29  Mid     178.75  71.50  71.50   35.75
    Sun 2027-05-30  Mid     178.75  71.50  71.50   35.75
    Total                   565.50
    Cy (8): Free child place in Low season, First child in Mid season

    All rooms: 777.50 EUR
    """
}

type Companions = List<Age> where it.size <= 4
type Nights = Int where 1 <= it <= 60
type Delay = Int where 0 <= it <= 150

fn amount(cell: Str) -> Money {
  if cell == "free" {
    0
  } else {
    Money.read(cell.replace(",", "")) else panic("not an amount")
  }
}

test "the numbers shown add up, along each night and down to the price" (
  companions: Companions,
  delay: Delay,
  nights: Nights,
) {
  stay = stay_from("2027-04-01", nights).moved(delay, delay) else panic("it's still in 2027")
  for arrangement in Quote(Contract.sample(), party_aged(companions + [40]), stay).arrangements {
    var total: Money = 0, count = 0
    for line in lines_for(arrangement).filter(each => each.contains(" 2027-")) {
      cells = line.words().list()
      expect Date.parse(cells[1]) == stay.arrival.plus_days(count % nights)
      expect amount(cells[3]) == cells[4..].sum(amount)
      total += amount(cells[3])
      count += 1
    }

    expect total == arrangement.total() and count == nights * arrangement.bookings.size
  }
}
