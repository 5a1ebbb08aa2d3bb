// An arrangement's price, room by room and night by night.
import time { Date }
import unicode
import ./billing { Bill, Charge }
import ./contract { Contract, Name }
import ./money
import ./quote { Arrangement }
import ./report { Report }
import ./wording

pub fn add_breakdown(edit report: Report, arrangement: Arrangement, terms: Contract) {
  for booking in arrangement.bookings {
    report.add(wording.room(booking.bill, terms), :heading)
    add_table(edit report, booking.bill, terms)
    add_reasons(edit report, booking.bill, terms)
    report.add("")
  }

  report.add("All rooms: {money.format(arrangement.total())} {terms.currency}", :heading)
}

// The rows of a room's table, without the dates. Each charge has one for a paid night and one for a
// free night, between the titles and the total.
fn table_rows(bill: Bill, terms: Contract) -> List<List<Text>> {
  has_supplement = bill.charges.any(charge => charge.supplement > 0)
  var titles: List<Text> = ["Season", "Room"]
  titles += bill.guests.map(guest => wording.guest(guest, terms))
  if has_supplement { titles.push("Single supplement") }

  var rows: List<List<Text>> = [titles]
  for charge in bill.charges {
    var paid: List<Text> = [charge.stretch.season, money.format(charge.per_night())]
    paid += charge.fares.map(fare => money.format(fare.price))
    if has_supplement { paid.push(money.format(charge.supplement)) }
    rows.push(paid)
    rows.push([charge.stretch.season, "free"])
  }

  rows.push(["", money.format(bill.total())])
  rows
}

// A date, and the gap after it.
const date_columns = 16

fn add_table(edit report: Report, bill: Bill, terms: Contract) {
  rows = table_rows(bill, terms)
  alignments: List<unicode.Align> =
    List.filled_by(rows[0].size, at => if at == 0 { :left } else { :right })
  aligned = unicode.format_table(rows, alignments)
  lines = aligned.lines()
  report.add_row("Night".pad_end(date_columns) + lines[0], :muted)
  for at, charge in bill.charges {
    first_night = charge.stretch.first_night
    first_free = Date.from_day_number(first_night.day_number() + charge.paid_nights())
    report.add_nights(first_night, charge.paid_nights(), lines[2 * at + 1], :plain)
    report.add_nights(first_free, charge.free_nights, lines[2 * at + 2], :good)
  }

  report.add_row("Total".pad_end(date_columns) + lines[lines.size - 1])
}

// Names the discounts and the offer behind the table's numbers.
fn add_reasons(edit report: Report, bill: Bill, terms: Contract) {
  for at, guest in bill.guests {
    var seasons_by_discount = Map<Name, List<Name>>()
    for charge in bill.charges {
      discount = charge.fares[at].discount else continue
      _ = seasons_by_discount.get_or_insert(discount, []).push_unique(charge.stretch.season)
    }

    reasons =
      seasons_by_discount.map((discount, seasons) => "{discount} in {seasons.join("/")} season")
    if guest.age < terms.adult_age {
      reason = if reasons.is_empty() { "no discount" } else { reasons.join(", ") }
      report.add("{wording.guest(guest, terms)}: {reason}", :muted)
    }
  }

  if bill.offer is some(offer) {
    free_nights = bill.charges.sum(charge => charge.free_nights)
    report.add("{offer}: {free_nights.with_noun("night", "nights")} free", :muted)
  }
}
