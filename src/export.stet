// A calendar as CSV, with a line for each arrival.
import csv
import ./calendar { Arrival, Calendar }
import ./money { Money }
import ./wording

// The file's columns in their order. Each one's name is its heading.
table Column   | is_only_for_comparing: Bool {
  arrival      | false
  nights       | false
  price        | false
  currency     | false
  rooms        | false
  reason       | false
  was          | true
  was_currency | true
  change       | true
  hotel        | false
  party        | false
  wishes       | false
  was_hotel    | true
}

fn amount(price: Money?) -> Text { price?.text() else "" }

fn cell(arrival: Arrival, column: Column) -> Text {
  now = arrival.now
  party = now.inquiry.party
  match column {
    :arrival => "{now.arrival}"
    :nights => "{now.inquiry.nights}"
    :price => amount(now.answer.price())
    :currency => now.inquiry.terms.currency
    :rooms => now.rooms
    :reason => if now.answer is :refused(reason) { reason.words } else { "" }
    :was => amount(arrival.was?.answer.price())
    :was_currency => arrival.was?.inquiry.terms.currency else ""
    :change => amount(arrival.change()?.difference())
    :hotel => now.inquiry.terms.hotel
    :party => party.travelers.map(traveler => "{traveler.name} {traveler.age}").join(" + ")
    :wishes => party.wishes.map(wish => wording.wish(party, wish)).join(" + ")
    :was_hotel => arrival.was?.inquiry.terms.hotel else ""
  }
}

pub fn to_csv(finished: Calendar) -> Text {
  proved require finished.is_finished()

  columns = Column.all.filter(column => finished.is_comparing() or not column.is_only_for_comparing)
  var writer = csv.Writer.for_programs(',', :lf)
  writer.write_row(columns.map(column => Text(column.name)))
  for arrival in finished.done {
    writer.write_row(columns.map(column => cell(arrival, column)))
  }

  writer.take_text()
}
