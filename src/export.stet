// A calendar as CSV, with a line for each arrival.
import csv
import ./calendar { Arrival, Calendar }
import ./money { Money }

const heading: List<Text> = ["arrival", "nights", "price", "currency", "rooms", "reason"]
const compared_heading: List<Text> = heading + ["was", "was_currency", "change"]

fn amount(price: Money?) -> Text { price?.text() else "" }

fn cells(arrival: Arrival) -> List<Text> {
  now = arrival.now
  line: List<Text> = [
    "{now.arrival}",
    "{now.inquiry.nights}",
    amount(now.answer.price()),
    now.inquiry.terms.currency,
    now.rooms,
    if now.answer is :refused(reason) { reason.words } else { "" },
  ]
  was = arrival.was else return line
  line + [
    amount(was.answer.price()),
    was.inquiry.terms.currency,
    amount(arrival.change()?.difference()),
  ]
}

pub fn to_csv(finished: Calendar) -> Text {
  proved require finished.is_finished()

  is_comparing = finished.done.any(arrival => arrival.was is not none)
  var writer = csv.Writer.for_programs(',', :lf)
  writer.write_row(if is_comparing { compared_heading } else { heading })
  for arrival in finished.done { writer.write_row(cells(arrival)) }
  writer.take_text()
}
