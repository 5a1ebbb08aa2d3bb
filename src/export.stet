// A calendar as CSV, with a line for each arrival.
import csv
import ./calendar { Arrival, Calendar }
import ./money { Money }
import ./prices { Inquiry }
import ./wording

const price_titles: List<Text> = ["arrival", "nights", "price", "currency", "rooms", "reason"]
const context_titles: List<Text> = ["hotel", "party", "wishes"]
const heading = price_titles + context_titles

const compared_heading: List<Text> =
  price_titles + ["was", "was_currency", "change"] + context_titles + ["was_hotel"]

fn amount(price: Money?) -> Text { price?.text() else "" }

fn context(inquiry: Inquiry) -> List<Text> {
  party = inquiry.party
  [
    inquiry.terms.hotel,
    party.travelers.map(traveler => "{traveler.name} {traveler.age}").join(" + "),
    party.wishes.map(wish => wording.wish(party, wish)).join(" + "),
  ]
}

fn cells(arrival: Arrival) -> List<Text> {
  now = arrival.now
  line: List<Text> = [
    "{now.arrival}",
    "{now.inquiry.nights}",
    amount(now.answer.price()),
    now.inquiry.terms.currency,
    now.rooms,
    if now.answer is :refused(reason) { reason.words } else { "" },
  ]
  was = arrival.was else return line + context(now.inquiry.value)
  compared: List<Text> = [
    amount(was.answer.price()),
    was.inquiry.terms.currency,
    amount(arrival.change()?.difference()),
  ]
  line + compared + context(now.inquiry.value) + [was.inquiry.terms.hotel]
}

pub fn to_csv(finished: Calendar) -> Text {
  proved require finished.is_finished()

  is_comparing = finished.done.any(arrival => arrival.was is not none)
  var writer = csv.Writer.for_programs(',', :lf)
  writer.write_row(if is_comparing { compared_heading } else { heading })
  for arrival in finished.done { writer.write_row(cells(arrival)) }
  writer.take_text()
}
