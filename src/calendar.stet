// A party's prices on every arrival date, as rows and a summary.
import time { Date }
import ./contract { Contract }
import ./money
import ./party { Party }
import ./prices { Answer, Day, PriceList }
import ./wording

pub const max_arrivals = 1100

// Arrivals in a row, including both ends.
pub data Span { first: Date, last: Date }

pub fn Span.arrivals(self) -> Int { @last.day_number() - @first.day_number() + 1 }

pub type NoCalendar = nobody | too_many(arrivals: Int)

pub fn NoCalendar.message(self) -> Text {
  match self {
    :nobody => wording.nobody
    :too_many(arrivals) => "There are too many arrivals for a calendar: {arrivals.with_commas()}. The most is {max_arrivals.with_commas()}."
  }
}

// The arrivals that a calendar covers.
pub fn span_for(party: Party, terms: Contract) -> Span {
  if party.travelers.is_empty() { fail NoCalendar.nobody }
  span = Span { first: terms.earliest_night(), last: terms.latest_night() }
  if span.arrivals() > max_arrivals { fail NoCalendar.too_many(span.arrivals()) }
  span
}

// What the page shows of an arrival.
pub data Cells { now: Answer, rooms: Text }

pub data Row { span: Span, cells: Cells }

// `days` has the arrivals that are done, from the first.
pub type Calendar { pub readonly span: Span, pub readonly days: List<Day> }

pub fn Calendar.new(span: Span, now: PriceList) -> Calendar {
  Calendar { span, days: now.days_between(span.first, span.last) }
}

pub fn Calendar.is_finished(self) -> Bool { @days.size == @span.arrivals() }

pub fn Calendar.rows(self) -> List<Row> {
  var rows = List<Row>()
  for day in @days {
    cells = Cells { now: day.answer, rooms: day.rooms }
    if rows.size > 0 and rows[rows.size - 1].cells == cells {
      rows[rows.size - 1].span.last = day.arrival
    } else {
      rows.push(Row { span: Span { first: day.arrival, last: day.arrival }, cells })
    }
  }

  rows
}

// Until it's finished, this says how far it has got.
pub fn Calendar.summary(self) -> Text {
  all = "{@span.arrivals().with_commas()} arrivals"
  if not @is_finished() { return "{@days.size.with_commas()} of {all} done" }
  amounts = @days.filter_map(day => day.answer.price())
  count = "{amounts.size.with_commas()} of {all} priced"
  (some(lowest), some(highest)) = (amounts.min(), amounts.max()) else return count
  "{count}, from {money.format(lowest)} to {money.format(highest)}"
}
