// A party's prices on every arrival date, as rows and a summary.
import time { Date }
import ./change { Change }
import ./contract { Contract }
import ./money
import ./party { Party }
import ./prices { Answer, Day, Inquiry, PriceList }
import ./wording

pub const max_arrivals = 1100

// Arrivals in a row, including both ends.
pub data Span { first: Date, last: Date }

pub fn Span.arrivals(self) -> Int { @last.day_number() - @first.day_number() + 1 }

spec fn Span.has(self, day: Int) -> Bool { @first.day_number() <= day <= @last.day_number() }

spec fn Span.covers(self, terms: Contract) -> Bool {
  every season in terms.seasons {
    @has(season.first_night.day_number()) and @has(season.last_night.day_number())
  }
}

pub type NoCalendar = nobody | too_many(arrivals: Int)

pub fn NoCalendar.message(self) -> Text {
  match self {
    :nobody => wording.nobody
    :too_many(arrivals) => "There are too many arrivals for a calendar: {arrivals.with_commas()}. The most is {max_arrivals.with_commas()}."
  }
}

// The arrivals that a calendar covers. If it's comparing, there are two contracts.
pub fn span_for(party: Party, terms: Contract, saved_terms: read Contract?) -> Span {
  claim (fails NoCalendar.nobody) == party.travelers.is_empty()
  claim if fails NoCalendar.too_many(arrivals) { arrivals > 1100 }
  claim if succeeds { result.arrivals() <= 1100 and result.covers(terms) }
  claim if succeeds and saved_terms is some(saved) { result.covers(saved) }

  if party.travelers.is_empty() { fail NoCalendar.nobody }
  var span = Span { first: terms.earliest_night(), last: terms.latest_night() }
  if saved_terms is some(saved) {
    span = Span {
      first: min(span.first, saved.earliest_night()),
      last: max(span.last, saved.latest_night()),
    }
  }

  if span.arrivals() > max_arrivals { fail NoCalendar.too_many(span.arrivals()) }
  span
}

// One arrival under the open contract, and under the saved one if it's comparing.
pub data Arrival { now: Day, was: Day? }

pub fn Arrival.change(self) -> Change? {
  was = try @was
  Change(was.inquiry.terms, was.answer.price(), @now.inquiry.terms, @now.answer.price())
}

// What the page shows of an arrival. A comparison has no rooms, so they don't split its rows.
pub data Cells { now: Answer, rooms: Text = "", was: Answer? = none, change: Change? = none }

spec fn Cells.are_for(self, arrival: Arrival) -> Bool {
  @now == arrival.now.answer
    and @was == arrival.was?.answer
    and (arrival.was is not none or @rooms == arrival.now.rooms)
}

fn Arrival.cells(self) -> Cells {
  was = @was else return Cells { now: @now.answer, rooms: @now.rooms }
  Cells { now: @now.answer, was: was.answer, change: @change() }
}

pub data Row { span: Span, cells: Cells }

pub type Calendar {
  pub readonly span: Span,
  // What Now is priced for, and what Was is, if it's comparing.
  now: Frozen<Inquiry>,
  was: Frozen<Inquiry>?,
  // The arrivals that have been priced so far, from the first.
  pub readonly done: List<Arrival>,
}
  // So each arrival has a Was if the calendar is comparing, and none has if it isn't.
  claim every arrival in @done { arrival.now.inquiry == @now and arrival.was?.inquiry == @was }
  claim every at, arrival in @done {
    arrival.now.arrival.day_number() == @span.first.day_number() + at
  }
  claim every at, arrival in @done {
    if arrival.was is some(was) { was.arrival.day_number() == @span.first.day_number() + at }
  }

pub fn Calendar.new(span: Span, now: PriceList, was: read PriceList?) -> Calendar {
  claim result.span == span
  claim result.is_comparing() == (was is not none)
  claim every arrival in result.done {
    arrival.now.inquiry == now.inquiry and arrival.was?.inquiry == was?.inquiry
  }

  days = now.days_between(span.first, span.last)
  done = if was is some(saved) {
    saved_days = saved.days_between(span.first, span.last)
    both = min(days.size, saved_days.size)
    List.filled_by(both, at => Arrival { now: days[at], was: saved_days[at] })
  } else {
    days.map(day => Arrival { now: day, was: none })
  }

  Calendar { span, now: now.inquiry, was: was?.inquiry, done }
}

pub fn Calendar.is_comparing(self) -> Bool { @was is not none }

pub fn Calendar.is_finished(self) -> Bool { @done.size == @span.arrivals() }

spec fn are_rows_of(rows: [Row], arrivals: [Arrival], start: Int) -> Bool {
  (every day: Int {
    rows.count(row => row.span.has(day))
      == (if start <= day < start + arrivals.size { 1 } else { 0 })
  })
    and every row in rows {
      every at, arrival in arrivals {
        if row.span.has(start + at) { row.cells.are_for(arrival) }
      }
    }
}

pub fn Calendar.rows(self) -> List<Row> {
  // Each arrival is in exactly one row, which shows its cells, and the rows have no other dates.
  claim are_rows_of(result, @done, @span.first.day_number())
  claim every at in 1..result.size { result[at - 1].cells != result[at].cells }

  var rows = List<Row>()
  spec start = @span.first.day_number()
  for at, arrival in @done {
    invariant are_rows_of(rows, @done[..at], start)
    invariant every row in rows {
      row.span.first.day_number() <= row.span.last.day_number() < start + at
    }

    invariant if rows.size > 0 { rows[rows.size - 1].span.last.day_number() == start + at - 1 }

    (date, cells) = (arrival.now.arrival, arrival.cells())
    if rows.size > 0 and rows[rows.size - 1].cells == cells {
      rows[rows.size - 1].span.last = date
    } else {
      rows.push(Row { span: Span { first: date, last: date }, cells })
    }
  }

  rows
}

fn price_range(arrivals: [Arrival]) -> Text {
  amounts = arrivals.filter_map(arrival => arrival.now.answer.price())
  count = "{amounts.size.with_commas()} of {arrivals.size.with_commas()} arrivals priced"
  (some(lowest), some(highest)) = (amounts.min(), amounts.max()) else return count
  "{count}, from {money.format(lowest)} to {money.format(highest)}"
}

fn change_counts(arrivals: [Arrival]) -> Text {
  changes = arrivals.filter_map(arrival => arrival.change())
  counts = [
    (changes.count(change => change is :up(_)), "up"),
    (changes.count(change => change is :down(_)), "down"),
    (changes.count(change => change is :unchanged), "unchanged"),
    (changes.count(change => change is :newly_possible), "newly possible"),
    (changes.count(change => change is :no_longer_possible), "no longer possible"),
  ]
  counts.map(((count, words)) => "{count.with_commas()} {words}").join(", ")
}

// Until it's finished, this says how far it has got.
pub fn Calendar.summary(self) -> Text {
  if not @is_finished() {
    return "{@done.size.with_commas()} of {@span.arrivals().with_commas()} arrivals done"
  }

  was = @was else return price_range(@done)
  before = was.terms
  after = @now.terms
  if change.are_comparable(before, after) { return change_counts(@done) }
  "Was: {before.hotel}, in {before.currency}. Now: {after.hotel}, in {after.currency}."
}
