// What the form gives one party on each arrival date, under one contract.
import time { Date }
import ./contract { Contract, Positive }
import ./form
import ./money { Money }
import ./party { Party }
import ./quote { Arrangement, NoQuote }
import ./stay { Stay }

// All that a price depends on, apart from the arrival.
pub data Inquiry { terms: Contract, party: Party, nights: Positive }

pub table Reason | words: Str {
  nobody         | "nobody"
  no_season      | "no season"
  no_adult       | "no adult"
  wishes_unmet   | "wishes unmet"
  no_rooms       | "no rooms"
}

table shortened(reason: NoQuote) -> Reason {
  :nobody       => :nobody
  :no_season(_) => :no_season
  :no_adult     => :no_adult
  :wishes_unmet => :wishes_unmet
  :no_rooms     => :no_rooms
}

pub type Answer = priced(Money) | refused(Reason)

pub fn Answer.price(self) -> Money? {
  if self is :priced(price) { price } else { none }
}

pub fn Answer.describe(self) -> Text {
  match self {
    :priced(price) => money.format(price)
    :refused(reason) => reason.words
  }
}

fn room_types(arrangement: Arrangement) -> Text {
  arrangement.bookings
    .sorted_by(booking => booking.room_type)
    .map(booking => booking.bill.room)
    .join(" + ")
}

// The form's answer, and the rooms of its first arrangement, which are blank if there's none.
fn ask_form(inquiry: Inquiry, arrival: Date) -> (Answer, Text) {
  claim if Stay.starting(arrival, inquiry.nights) is some(stay) {
    match form.Form(inquiry.terms, inquiry.party, stay).outcome {
      :quoted(quoted) => result.0 == :priced(quoted.arrangements[0].total())
      :refused(reason) => result.0 == :refused(shortened(reason))
    }
  }

  stay = Stay.starting(arrival, inquiry.nights) else return (:refused(:no_season), "")
  match form.outcome_of(inquiry.terms, inquiry.party, stay) {
    :quoted(quoted) => (:priced(quoted.lowest_price()), room_types(quoted.arrangements[0]))
    :refused(reason) => (:refused(shortened(reason)), "")
  }
}

// An answer keeps what it was asked, so one that comes late can't pass for another inquiry's.
pub type Day {
  pub readonly inquiry: Frozen<Inquiry>,
  pub readonly arrival: Date,
  pub readonly answer: Answer,
  pub readonly rooms: Text,
}
  claim (@answer, @rooms) == ask_form(@inquiry.value, @arrival)

pub fn Day.new(inquiry: Frozen<Inquiry>, arrival: Date) -> Day {
  claim result.inquiry == inquiry and result.arrival == arrival

  (answer, rooms) = ask_form(inquiry.value, arrival)
  Day { inquiry, arrival, answer, rooms }
}

// The arrivals that have been priced so far, from the contract's earliest night to its latest.
pub type PriceList { pub readonly inquiry: Frozen<Inquiry>, days: List<Day> = [] }
  // No day is left over from another inquiry, or stands in another date's place.
  claim every at, day in @days {
    day.inquiry == @inquiry
      and day.arrival.day_number() == @inquiry.terms.earliest_night().day_number() + at
  }

pub fn PriceList.new(inquiry: Frozen<Inquiry>) -> PriceList { PriceList { inquiry } }

// Returns none once it's finished.
pub fn PriceList.next_arrival(self) -> Date? {
  next = @inquiry.terms.earliest_night().day_number() + @days.size
  if next <= @inquiry.terms.latest_night().day_number() { Date.from_day_number(next) } else { none }
}

// Ignores any day but the one that it needs next.
pub fn PriceList.add(edit self, day: Day) {
  if @next_arrival() == day.arrival and day.inquiry == @inquiry { @days.push(day) }
}

// The days from `first` to `last`, up to the first that's still to be priced.
pub fn PriceList.days_between(self, first: Date, last: Date) -> List<Day> {
  claim every at, day in result {
    day.inquiry == @inquiry and day.arrival.day_number() == first.day_number() + at
  }

  claim if @next_arrival() is none {
    result.size == max(last.day_number() - first.day_number() + 1, 0)
  }

  earliest = @inquiry.terms.earliest_night().day_number()
  latest = @inquiry.terms.latest_night().day_number()
  var days = List<Day>()
  for number in first.day_number()..last.day_number() + 1 {
    invariant days.size == number - first.day_number()

    if earliest <= number <= latest {
      days.push(@days.get(number - earliest) else break)
    } else {
      // It has no season, so this doesn't start a search.
      days.push(Day(@inquiry, Date.from_day_number(number)))
    }
  }

  days
}
