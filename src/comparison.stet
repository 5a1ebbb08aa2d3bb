// Sets a saved quote beside what the same party and dates cost under today's contract.
import ./billing
import ./breakdown
import ./clauses
import ./contract { Contract }
import ./money { Money }
import ./party { Party }
import ./quote { Arrangement, Booking, Quote }
import ./report { Report, Tone }
import ./stay { Stretch }
import ./wording

spec fn can_keep(
  party: Party,
  arrangement: Arrangement,
  booking: Booking,
  terms: Contract,
  stretches: [Stretch],
) -> Bool {
  terms.rooms.first_where(each => each.name == booking.bill.room) is some(room)
    and billing.has_rates(room, stretches)
    and quote.is_allowed(party, booking.group, room, terms.adult_age)
    and arrangement.bookings.count(other => other.bill.room == booking.bill.room) <= room.available
}

// What the same people would pay for the same rooms, or none if the contract no longer allows that.
// Rooms are matched by name, since their order may have changed.
pub fn reprice(saved: Quote, arrangement: Arrangement, terms: Contract) -> Money? {
  // There's a price just if the dates are still in season and each room may still be let.
  claim (result is not none)
    == (saved.stay.stretches(terms.seasons) returns nights
      and every booking in arrangement.bookings {
        can_keep(saved.party, arrangement, booking, terms, nights)
      })

  stretches = saved.stay.stretches(terms.seasons) catch _ { return none }
  var total: Money = 0
  for booking in arrangement.bookings {
    room = try terms.rooms.first_where(each => each.name == booking.bill.room)
    is_allowed = billing.is_open(room, stretches)
      and quote.may_occupy(saved.party, booking.group, room, terms.adult_age)
      and arrangement.bookings.count(other => other.bill.room == room.name) <= room.available
    if not is_allowed { return none }
    total += billing.bill_for(terms, room, stretches, saved.party.members(booking.group)).total()
  }

  total
}

// A contract has nothing but its name to say which hotel it's for.
fn is_same_hotel(saved_terms: Contract, terms: Contract) -> Bool {
  saved_terms.hotel == terms.hotel
}

// How today's price stands to a saved one.
pub type Change =
  | up(Money)
  | down(Money)
  | unchanged
  | other_hotel
  | other_currency
  | newly_possible
  | no_longer_possible
  | not_possible_here

fn change(saved_terms: Contract, before: Money, terms: Contract, after: Money) -> Change {
  // A price is called up, down or unchanged just if it's for the same hotel, in the same currency.
  claim (result is :up(_) | :down(_) | :unchanged)
    == (saved_terms.hotel == terms.hotel and saved_terms.currency == terms.currency)
  claim (result is :other_hotel) == (saved_terms.hotel != terms.hotel)
  claim if result is :up(rise) { rise > 0 and after == before + rise }
  claim if result is :down(fall) { fall > 0 and after == before - fall }
  claim if result is :unchanged { after == before }

  if not is_same_hotel(saved_terms, terms) { return :other_hotel }
  if saved_terms.currency != terms.currency { return :other_currency }
  if after > before { return :up(after - before) }
  if after < before { return :down(before - after) }
  :unchanged
}

fn loss(saved_terms: Contract, terms: Contract) -> Change {
  if is_same_hotel(saved_terms, terms) { :no_longer_possible } else { :not_possible_here }
}

// Either price may be missing. With neither, there's no change to speak of.
pub fn change_between(
  saved_terms: Contract,
  before: Money?,
  terms: Contract,
  after: Money?,
) -> Change? {
  claim (result is none) == (before is none and after is none)
  claim (result is some(:up(_) | :down(_) | :unchanged))
    == (before is not none
      and after is not none
      and saved_terms.hotel == terms.hotel
      and saved_terms.currency == terms.currency)
  claim if result?.difference() is some(amount) { before is some(was) and after == was + amount }
  claim (result is some(:newly_possible))
    == (before is none and after is not none and saved_terms.hotel == terms.hotel)
  claim (result is some(:no_longer_possible))
    == (before is not none and after is none and saved_terms.hotel == terms.hotel)

  match (before, after) {
    (some(was), some(now)) => change(saved_terms, was, terms, now)
    (some(_), none) => loss(saved_terms, terms)
    (none, some(_)) => if is_same_hotel(saved_terms, terms) {
      :newly_possible
    } else {
      :other_hotel
    }
    (none, none) => none
  }
}

// The new price less the old, if the two can be compared.
pub fn Change.difference(self) -> Money? {
  claim (result is not none) == (self is :up(_) | :down(_) | :unchanged)

  match self {
    :up(rise) => rise
    :down(fall) => -fall
    :unchanged => Money(0)
    :other_hotel | :other_currency | :newly_possible | :no_longer_possible | :not_possible_here =>
      none
  }
}

pub fn Change.describe(self) -> (Text, Tone) {
  match self {
    :up(rise) => ("up {money.format(rise)}", :bad)
    :down(fall) => ("down {money.format(fall)}", :good)
    :unchanged => ("unchanged", :plain)
    :other_hotel => ("at another hotel", :plain)
    :other_currency => ("in another currency", :plain)
    :newly_possible => ("newly possible", :good)
    :no_longer_possible => ("no longer possible", :bad)
    :not_possible_here => ("not possible at this hotel", :bad)
  }
}

fn add_rooms(edit report: Report, arrangement: Arrangement, terms: Contract) {
  for booking in arrangement.bookings {
    report.add("   {wording.room(booking.bill, terms)}", :muted)
  }
}

fn add_wishes(edit report: Report, party: Party) {
  if party.wishes.is_empty() { return }
  report.add("Wishes", :heading)
  for wish in party.wishes { report.add(wording.wish(party, wish)) }
  report.add("")
}

fn add_cheapest(edit report: Report, saved: Quote, terms: Contract) {
  report.add("Cheapest arrangement", :heading)
  report.add("Saved: {money.format(saved.lowest_price())} {saved.terms.currency}")
  add_rooms(edit report, saved.arrangements[0], saved.terms)
  today = Quote(terms, saved.party, saved.stay) catch reason {
    return report.add("Now: no quote. {wording.refusal(reason, terms)}", :bad)
  }

  (text, tone) = change(saved.terms, saved.lowest_price(), terms, today.lowest_price()).describe()
  report.add("Now:   {money.format(today.lowest_price())} {terms.currency}, {text}", tone)
  add_rooms(edit report, today.arrangements[0], terms)
}

fn add_contract_changes(edit report: Report, before: Contract, after: Contract) {
  report.add("Changes to the contract", :heading)
  amendments = clauses.amendments(before, after)
  if amendments.is_empty() { report.add("None") }
  for amendment in amendments {
    match amendment {
      :removed(clause) => report.add("- {clause.words()}", :muted)
      :added(clause) => report.add("+ {clause.words()}")
    }
  }
}

fn add_repriced(edit report: Report, saved: Quote, terms: Contract) {
  report.add("The saved arrangements, with the same people in the same rooms", :heading)
  for at, arrangement in saved.arrangements {
    was = "{at + 1}. Saved {money.format(arrangement.total())}"
    if reprice(saved, arrangement, terms) is some(price) {
      (text, tone) = change(saved.terms, arrangement.total(), terms, price).describe()
      report.add("{was}, now {money.format(price)}, {text}", tone)
    } else {
      (text, tone) = loss(saved.terms, terms).describe()
      report.add("{was}, {text}", tone)
    }

    add_rooms(edit report, arrangement, saved.terms)
  }
}

pub fn compare(saved: Quote, terms: Contract) -> Report {
  var report = Report.new()
  if not is_same_hotel(saved.terms, terms) {
    report.add("This quote is for {saved.terms.hotel}. The open contract is for {terms.hotel}.")
    report.add("")
  }

  add_wishes(edit report, saved.party)
  add_cheapest(edit report, saved, terms)
  report.add("")
  add_contract_changes(edit report, saved.terms, terms)
  report.add("")
  add_repriced(edit report, saved, terms)
  report.add("")
  report.add("The cheapest arrangement's nights, as saved", :heading)
  breakdown.add_breakdown(edit report, saved.arrangements[0], saved.terms)
  report
}
