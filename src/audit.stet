// Checks that the parts of a quote agree, since one that's read from a file may have been edited.
// It doesn't price the quote again: who gets a discount and which nights are free are taken as
// saved, so that a later change to those rules can't make a saved quote unreadable.
import ./billing { Bill, Charge }
import ./contract { Contract, RoomType }
import ./fares { Fare }
import ./money { Price }
import ./party { Party, Traveler, includes, max_travelers }
import ./quote { Arrangement, Booking, Quote }
import ./stay { Stay, Stretch }

pub table Flaw | message: Str {
  beds         | "doesn't give each traveler one bed"
  rooms        | "has a room that doesn't fit its party and contract"
  nights       | "has a bill that doesn't match its dates"
  fares        | "has a bill without one fare for each guest"
  prices       | "has a price or a free night that isn't in its contract"
  order        | "doesn't have its cheapest arrangement first"
}

fn gives_each_a_bed(party: Party, arrangement: Arrangement) -> Bool {
  claim result == every position in 0..max_travelers {
    arrangement.bookings.count(booking => includes(booking.group, position))
      == (if position < party.travelers.size { 1 } else { 0 })
  }

  for position in 0..max_travelers {
    beds = arrangement.bookings.count(booking => includes(booking.group, position))
    if beds != (if position < party.travelers.size { 1 } else { 0 }) { return false }
  }

  true
}

fn is_contract_fare(fare: Fare, full_price: Price, terms: Contract) -> Bool {
  name = fare.discount else return fare.price == full_price
  terms.child_discounts.any(
    each => each.name == name and fare.price == fares.discounted(full_price, each.percent_off)
  )
}

fn has_contract_rates(charge: Charge, room: RoomType, terms: Contract) -> Bool {
  claim every guests: List<Traveler> {
    every with_discounts: Bool {
      if charge.is_due(terms, room, guests, with_discounts) { result }
    }
  }

  rate = room.rates.get(charge.stretch.season) else return false
  charge.supplement == (if charge.fares.size == 1 { rate.single_supplement } else { 0 })
    and charge.fares.all(fare => is_contract_fare(fare, rate.per_person, terms))
}

fn has_contract_prices(bill: Bill, room: RoomType, terms: Contract) -> Bool {
  claim every stretches: List<Stretch> {
    if bill.is_by_contract(terms, room, stretches, bill.guests) { result }
  }

  if not bill.charges.all(charge => has_contract_rates(charge, room, terms)) { return false }
  name = bill.offer else return bill.charges.all(charge => charge.free_nights == 0)
  terms.free_night_offers.any(offer => offer.name == name and bill.has_free_nights_of(offer))
}

// Each guest has the discount that they earn, the right nights are free, and no other offer would
// make the room cheaper.
spec fn has_due_bill(saved: Quote, stretches: [Stretch], booking: Booking) -> Bool {
  guests = saved.party.members(booking.group)
  saved.terms.rooms.get(booking.room_type) is some(room)
    and booking.bill.is_by_contract(saved.terms, room, stretches, guests)
    and billing.no_bill_is_under(booking.bill.cents(), saved.terms, room, stretches, guests)
}

fn flaw_in_booking(
  saved: Quote,
  stretches: [Stretch],
  arrangement: Arrangement,
  booking: Booking,
) -> Flaw? {
  claim if quote.is_valid(saved.terms, saved.party, stretches, arrangement.bookings)
      and arrangement.bookings.has(booking) {
    result is none
  }

  room = saved.terms.rooms.get(booking.room_type) else return :rooms
  bill = booking.bill
  is_their_room = bill.room == room.name
    and bill.guests == saved.party.members(booking.group)
    and quote.may_occupy(saved.party, booking.group, room, saved.terms.adult_age)
    and arrangement.bookings.count(other => other.room_type == booking.room_type) <= room.available
  if not is_their_room { return :rooms }
  if bill.charges.map(charge => charge.stretch) != stretches { return :nights }
  if bill.charges.any(charge => charge.fares.size != bill.guests.size) { return :fares }
  if not has_contract_prices(bill, room, saved.terms) { return :prices }
  none
}

pub fn flaw_in(saved: Quote) -> Flaw? {
  claim if saved.stay.stretches(saved.terms.seasons) returns nights
      and quote.is_cheapest_first(saved.arrangements)
      and every each in saved.arrangements {
        quote.is_valid(saved.terms, saved.party, nights, each.bookings)
      } {
    result is none
  }

  // Every bill in a quote that passes is the one that its own copy of the contract gives.
  claim if result is none {
    saved.stay.stretches(saved.terms.seasons) returns nights and every each in saved.arrangements {
      quote.is_billed(saved.terms, saved.party, nights, each.bookings)
        and every booking in each.bookings { has_due_bill(saved, nights, booking) }
    }
  }

  // What the pages rely on when they show a quote.
  claim if result is none {
    every each in saved.arrangements {
      every booking in each.bookings {
        booking.bill.guests == saved.party.members(booking.group)
          and every charge in booking.bill.charges { charge.fares.size == booking.bill.guests.size }
      }
    }
  }

  stretches = saved.stay.stretches(saved.terms.seasons) catch _ { return :nights }
  for arrangement in saved.arrangements {
    if not gives_each_a_bed(saved.party, arrangement) { return :beds }
    for booking in arrangement.bookings {
      if flaw_in_booking(saved, stretches, arrangement, booking) is some(flaw) { return flaw }
    }
  }

  // This comes last, since the checks above are what keep a total from overflowing.
  if saved.arrangements.map(each => each.total()).is_sorted() { none } else { :order }
}

// A planner is never locked out by a quote that the program made itself.
pub proof fn a_new_quote_has_no_flaw(terms: Contract, party: Party, stay: Stay) {
  claim if Quote(terms, party, stay) returns made { flaw_in(made) is none }
}
