// Checks that the parts of a quote agree, since one that's read from a file may have been edited.
// Each room is billed again under the quote's own copy of the contract. Whether its arrangements
// were the best ones is taken as saved.
import ./billing
import ./contract { Contract }
import ./party { Party, includes, max_travelers }
import ./quote { Arrangement, Booking, Quote }
import ./stay { Stay, Stretch }

pub table Flaw | message: Str {
  beds         | "doesn't give each traveler one bed"
  rooms        | "has a room that doesn't fit its party and contract"
  nights       | "has a bill that doesn't match its dates"
  fares        | "has a bill without one fare for each guest"
  prices       | "has a price or a free night that its contract doesn't give"
  order        | "doesn't have its cheapest arrangement first"
}

fn gives_each_a_bed(party: Party, arrangement: Arrangement) -> Bool {
  claim result == every position in 0..max_travelers {
    arrangement.bookings.count(booking => includes(booking.group, position))
      == (if position < party.travelers.size { 1 } else { 0 })
  }

  for position in 0..max_travelers {
    beds = arrangement.bookings.count(booking => includes(booking.group, position))
    if beds != (if position < party.travelers.size { 1 } else { 0 }) { return false }
  }

  true
}

// It's the bill that a new quote would have. Each guest has the discount that they earn, the right
// nights are free, and no other offer would make the room cheaper.
spec fn has_due_bill(saved: Quote, stretches: [Stretch], booking: Booking) -> Bool {
  opaque

  guests = saved.party.members(booking.group)
  saved.terms.rooms.get(booking.room_type) is some(room)
    and booking.bill == billing.bill_for(saved.terms, room, stretches, guests)
    and booking.bill.is_by_contract(saved.terms, room, stretches, guests)
    and billing.no_bill_is_under(booking.bill.cents(), saved.terms, room, stretches, guests)
}

fn flaw_in_booking(
  saved: Quote,
  stretches: [Stretch],
  arrangement: Arrangement,
  booking: Booking,
) -> Flaw? {
  claim if quote.is_valid(saved.terms, saved.party, stretches, arrangement.bookings)
      and quote.is_billed(saved.terms, saved.party, stretches, arrangement.bookings)
      and arrangement.bookings.has(booking) {
    result is none
  }

  claim if result is none { has_due_bill(saved, stretches, booking) }

  room = saved.terms.rooms.get(booking.room_type) else return :rooms
  bill = booking.bill
  is_their_room = bill.room == room.name
    and bill.guests == saved.party.members(booking.group)
    and quote.may_occupy(saved.party, booking.group, room, saved.terms.adult_age)
    and arrangement.bookings.count(other => other.room_type == booking.room_type) <= room.available
  if not is_their_room { return :rooms }
  if bill.charges.map(charge => charge.stretch) != stretches { return :nights }
  if bill.charges.any(charge => charge.fares.size != bill.guests.size) { return :fares }
  if not billing.is_open(room, stretches) { return :prices }
  if bill != billing.bill_for(saved.terms, room, stretches, bill.guests) { return :prices }
  none
}

pub fn flaw_in(saved: Quote) -> Flaw? {
  claim if saved.stay.stretches(saved.terms.seasons) returns nights
      and quote.is_cheapest_first(saved.arrangements)
      and every each in saved.arrangements {
        quote.is_valid(saved.terms, saved.party, nights, each.bookings)
          and quote.is_billed(saved.terms, saved.party, nights, each.bookings)
      } {
    result is none
  }

  // Every bill in a quote that passes is the one that its own copy of the contract gives.
  claim if result is none {
    saved.stay.stretches(saved.terms.seasons) returns nights and every each in saved.arrangements {
      every booking in each.bookings { has_due_bill(saved, nights, booking) }
    }
  }

  // What the pages rely on when they show a quote.
  claim if result is none {
    every each in saved.arrangements {
      every booking in each.bookings {
        booking.bill.guests == saved.party.members(booking.group)
          and every charge in booking.bill.charges { charge.fares.size == booking.bill.guests.size }
      }
    }
  }

  stretches = saved.stay.stretches(saved.terms.seasons) catch _ { return :nights }
  for arrangement in saved.arrangements {
    if not gives_each_a_bed(saved.party, arrangement) { return :beds }
    for booking in arrangement.bookings {
      if flaw_in_booking(saved, stretches, arrangement, booking) is some(flaw) { return flaw }
    }
  }

  // This comes last, since the checks above are what keep a total from overflowing.
  if saved.arrangements.map(each => each.total()).is_sorted() { none } else { :order }
}

// A planner is never locked out by a quote that the program made itself.
pub proof fn a_new_quote_has_no_flaw(terms: Contract, party: Party, stay: Stay) {
  claim if Quote(terms, party, stay) returns made { flaw_in(made) is none }
}
