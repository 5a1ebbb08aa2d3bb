// Checks that the parts of a quote agree, since one that's read from a file may have been edited.
import ./contract { Contract }
import ./party { Party, includes, max_travelers }
import ./quote { Arrangement, Booking, Quote }
import ./stay { Stay, Stretch }

pub table Flaw | message: Str {
  beds         | "doesn't give each traveler one bed"
  rooms        | "has a room that doesn't fit its party and contract"
  nights       | "has a bill that doesn't match its dates"
  fares        | "has a bill without one fare for each guest"
  order        | "doesn't have its cheapest arrangement first"
}

fn gives_each_a_bed(party: Party, arrangement: Arrangement) -> Bool {
  claim result == every position in 0..max_travelers {
    arrangement.bookings.count(booking => includes(booking.group, position))
      == (if position < party.travelers.size { 1 } else { 0 })
  }

  for position in 0..max_travelers {
    beds = arrangement.bookings.count(booking => includes(booking.group, position))
    if beds != (if position < party.travelers.size { 1 } else { 0 }) { return false }
  }

  true
}

fn flaw_in_booking(
  saved: Quote,
  stretches: [Stretch],
  arrangement: Arrangement,
  booking: Booking,
) -> Flaw? {
  claim if quote.is_valid(saved.terms, saved.party, stretches, arrangement.bookings)
      and arrangement.bookings.has(booking) {
    result is none
  }

  room = saved.terms.rooms.get(booking.room_type) else return :rooms
  bill = booking.bill
  is_their_room = bill.room == room.name
    and bill.guests == saved.party.members(booking.group)
    and quote.may_occupy(saved.party, booking.group, room, saved.terms.adult_age)
    and arrangement.bookings.count(other => other.room_type == booking.room_type) <= room.available
  if not is_their_room { return :rooms }
  if bill.charges.map(charge => charge.stretch) != stretches { return :nights }
  if bill.charges.any(charge => charge.fares.size != bill.guests.size) { return :fares }
  none
}

pub fn flaw_in(saved: Quote) -> Flaw? {
  claim if saved.stay.stretches(saved.terms.seasons) returns nights
      and quote.is_cheapest_first(saved.arrangements)
      and every each in saved.arrangements {
        quote.is_valid(saved.terms, saved.party, nights, each.bookings)
      } {
    result is none
  }

  // What the pages rely on when they show a quote.
  claim if result is none {
    every each in saved.arrangements {
      every booking in each.bookings {
        booking.bill.guests == saved.party.members(booking.group)
          and every charge in booking.bill.charges { charge.fares.size == booking.bill.guests.size }
      }
    }
  }

  stretches = saved.stay.stretches(saved.terms.seasons) catch _ { return :nights }
  for arrangement in saved.arrangements {
    if not gives_each_a_bed(saved.party, arrangement) { return :beds }
    for booking in arrangement.bookings {
      if flaw_in_booking(saved, stretches, arrangement, booking) is some(flaw) { return flaw }
    }
  }

  // This comes last, since the checks above are what keep a total from overflowing.
  if saved.arrangements.map(each => each.total()).is_sorted() { none } else { :order }
}

// A planner is never locked out by a quote that the program made itself.
pub proof fn a_new_quote_has_no_flaw(terms: Contract, party: Party, stay: Stay) {
  claim if Quote(terms, party, stay) returns made { flaw_in(made) is none }
}
