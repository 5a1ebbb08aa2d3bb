// What a saved arrangement costs under another contract.
import ./billing
import ./contract { Contract }
import ./money { Money }
import ./party { Party }
import ./quote { Arrangement, Booking, Quote }
import ./stay { Stretch }

spec fn can_keep(
  party: Party,
  arrangement: Arrangement,
  booking: Booking,
  terms: Contract,
  stretches: [Stretch],
) -> Bool {
  terms.rooms.first_where(each => each.name == booking.bill.room) is some(room)
    and billing.has_rates(room, stretches)
    and quote.is_allowed(party, booking.group, room, terms.adult_age)
    and arrangement.bookings.count(other => other.bill.room == booking.bill.room) <= room.available
}

// What the same people would pay for the same rooms, or none if the contract no longer allows that.
// Rooms are matched by name, since their order may have changed.
pub fn reprice(saved: Quote, arrangement: Arrangement, terms: Contract) -> Money? {
  // There's a price just if the dates are still in season and each room may still be let.
  claim (result is not none)
    == (saved.stay.stretches(terms.seasons) returns nights
      and every booking in arrangement.bookings {
        can_keep(saved.party, arrangement, booking, terms, nights)
      })

  stretches = saved.stay.stretches(terms.seasons) catch _ { return none }
  var total: Money = 0
  for booking in arrangement.bookings {
    room = try terms.rooms.first_where(each => each.name == booking.bill.room)
    is_allowed = billing.is_open(room, stretches)
      and quote.may_occupy(saved.party, booking.group, room, terms.adult_age)
      and arrangement.bookings.count(other => other.bill.room == room.name) <= room.available
    if not is_allowed { return none }
    total += billing.bill_for(terms, room, stretches, saved.party.members(booking.group)).total()
  }

  total
}
