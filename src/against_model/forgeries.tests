// Forges the bills of drawn quotes, and expects the audit to refuse each one.
import random
import /src/audit
import /src/billing { Bill }
import /src/contract { Contract, Offer, RoomType }
import /src/fares { Fare }
import /src/model { fare_under }
import /src/quote { Quote }
import ./generators { SmallParty, random_case }

// Changes a bill as a careful forger would, using only the contract's own rates, discounts and
// offers.
fn forge(edit rng: random.Rng, edit bill: Bill, terms: Contract, room: RoomType) {
  at = rng.below(bill.charges.size)
  match rng.below(4) {
    0 => {
      rate = room.rates[bill.charges[at].stretch.season]
      edit fare = bill.charges[at].fares[rng.below(bill.guests.size)]
      fare = Fare { price: rate.per_person }
      if rng.below(4) > 0 and rng.choice(terms.child_discounts) is some(discount) {
        fare = fare_under(discount, rate)
      }
    }
    1 => {
      to = rng.below(bill.charges.size)
      if bill.charges[at].free_nights > 0 and bill.charges[to].paid_nights() > 0 {
        bill.charges[at].free_nights -= 1
        bill.charges[to].free_nights += 1
      }
    }
    2 => {
      bill.offer = none
      for edit charge in bill.charges { charge.free_nights = 0 }
    }
    else => {
      // Bills the room as if this were the only offer, and were for every room.
      offer = rng.choice(terms.free_night_offers) else return
      only = Contract { ..terms, free_night_offers: [Offer { ..offer, rooms: none }] }
      bill = billing.bill_for(only, room, bill.charges.map(charge => charge.stretch), bill.guests)
    }
  }
}

// Returns how many forgeries it tried.
fn check_forgeries(seed: u64, size: Int) -> Int {
  var rng = random.new(seed), tried = 0
  case = random_case(edit rng, size)
  genuine = Quote(case.terms, case.party, case.stay) catch _ { return 0 }
  for _ in 0..20 {
    var forged = copy genuine
    edit bookings = forged.arrangements[rng.below(genuine.arrangements.size)].bookings
    edit booking = bookings[rng.below(bookings.size)]
    forge(edit rng, edit booking.bill, case.terms, case.terms.rooms[booking.room_type])
    if forged == genuine { continue }

    // The order of the prices mustn't be what gives it away.
    forged.arrangements.sort_by(each => each.total())
    expect audit.flaw_in(forged) == :prices
    tried += 1
  }

  tried
}

test "a saved quote is refused if any one of its bills is forged" (seed: u64, size: SmallParty) {
  _ = check_forgeries(seed, size)
}

test "the drawn forgeries often change a bill" {
  set_time_limit(120s)
  expect List.filled_by(300, seed => check_forgeries(u64(seed), 1 + seed % 6)).sum() >= 900
}
