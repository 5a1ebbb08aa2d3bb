// Why no bill that the contract allows is cheaper than the one that's given: the rules leave no
// choice but the offer, and every offer is tried.
part of billing

spec fn have_same_prices(these: [Charge], those: [Charge]) -> Bool {
  these.size == those.size and every at, charge in these {
    charge.stretch == those[at].stretch and charge.nightly_cents() == those[at].nightly_cents()
  }
}

proof fn nights_have_one_price(
  these: [Charge],
  those: [Charge],
  terms: Contract,
  room: RoomType,
  stretches: [Stretch],
  guests: [Traveler],
  with_child_discounts: Bool,
) {
  require are_due(these, terms, room, stretches, guests, with_child_discounts)
  require are_due(those, terms, room, stretches, guests, with_child_discounts)

  claim have_same_prices(these, those)
}

// If one list had more nights free in some stretch, it would have fewer in another, and each of
// those two stretches would have to come before the other.
proof fn the_same_nights_are_free(these: [Charge], those: [Charge], offer: Offer) {
  require have_same_prices(these, those), honors(these, offer), honors(those, offer)

  claim every at, charge in these { charge.free_nights == those[at].free_nights }

  prove (every at, charge in these { charge.free_nights <= those[at].free_nights })
    or every at, charge in these { charge.free_nights >= those[at].free_nights }
}

spec fn cents_of(charges: [Charge]) -> Int { charges.sum(charge => charge.cents()) }

proof fn no_offer_has_one_price(
  charges: [Charge],
  terms: Contract,
  room: RoomType,
  stretches: [Stretch],
  guests: [Traveler],
) {
  require are_due(charges, terms, room, stretches, guests, true)
  require every charge in charges { charge.free_nights == 0 }

  claim every rival: Bill {
    if are_due(rival.charges, terms, room, stretches, guests, true)
        and every charge in rival.charges { charge.free_nights == 0 } {
      rival.cents() == cents_of(charges)
    }
  } by {
    nights_have_one_price(charges, rival.charges, terms, room, stretches, guests, true)
  }
}

spec fn costs_at_least(
  offer: Offer,
  least: Int,
  terms: Contract,
  room: RoomType,
  stretches: [Stretch],
  guests: [Traveler],
) -> Bool {
  every rival: Bill {
    if are_due(rival.charges, terms, room, stretches, guests, offer.with_child_discounts)
        and honors(rival.charges, offer) {
      least <= rival.cents()
    }
  }
}

proof fn an_offer_has_one_price(
  offer: Offer,
  charges: [Charge],
  terms: Contract,
  room: RoomType,
  stretches: [Stretch],
  guests: [Traveler],
) {
  require are_due(charges, terms, room, stretches, guests, offer.with_child_discounts)
  require honors(charges, offer)

  claim costs_at_least(offer, cents_of(charges), terms, room, stretches, guests)

  prove every rival: Bill {
    if are_due(rival.charges, terms, room, stretches, guests, offer.with_child_discounts)
        and honors(rival.charges, offer) {
      rival.cents() == cents_of(charges)
    }
  } by {
    nights_have_one_price(
      charges, rival.charges, terms, room, stretches, guests, offer.with_child_discounts,
    )
    the_same_nights_are_free(charges, rival.charges, offer)
  }
}
