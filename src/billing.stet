// The bill for one room, for the whole stay.
part proofs/billing

import ./contract { Contract, Name, Names, Offer, RoomType }
import ./fares { Fare }
import ./money { Money, Price }
import ./party { Traveler }
import ./stay { Stretch }

// What a room costs in one season. There's a fare for each of the bill's guests, in their order.
// The free nights are the last ones of the stretch.
pub data Charge { stretch: Stretch, fares: List<Fare>, supplement: Price, free_nights: Size = 0 }
  where free_nights <= stretch.nights

pub data Bill { room: Name, guests: List<Traveler>, charges: List<Charge>, offer: Name? = none }

spec fn Charge.nightly_cents(self) -> Int {
  @fares.sum(fare => fare.price.units) + @supplement.units
}

spec fn Charge.cents(self) -> Int { @nightly_cents() * (@stretch.nights - @free_nights) }

pub spec fn Bill.cents(self) -> Int { @charges.sum(charge => charge.cents()) }

pub fn Charge.per_night(self) -> Money {
  claim result.units == @nightly_cents()

  @fares.sum(fare => fare.price) + @supplement
}

pub fn Charge.paid_nights(self) -> Int { @stretch.nights - @free_nights }

pub fn Charge.total(self) -> Money {
  claim result.units == @cents()

  @per_night() * @paid_nights()
}

pub fn Bill.total(self) -> Money {
  claim result.units == @cents()

  @charges.sum(charge => charge.total())
}

fn is_among(limit: Names?, name: Name) -> Bool {
  claim result == applies_to(limit, name)

  if limit is some(names) { names.has(name) } else { true }
}

pub spec fn has_rates(room: RoomType, stretches: [Stretch]) -> Bool {
  every stretch in stretches { room.rates.get(stretch.season) is not none }
}

pub fn is_open(room: RoomType, stretches: [Stretch]) -> Bool {
  claim result == has_rates(room, stretches)

  stretches.all(stretch => room.rates.has(stretch.season))
}

// The harm that a bill must never do, which is claimed beside the exact rule in `Charge.is_due`.
// Nobody pays more than the full rate. Whoever pays less has a discount for their age, whose paying
// adults are all in this room. Only someone who sleeps alone pays a supplement.
spec fn is_fair(terms: Contract, room: RoomType, guests: [Traveler], charge: Charge) -> Bool {
  room.rates.get(charge.stretch.season) is some(rate)
    and (guests.size == 1 or charge.supplement == 0)
    and charge.fares.size == guests.size
    and every at, fare in charge.fares {
      fare.price == rate.per_person
        or (fare.price < rate.per_person and any discount in terms.child_discounts {
          guests.count(guest => guest.age >= terms.adult_age) >= discount.paying_adults
            and discount.min_age <= guests[at].age <= discount.max_age
            and fare.price == fares.price_under(discount, rate.per_person)
        })
    }
}

// A discount or an offer that lists no seasons, or no rooms, is for all of them.
spec fn applies_to(limit: Names?, name: Name) -> Bool {
  names = limit else return true
  any listed in names { listed == name }
}

// The charge is at the room's rate for its season. Someone alone pays just that season's
// supplement, and each guest has their due of the discounts for this season and room.
spec fn Charge.is_due(
  self,
  terms: Contract,
  room: RoomType,
  guests: [Traveler],
  with_child_discounts: Bool,
) -> Bool {
  rate = room.rates.get(@stretch.season) else return false
  discounts = terms.child_discounts.filter(
    discount => with_child_discounts
      and applies_to(discount.seasons, @stretch.season)
      and applies_to(discount.rooms, room.name)
  )
  @supplement.units == (if guests.size == 1 { rate.single_supplement.units } else { 0 })
    and @fares.size == guests.size
    and every at, fare in @fares {
      fare.is_due(rate.per_person, discounts, terms.adult_age, guests, at)
    }
}

fn charge_for(
  terms: Contract,
  room: RoomType,
  stretch: Stretch,
  guests: [Traveler],
  with_child_discounts: Bool,
) -> Charge {
  claim result.stretch == stretch and result.free_nights == 0
  claim result.is_due(terms, room, guests, with_child_discounts)
  claim is_fair(terms, room, guests, result)

  // If every discount needs two paying adults and this room has fewer, everyone pays in full.
  claim if guests.count(guest => guest.age >= terms.adult_age) < 2
      and every discount in terms.child_discounts { discount.paying_adults >= 2 } {
    every fare in result.fares { fare.price == room.rates.get(stretch.season)?.per_person }
  }

  rate = room.rates.get(stretch.season) else panic("only a room that's open is billed")
  discounts = terms.child_discounts.filter(
    discount => with_child_discounts
      and is_among(discount.seasons, stretch.season)
      and is_among(discount.rooms, room.name)
  )
  Charge {
    stretch,
    fares: List.filled_by(
      guests.size,
      at => fares.fare_of(rate.per_person, discounts, terms.adult_age, guests, at),
    ),
    supplement: if guests.size == 1 { rate.single_supplement } else { 0 },
  }
}

spec fn free_nights_due(offer: Offer, nights: Int) -> Int {
  if nights < offer.stay { return 0 }
  if offer.repeats {
    nights / offer.stay * (offer.stay - offer.pay)
  } else {
    offer.stay - offer.pay
  }
}

spec fn Charge.counts_toward(self, offer: Offer) -> Bool {
  applies_to(offer.seasons, @stretch.season)
}

// The cheapest night is made free first, and of two at one price, the later.
spec fn is_freed_before(charges: [Charge], one: Int, other: Int) -> Bool {
  charges.get(one) is some(first)
    and charges.get(other) is some(second)
    and (first.nightly_cents() < second.nightly_cents()
      or (first.nightly_cents() == second.nightly_cents() and one > other))
}

// Just as many nights are free as the offer gives, all of them in its seasons, and none ahead of
// its turn.
spec fn honors(charges: [Charge], offer: Offer) -> Bool {
  counted =
    charges.sum(charge => if charge.counts_toward(offer) { charge.stretch.nights } else { 0 })
  charges.sum(charge => charge.free_nights) == free_nights_due(offer, counted)
    and (every charge in charges { charge.counts_toward(offer) or charge.free_nights == 0 })
    and every one, first in charges {
      every other, second in charges {
        if first.counts_toward(offer)
            and second.free_nights > 0
            and is_freed_before(charges, one, other) {
          first.free_nights == first.stretch.nights
        }
      }
    }
}

// The two lists differ at most in which nights are free.
spec fn have_same_rates(these: [Charge], those: [Charge]) -> Bool {
  these.size == those.size and every at, charge in these {
    identical(charge.stretch, those[at].stretch)
      and identical(charge.fares, those[at].fares)
      and charge.supplement == those[at].supplement
  }
}

fn nights_earned(offer: Offer, nights: Size) -> Size {
  claim result == free_nights_due(offer, nights)
  claim (result > 0) == (nights >= offer.stay)

  // An offer never gives away the whole stay.
  claim result == 0 or result < nights

  times = if offer.repeats { nights / offer.stay } else { min(nights / offer.stay, 1) }
  times * (offer.stay - offer.pay)
}

// Only nights in the offer's seasons count toward it, and the cheapest of those become free.
fn Bill.apply(edit self, offer: Offer) {
  proved require every charge in @charges { charge.free_nights == 0 }

  claim honors(@charges, offer) and have_same_rates(@charges, old @charges)
  claim @room == old @room and @guests == old @guests and @offer == offer.name

  var counted = List<Size>()
  for at, charge in reverse @charges {
    invariant every each in counted {
      at <= each < @charges.size and @charges[each].counts_toward(offer)
    }

    invariant every each in at..@charges.size {
      if @charges[each].counts_toward(offer) { counted.has(each) }
    }

    invariant every later in 0..counted.size {
      every earlier in 0..later { counted[earlier] > counted[later] }
    }

    invariant counted.sum(each => @charges[each].stretch.nights)
      == @charges[at..].sum(each => if each.counts_toward(offer) { each.stretch.nights } else { 0 })

    if is_among(offer.seasons, charge.stretch.season) { counted.push(at) }
  }

  var left = nights_earned(offer, counted.sum(at => @charges[at].stretch.nights))
  spec due = left
  spec before = @charges
  in_turn = counted.sorted_by(each => @charges[each].per_night())

  // These are just the charges that count, and the sort is stable, so the later of a tie is first.
  prove every each in in_turn { each < before.size and before[each].counts_toward(offer) }
  prove every each, charge in before {
    if charge.counts_toward(offer) { in_turn.has(each) }
  }

  prove every later in 0..in_turn.size {
    every earlier in 0..later { is_freed_before(before, in_turn[earlier], in_turn[later]) }
  }

  for turn, at in in_turn {
    invariant @charges.sum(charge => charge.free_nights) + left == due
    invariant left <= in_turn[turn..].sum(each => before[each].stretch.nights)
    invariant every each, charge in @charges {
      charge.free_nights == 0 or in_turn[..turn].has(each)
    }

    // Once a charge is left with a paid night, there are no free ones for those after it.
    invariant every earlier in 0..turn {
      if @charges[in_turn[earlier]].free_nights < before[in_turn[earlier]].stretch.nights {
        left == 0
          and every later in earlier + 1..in_turn.size { @charges[in_turn[later]].free_nights == 0 }
      }
    }

    free_nights = min(left, @charges[at].stretch.nights)
    @charges[at].free_nights = free_nights
    left -= free_nights
  }

  @offer = offer.name
}

spec fn are_due(
  charges: [Charge],
  terms: Contract,
  room: RoomType,
  stretches: [Stretch],
  guests: [Traveler],
  with_child_discounts: Bool,
) -> Bool {
  charges.size == stretches.size and every at, charge in charges {
    charge.stretch == stretches[at] and charge.is_due(terms, room, guests, with_child_discounts)
  }
}

// A bill that the contract allows: one with no offer, or with any one offer that's for this room.
pub spec fn Bill.is_by_contract(
  self,
  terms: Contract,
  room: RoomType,
  stretches: [Stretch],
  guests: [Traveler],
) -> Bool {
  opaque

  if @room != room.name or @guests != guests { return false }
  if @offer is some(name) {
    any offer in terms.free_night_offers {
      offer.name == name
        and applies_to(offer.rooms, room.name)
        and are_due(@charges, terms, room, stretches, guests, offer.with_child_discounts)
        and honors(@charges, offer)
    }
  } else {
    are_due(@charges, terms, room, stretches, guests, true)
      and every charge in @charges { charge.free_nights == 0 }
  }
}

pub spec fn no_bill_is_under(
  cents: Int,
  terms: Contract,
  room: RoomType,
  stretches: [Stretch],
  guests: [Traveler],
) -> Bool {
  every rival: Bill {
    if rival.is_by_contract(terms, room, stretches, guests) { cents <= rival.cents() }
  }
}

fn bill_without_offer(
  terms: Contract,
  room: RoomType,
  stretches: [Stretch],
  guests: [Traveler],
  with_child_discounts: Bool = true,
) -> Bill {
  claim are_due(result.charges, terms, room, stretches, guests, with_child_discounts)
  claim every charge in result.charges { charge.free_nights == 0 }

  charges = stretches.map(stretch => charge_for(terms, room, stretch, guests, with_child_discounts))
  Bill { room: room.name, guests, charges }
}

// Takes whichever one offer makes the room cheapest. The room has to be open on all of these
// nights. A saved quote is refused unless this gives its bills again, so any change to what it
// returns, even between equal discounts or offers, locks planners out of their files.
pub fn bill_for(terms: Contract, room: RoomType, stretches: [Stretch], guests: [Traveler]) -> Bill {
  claim result.room == room.name and result.guests == guests
  claim result.charges.map(charge => charge.stretch) == stretches
  claim every charge in result.charges { is_fair(terms, room, guests, charge) }

  // The bill is one that the contract allows, and none that it allows is cheaper.
  claim result.is_by_contract(terms, room, stretches, guests)
  claim no_bill_is_under(result.cents(), terms, room, stretches, guests)

  // No offer makes a room dearer, even one that costs the children their discounts.
  claim result.total() <= bill_without_offer(terms, room, stretches, guests).total()

  plain = bill_without_offer(terms, room, stretches, guests)
  var best = copy plain
  proof no_offer_has_one_price(plain.charges, terms, room, stretches, guests)
  for at, offer in terms.free_night_offers {
    invariant best.is_by_contract(terms, room, stretches, guests) and best.cents() <= plain.cents()

    // No bill under one of the offers so far is cheaper than the best.
    invariant every tried in terms.free_night_offers[..at] {
      if applies_to(tried.rooms, room.name) {
        costs_at_least(tried, best.cents(), terms, room, stretches, guests)
      }
    }

    if not is_among(offer.rooms, room.name) { continue }
    var offered = if offer.with_child_discounts {
      copy plain
    } else {
      bill_without_offer(terms, room, stretches, guests, with_child_discounts: false)
    }

    offered.apply(offer)
    proof an_offer_has_one_price(offer, offered.charges, terms, room, stretches, guests)
    if offered.total() < best.total() { best = offered }
  }

  best
}
