// The bill for one room, for the whole stay.
import ./contract { Contract, Name, Names, Rate, RoomType }
import ./fares { Fare }
import ./money { Money, Price }
import ./party { Traveler }
import ./stay { Stretch }

// What a room costs in one season. There's a fare for each of the bill's guests, in their order.
pub data Charge { stretch: Stretch, fares: List<Fare>, supplement: Price }

pub data Bill { room: Name, guests: List<Traveler>, charges: List<Charge> }

pub fn Charge.per_night(self) -> Money { @fares.sum(fare => fare.price) + @supplement }

pub fn Charge.total(self) -> Money { @per_night() * @stretch.nights }

pub fn Bill.total(self) -> Money { @charges.sum(charge => charge.total()) }

fn is_among(limit: Names?, name: Name) -> Bool {
  if limit is some(names) { names.has(name) } else { true }
}

pub fn is_open(room: RoomType, stretches: [Stretch]) -> Bool {
  stretches.all(stretch => room.rates.has(stretch.season))
}

fn charge_for(terms: Contract, room: RoomType, stretch: Stretch, guests: [Traveler]) -> Charge {
  // Only someone who sleeps alone pays a single supplement.
  claim guests.size == 1 or result.supplement == 0

  // If every discount needs two paying adults and this room has fewer, everyone pays in full.
  claim if guests.count(guest => guest.age >= terms.adult_age) < 2
      and every discount in terms.child_discounts { discount.paying_adults >= 2 } {
    every fare in result.fares { fare.price == room.rates.get(stretch.season)?.per_person }
  }

  rate = room.rates.get(stretch.season) else panic("only a room that's open is billed")
  discounts = terms.child_discounts.filter(
    discount => is_among(discount.seasons, stretch.season) and is_among(discount.rooms, room.name)
  )
  Charge {
    stretch,
    fares: List.filled_by(
      guests.size,
      at => fares.fare_of(rate.per_person, discounts, terms.adult_age, guests, at),
    ),
    supplement: if guests.size == 1 { rate.single_supplement } else { 0 },
  }
}

// The room has to be open on all of these nights.
pub fn bill_for(terms: Contract, room: RoomType, stretches: [Stretch], guests: [Traveler]) -> Bill {
  charges = stretches.map(stretch => charge_for(terms, room, stretch, guests))
  Bill { room: room.name, guests, charges }
}
